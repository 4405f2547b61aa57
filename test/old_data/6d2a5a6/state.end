
205695517 3379 15 2 2782
