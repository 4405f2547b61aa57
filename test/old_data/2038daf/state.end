
3033915527 3350 15 2 2780
