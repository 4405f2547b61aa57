þv:|ŒC—3ÆµÅ–AÿÓ°üÞVPl(‰§,hâ™¹w3