>╗И"v9O┤iQv╘z░╫═uАЦ(kвлч╘5"Y}Tр┌