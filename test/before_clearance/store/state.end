
791233998 14922 16 2 4713
