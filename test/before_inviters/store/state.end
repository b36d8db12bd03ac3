
444458004 31816 31 2 5121
