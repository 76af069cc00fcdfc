tree,owner,diameter_cm,height_m,bend_cm
B16,Aoki,31,21,0
B17,Aoki,305,20,0
B18,Mori,28,19,0
B19,Mori,18,,0
