length_cm,diameter_cm,price
200,8,70
200,14,240
200,20,560
200,30,1260
300,8,150
300,14,790
300,16,1230
300,18,1560
300,20,1740
300,24,2070
300,30,2970
400,10,360
400,14,860
400,18,1680
400,20,2240
400,24,3690
400,28,5020
400,32,6350
400,36,8040
600,16,2610
600,18,3600
600,20,4320
600,24,5530
600,30,10260
600,34,13180
