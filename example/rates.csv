length_cm,diameter_cm,price_per_m3
200,8,5500
200,14,6000
200,20,7000
300,8,7800
300,14,13400
300,16,16000
300,20,14500
300,24,12000
300,30,11000
400,10,9000
400,14,11000
400,18,13000
400,20,14000
400,24,16000
400,32,15500
600,16,17000
600,18,18500
600,20,18000
600,24,16000
600,30,19000
