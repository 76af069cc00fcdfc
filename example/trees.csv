tree,owner,diameter_cm,height_m,bend_cm
1,Aoki,20.6,18.1,0
2,Aoki,23.1,18.4,3
3,Aoki,22.5,19.0,0
4,Aoki,26.9,21.1,0
5,Aoki,29.3,21.0,0
6,Aoki,17.1,15.1,0
7,Aoki,19.2,16.7,3
8,Aoki,25.5,20.5,0
9,Aoki,27.7,,0
10,Aoki,20.1,,0
11,Aoki,15.2,14.4,1.5
12,Aoki,16.8,,0
13,Aoki,20.7,17.0,3
14,Aoki,17.0,15.5,0
15,Hayashi,35.2,24.0,0
16,Hayashi,36.3,23.1,0
17,Hayashi,31.7,20.9,0.5
18,Hayashi,28.3,21.8,1.5
19,Hayashi,33.2,,0
20,Hayashi,38.9,24.8,1.5
21,Hayashi,29.8,22.6,0
22,Hayashi,35.8,23.1,1.5
23,Hayashi,39.8,,0
24,Hayashi,21.2,19.3,0
25,Hayashi,24.4,19.9,1
26,Hayashi,33.9,22.3,0.5
27,Hayashi,28.8,,0
28,Hayashi,32.8,,1.5
29,Hayashi,32.7,,0
30,Hayashi,26.4,20.8,0
31,Hayashi,28.6,20.0,0
32,Hayashi,20.3,18.0,3
33,Mori,36.7,,1
34,Mori,42.9,,0
35,Mori,46.7,,0
36,Mori,27.9,20.3,0
37,Mori,46.3,,0.5
38,Mori,48.2,25.9,0
39,Mori,51.1,24.2,1.5
40,Mori,39.8,25.0,0.5
41,Mori,32.6,22.7,0
42,Mori,47.4,,3
43,Mori,49.0,,0
44,Mori,39.6,23.7,0
45,Mori,38.6,24.7,3
46,Mori,39.1,24.9,0
47,Mori,44.5,23.8,0
48,Mori,43.0,26.3,0
