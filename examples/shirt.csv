id,operation,seconds,machine,after,station
1,Mark collar,14,,,1
2,Runstitch collar,31,SNLS,1,1
3,Trim and turn collar,19,,2,2
4,Press collar,21,iron,3,2
5,Topstitch collar,29,SNLS,4,3
6,Hem collar band,17,SNLS,,3
7,Attach band to collar,44,SNLS,5 6,4
8,Turn and topstitch band,27,SNLS,7,5
9,Hem cuffs,23,SNLS,,5
10,Runstitch cuffs,38,SNLS,9,6
11,Turn and press cuffs,29,iron,10,7
12,Topstitch cuffs,33,SNLS,11,8
13,Attach sleeve plackets,72,SNLS,,9
14,Tack plackets,26,SNLS,13,10
15,Hem pocket,12,SNLS,,10
16,Crease pocket,18,iron,15,11
17,Mark pocket place,8,,,11
18,Attach pocket,41,SNLS,16 17,12
19,Sew front placket,28,kansai,,13
20,Hem button stand,22,SNLS,,14
21,Attach main label,15,SNLS,,14
22,Attach yoke,32,SNLS,21,15
23,Topstitch yoke,19,SNLS,22,15
24,Join shoulders,36,SNLS,18 19 20 23,16
25,Topstitch shoulders,24,SNLS,24,16
26,Attach collar,43,SNLS,8 25,17
27,Close collar,49,SNLS,26,18
28,Set sleeves,47,overlock,14 25,19
29,Topstitch armholes,42,SNLS,28,20
30,Sew care label,5,SNLS,,20
31,Close side seams,51,feed-off-arm,29 30,21
32,Attach cuffs,68,SNLS,12 31,22
33,Hem bottom,46,SNLS,31,23
34,Mark buttonholes,11,,27 32,24
35,Sew buttonholes,45,buttonhole,34,24
36,Mark buttons,13,,35,25
37,Attach buttons,42,button,36,25
38,Trim threads,35,,33 37,26
