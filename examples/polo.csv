id,operation,seconds,machine,after,station
1,Mark placket,9,,,1
2,Attach placket,27,lockstitch,1,1
3,Cut placket open,5,,2,1
4,Topstitch placket,31,lockstitch,3,2
5,Box placket end,22,lockstitch,4,2
6,Sew care label,6.5,lockstitch,,2
7,Join shoulders,21,overlock,3,3
8,Trim collar ends,4,,,3
9,Attach collar,33,overlock,5 7 8,4
10,Attach cuffs,20,overlock,,4
11,Tape back neck,26,lockstitch,9,5
12,Sew brand label,8,lockstitch,11,5
13,Set sleeves,37,overlock,7 10,6
14,Close side seams,41,overlock,6 13,7
15,Tack cuff seams,13,lockstitch,14,8
16,Sew side vents,19,lockstitch,14,8
17,Hem bottom,24,coverstitch,14,9
18,Mark buttons,4.5,,5,10
19,Sew buttonholes,15,buttonhole,18,10
20,Attach buttons,14,button,19,10
21,Trim threads,17,,12 15 16 17,10
22,Turn and check,11,,20 21,10
