time,calls,tickets
08:00,9,4
08:30,18,5
09:00,31,7
09:30,38,8
10:00,41,7
10:30,36,6
11:00,29,5
11:30,22,4
12:00,15,3
12:30,13,2
13:00,19,4
13:30,27,5
14:00,32,6
14:30,30,5
15:00,24,4
15:30,20,4
16:00,16,3
16:30,12,2
17:00,8,1
17:30,4,1
