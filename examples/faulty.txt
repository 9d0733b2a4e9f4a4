# A poor connector at 2.35 m, and a break at 6.30 m
# Simulated: 1000 million samples a second, 12 bits
13
7
13
18
8
15
10
17
15
13
20
10
9
20
10
32
78
266
699
1246
1513
1245
703
261
76
22
21
4
11
7
9
15
14
18
10
13
17
16
11
20
27
87
177
280
310
237
131
50
19
16
9
5
15
10
17
8
1
14
16
28
34
42
43
29
21
9
15
9
10
15
16
8
20
10
15
16
13
13
21
28
80
233
545
866
924
670
335
119
39
17
16
9
16
10
11
19
12
11
11
10
18
18
15
13
16
12
14
14
12
19
19
17
4
19
15
10
12
17
17
18
27
60
124
179
183
133
70
32
25
7
14
12
13
17
17
11
10
7
12
17
11
15
15
14
16
12
9
7
16
11
11
15
9
19
15
10
9
16
7
9
