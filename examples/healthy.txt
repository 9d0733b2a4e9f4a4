# A healthy cable
# Simulated: 1000 million samples a second, 12 bits
17
18
12
9
8
12
8
6
13
13
14
8
12
12
7
26
79
280
700
1245
1517
1247
702
269
79
27
16
13
8
14
12
15
13
16
12
13
15
8
10
10
22
18
31
41
41
28
27
14
16
7
10
17
18
7
7
12
15
14
18
22
44
60
53
34
22
19
6
12
8
11
11
12
18
14
17
11
10
14
1
12
13
7
14
10
3
13
15
27
38
47
34
23
17
6
17
8
14
7
8
10
20
15
10
11
7
12
10
15
7
13
16
30
52
58
51
37
24
8
14
5
12
20
11
11
13
12
12
9
16
16
11
13
15
16
14
15
11
8
10
16
16
13
10
13
19
17
9
12
6
7
13
12
16
17
15
17
10
7
14
23
