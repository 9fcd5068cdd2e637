learner,exercise,passed
1,Say hello,1
1,Move the cat,0
1,Change colors,0
1,Change colors,1
1,Draw a square,1
1,Repeat ten times,0
2,Say hello,1
2,Move the cat,1
2,Change colors,1
2,Draw a square,1
2,Repeat ten times,1
2,Nested loops,1
2,Keep a score,1
2,If it touches the wall,0
2,Ask a question,1
2,Guess my number,0
2,Make a function,0
2,Shopping list,1
2,Bouncing ball,0
3,Say hello,1
3,Move the cat,1
3,Change colors,0
3,Draw a square,1
3,Repeat ten times,1
3,Nested loops,0
3,Keep a score,0
3,If it touches the wall,1
3,Ask a question,1
3,Guess my number,1
3,Make a function,1
3,Shopping list,1
3,Bouncing ball,0
3,Sort the cards,1
3,Escape the maze,0
3,Recursive snowflake,0
4,Say hello,1
4,Move the cat,1
4,Change colors,1
4,Draw a square,1
4,Repeat ten times,0
4,Repeat ten times,1
4,Nested loops,0
4,Keep a score,1
4,If it touches the wall,1
4,Ask a question,1
4,Guess my number,1
4,Make a function,1
4,Shopping list,1
5,Say hello,1
5,Move the cat,1
5,Change colors,1
5,Draw a square,1
5,Repeat ten times,1
5,Nested loops,1
5,Keep a score,1
5,If it touches the wall,1
5,Ask a question,1
5,Guess my number,1
5,Make a function,0
5,Shopping list,1
5,Bouncing ball,0
5,Sort the cards,0
5,Escape the maze,0
5,Recursive snowflake,0
6,Say hello,1
6,Move the cat,1
6,Change colors,1
6,Draw a square,1
6,Repeat ten times,0
6,Nested loops,0
6,Nested loops,1
6,Keep a score,0
6,If it touches the wall,1
7,Say hello,1
7,Move the cat,1
7,Change colors,1
7,Draw a square,1
7,Repeat ten times,0
7,Repeat ten times,1
7,Nested loops,0
7,Keep a score,1
7,If it touches the wall,0
7,Ask a question,1
7,Guess my number,0
7,Make a function,0
7,Shopping list,0
7,Bouncing ball,0
7,Sort the cards,0
7,Escape the maze,0
8,Say hello,1
8,Move the cat,1
8,Change colors,1
8,Draw a square,1
8,Repeat ten times,0
8,Nested loops,0
8,Keep a score,1
8,If it touches the wall,1
8,Ask a question,1
9,Say hello,1
9,Move the cat,1
9,Change colors,1
9,Draw a square,1
9,Repeat ten times,1
9,Nested loops,0
9,Keep a score,1
9,If it touches the wall,1
9,Ask a question,1
9,Guess my number,0
10,Say hello,1
10,Move the cat,1
10,Change colors,1
10,Draw a square,1
10,Repeat ten times,1
10,Nested loops,0
10,Keep a score,0
10,If it touches the wall,0
10,Ask a question,0
10,Guess my number,0
10,Make a function,0
10,Shopping list,0
10,Bouncing ball,0
10,Sort the cards,0
11,Say hello,1
11,Move the cat,1
11,Change colors,1
11,Draw a square,1
11,Repeat ten times,1
11,Nested loops,0
11,Keep a score,1
11,If it touches the wall,1
11,Ask a question,1
11,Guess my number,1
11,Make a function,0
11,Shopping list,1
11,Bouncing ball,1
12,Say hello,1
12,Move the cat,1
12,Change colors,1
12,Draw a square,1
12,Repeat ten times,0
12,Nested loops,0
12,Keep a score,1
12,If it touches the wall,1
13,Say hello,1
13,Move the cat,1
13,Change colors,1
13,Draw a square,1
13,Repeat ten times,1
13,Nested loops,0
13,Nested loops,1
13,Keep a score,1
13,If it touches the wall,1
13,Ask a question,1
13,Guess my number,1
13,Make a function,0
13,Shopping list,1
13,Bouncing ball,0
14,Say hello,1
14,Move the cat,0
14,Change colors,1
14,Draw a square,0
14,Repeat ten times,1
14,Nested loops,0
14,Keep a score,0
14,If it touches the wall,0
15,Say hello,1
15,Move the cat,1
15,Change colors,1
15,Draw a square,0
15,Repeat ten times,0
15,Nested loops,0
15,Keep a score,1
15,If it touches the wall,1
15,Ask a question,0
15,Guess my number,0
16,Say hello,1
16,Move the cat,1
16,Change colors,1
16,Draw a square,1
16,Repeat ten times,0
16,Nested loops,0
16,Keep a score,1
16,If it touches the wall,0
17,Say hello,1
17,Move the cat,1
17,Change colors,1
17,Draw a square,1
17,Repeat ten times,0
17,Nested loops,0
17,Keep a score,1
17,If it touches the wall,0
17,Ask a question,0
17,Guess my number,0
17,Make a function,0
17,Shopping list,0
17,Bouncing ball,0
18,Say hello,1
18,Move the cat,1
18,Change colors,1
18,Draw a square,1
18,Repeat ten times,1
18,Nested loops,0
18,Keep a score,0
18,If it touches the wall,1
18,Ask a question,1
18,Guess my number,0
18,Make a function,0
18,Shopping list,0
18,Bouncing ball,0
19,Say hello,1
19,Move the cat,1
19,Change colors,0
19,Change colors,1
19,Draw a square,0
19,Repeat ten times,0
19,Nested loops,0
19,Keep a score,1
19,If it touches the wall,0
20,Say hello,1
20,Move the cat,1
20,Change colors,0
20,Change colors,1
20,Draw a square,1
20,Repeat ten times,0
20,Nested loops,0
20,Nested loops,1
20,Keep a score,0
20,If it touches the wall,0
21,Say hello,1
21,Move the cat,1
21,Change colors,1
21,Draw a square,1
21,Repeat ten times,1
21,Nested loops,1
21,Keep a score,1
21,If it touches the wall,1
21,Ask a question,1
21,Guess my number,1
21,Make a function,1
21,Shopping list,1
21,Bouncing ball,1
21,Sort the cards,1
21,Escape the maze,0
21,Escape the maze,1
21,Recursive snowflake,0
22,Say hello,1
22,Move the cat,1
22,Change colors,1
22,Draw a square,1
22,Repeat ten times,0
23,Say hello,1
23,Move the cat,1
23,Change colors,1
23,Draw a square,1
23,Repeat ten times,1
23,Nested loops,0
23,Keep a score,1
23,If it touches the wall,1
23,Ask a question,1
23,Guess my number,1
23,Make a function,0
23,Shopping list,1
23,Bouncing ball,1
23,Sort the cards,0
23,Escape the maze,0
24,Say hello,1
24,Move the cat,1
24,Change colors,1
24,Draw a square,1
24,Repeat ten times,1
24,Nested loops,0
24,Keep a score,1
24,If it touches the wall,0
24,If it touches the wall,1
24,Ask a question,0
24,Ask a question,1
24,Guess my number,1
25,Say hello,1
25,Move the cat,1
25,Change colors,1
25,Draw a square,1
25,Repeat ten times,1
25,Nested loops,1
25,Keep a score,1
25,If it touches the wall,1
25,Ask a question,1
25,Guess my number,1
25,Make a function,1
25,Shopping list,1
25,Bouncing ball,1
25,Sort the cards,1
25,Escape the maze,0
25,Recursive snowflake,0
26,Say hello,1
26,Move the cat,1
26,Change colors,0
26,Draw a square,1
26,Repeat ten times,1
26,Nested loops,0
27,Say hello,1
27,Move the cat,1
27,Change colors,1
27,Draw a square,1
27,Repeat ten times,1
27,Nested loops,1
27,Keep a score,1
27,If it touches the wall,1
27,Ask a question,1
27,Guess my number,1
27,Make a function,1
27,Shopping list,1
27,Bouncing ball,1
27,Sort the cards,0
27,Escape the maze,1
27,Recursive snowflake,0
28,Say hello,1
28,Move the cat,1
28,Change colors,1
28,Draw a square,0
28,Repeat ten times,0
28,Nested loops,0
28,Keep a score,0
28,If it touches the wall,1
28,Ask a question,1
28,Guess my number,1
28,Make a function,0
28,Shopping list,1
28,Bouncing ball,1
28,Sort the cards,0
28,Sort the cards,1
28,Escape the maze,0
29,Say hello,1
29,Move the cat,1
29,Change colors,1
29,Draw a square,1
29,Repeat ten times,1
29,Nested loops,0
29,Keep a score,0
29,If it touches the wall,1
29,Ask a question,0
29,Ask a question,1
29,Guess my number,1
29,Make a function,0
30,Say hello,1
30,Move the cat,1
30,Change colors,1
30,Draw a square,1
30,Repeat ten times,1
30,Nested loops,0
30,Keep a score,0
30,Keep a score,1
30,If it touches the wall,1
30,Ask a question,1
30,Guess my number,1
30,Make a function,1
30,Shopping list,1
30,Bouncing ball,1
30,Sort the cards,0
30,Sort the cards,1
30,Escape the maze,1
30,Recursive snowflake,0
31,Say hello,1
31,Move the cat,1
31,Change colors,1
31,Draw a square,1
31,Repeat ten times,1
31,Nested loops,0
31,Keep a score,1
31,If it touches the wall,0
31,Ask a question,1
31,Guess my number,1
31,Make a function,0
31,Shopping list,0
31,Bouncing ball,0
31,Sort the cards,0
31,Escape the maze,0
31,Recursive snowflake,0
32,Say hello,1
32,Move the cat,1
32,Change colors,1
32,Draw a square,1
32,Repeat ten times,1
32,Nested loops,0
32,Keep a score,1
32,If it touches the wall,1
32,Ask a question,1
32,Guess my number,1
32,Make a function,0
32,Make a function,1
32,Shopping list,0
33,Say hello,1
33,Move the cat,1
33,Change colors,1
33,Draw a square,1
33,Repeat ten times,0
33,Nested loops,0
33,Keep a score,1
33,If it touches the wall,0
33,Ask a question,0
33,Guess my number,0
33,Make a function,0
34,Say hello,1
34,Move the cat,1
34,Change colors,1
34,Draw a square,1
34,Repeat ten times,1
34,Nested loops,0
34,Keep a score,1
34,If it touches the wall,1
34,Ask a question,1
34,Guess my number,1
34,Make a function,0
34,Shopping list,0
34,Bouncing ball,0
35,Say hello,1
35,Move the cat,1
35,Change colors,1
35,Draw a square,1
35,Repeat ten times,1
35,Nested loops,1
35,Keep a score,1
35,If it touches the wall,1
35,Ask a question,0
35,Guess my number,1
35,Make a function,0
35,Shopping list,0
36,Say hello,1
36,Move the cat,1
36,Change colors,0
36,Draw a square,1
36,Repeat ten times,0
36,Nested loops,0
36,Keep a score,1
37,Say hello,1
37,Move the cat,1
37,Change colors,1
37,Draw a square,1
37,Repeat ten times,1
37,Nested loops,0
37,Keep a score,0
38,Say hello,1
38,Move the cat,1
38,Change colors,1
38,Draw a square,1
38,Repeat ten times,1
38,Nested loops,0
38,Keep a score,1
38,If it touches the wall,1
38,Ask a question,1
38,Guess my number,1
38,Make a function,0
39,Say hello,1
39,Move the cat,1
39,Change colors,1
39,Draw a square,1
39,Repeat ten times,1
39,Nested loops,0
39,Nested loops,1
39,Keep a score,1
39,If it touches the wall,1
39,Ask a question,1
39,Guess my number,1
39,Make a function,1
39,Shopping list,1
39,Bouncing ball,0
39,Sort the cards,0
39,Escape the maze,0
39,Recursive snowflake,0
40,Say hello,1
40,Move the cat,1
40,Change colors,1
40,Draw a square,1
40,Repeat ten times,1
40,Nested loops,0
40,Keep a score,1
40,If it touches the wall,1
40,Ask a question,1
40,Guess my number,1
40,Make a function,1
40,Shopping list,0
40,Bouncing ball,1
40,Sort the cards,0
40,Escape the maze,0
40,Escape the maze,1
40,Recursive snowflake,0
41,Say hello,1
41,Move the cat,1
41,Change colors,0
41,Draw a square,0
42,Say hello,1
42,Move the cat,0
42,Change colors,1
42,Draw a square,1
43,Say hello,1
43,Move the cat,0
43,Change colors,1
43,Draw a square,1
43,Repeat ten times,1
43,Nested loops,0
43,Keep a score,0
43,If it touches the wall,0
43,Ask a question,1
43,Guess my number,1
43,Make a function,0
44,Say hello,1
44,Move the cat,1
44,Change colors,1
44,Draw a square,1
44,Repeat ten times,1
44,Nested loops,0
44,Keep a score,1
44,If it touches the wall,1
44,Ask a question,1
44,Guess my number,0
44,Make a function,1
44,Shopping list,0
44,Bouncing ball,1
44,Sort the cards,1
44,Escape the maze,1
44,Recursive snowflake,0
45,Say hello,1
45,Move the cat,1
45,Change colors,1
45,Draw a square,1
45,Repeat ten times,0
45,Repeat ten times,1
45,Nested loops,0
45,Keep a score,0
45,If it touches the wall,0
45,Ask a question,0
46,Say hello,1
46,Move the cat,1
46,Change colors,1
46,Draw a square,1
46,Repeat ten times,1
46,Nested loops,0
47,Say hello,1
47,Move the cat,1
47,Change colors,1
47,Draw a square,1
47,Repeat ten times,1
47,Nested loops,0
47,Keep a score,0
47,If it touches the wall,1
47,Ask a question,1
47,Guess my number,1
47,Make a function,1
47,Shopping list,1
47,Bouncing ball,0
47,Sort the cards,1
47,Escape the maze,0
47,Recursive snowflake,0
48,Say hello,1
48,Move the cat,1
48,Change colors,1
48,Draw a square,0
48,Repeat ten times,1
48,Nested loops,0
48,Keep a score,1
48,If it touches the wall,1
48,Ask a question,1
48,Guess my number,1
48,Make a function,0
48,Shopping list,1
48,Bouncing ball,1
48,Sort the cards,0
48,Escape the maze,0
48,Recursive snowflake,0
49,Say hello,1
49,Move the cat,1
49,Change colors,1
49,Draw a square,1
49,Repeat ten times,0
49,Repeat ten times,1
49,Nested loops,0
49,Keep a score,0
49,If it touches the wall,0
49,Ask a question,0
49,Guess my number,0
49,Make a function,1
50,Say hello,1
50,Move the cat,1
50,Change colors,1
50,Draw a square,1
50,Repeat ten times,1
50,Nested loops,1
50,Keep a score,1
50,If it touches the wall,0
50,Ask a question,1
50,Guess my number,1
51,Say hello,1
51,Move the cat,1
51,Change colors,1
51,Draw a square,1
51,Repeat ten times,0
51,Nested loops,0
51,Keep a score,0
51,If it touches the wall,1
51,Ask a question,1
51,Guess my number,0
51,Make a function,0
51,Shopping list,0
51,Bouncing ball,0
51,Sort the cards,0
51,Escape the maze,0
52,Say hello,1
52,Move the cat,1
52,Change colors,1
52,Draw a square,1
52,Repeat ten times,1
52,Nested loops,1
52,Keep a score,1
52,If it touches the wall,1
52,Ask a question,1
52,Guess my number,1
52,Make a function,1
52,Shopping list,1
52,Bouncing ball,0
52,Sort the cards,1
52,Escape the maze,0
52,Recursive snowflake,0
53,Say hello,1
53,Move the cat,1
53,Change colors,1
53,Draw a square,1
53,Repeat ten times,1
53,Nested loops,1
53,Keep a score,1
53,If it touches the wall,1
53,Ask a question,1
53,Guess my number,1
53,Make a function,0
53,Shopping list,0
53,Bouncing ball,1
53,Sort the cards,0
53,Escape the maze,0
54,Say hello,1
54,Move the cat,0
54,Change colors,0
54,Draw a square,1
55,Say hello,1
55,Move the cat,0
55,Change colors,1
55,Draw a square,0
55,Repeat ten times,1
55,Nested loops,0
55,Nested loops,1
56,Say hello,1
56,Move the cat,1
56,Change colors,1
56,Draw a square,1
56,Repeat ten times,0
56,Nested loops,0
56,Keep a score,0
56,If it touches the wall,0
56,Ask a question,1
56,Guess my number,0
56,Guess my number,1
57,Say hello,1
57,Move the cat,1
57,Change colors,0
57,Draw a square,0
57,Repeat ten times,1
57,Nested loops,0
57,Keep a score,0
58,Say hello,1
58,Move the cat,1
58,Change colors,1
58,Draw a square,0
58,Repeat ten times,1
58,Nested loops,0
58,Keep a score,1
58,If it touches the wall,0
58,Ask a question,1
58,Guess my number,0
58,Make a function,0
59,Say hello,1
59,Move the cat,1
59,Change colors,1
59,Draw a square,0
59,Repeat ten times,1
59,Nested loops,0
60,Say hello,1
60,Move the cat,0
60,Change colors,0
60,Draw a square,0
61,Say hello,1
61,Move the cat,1
61,Change colors,1
61,Draw a square,1
61,Repeat ten times,1
61,Nested loops,0
61,Keep a score,1
61,If it touches the wall,1
61,Ask a question,1
61,Guess my number,0
61,Make a function,0
61,Shopping list,0
61,Shopping list,1
61,Bouncing ball,0
62,Say hello,1
62,Move the cat,1
62,Change colors,1
62,Draw a square,1
62,Repeat ten times,1
62,Nested loops,1
62,Keep a score,1
62,If it touches the wall,1
62,Ask a question,1
62,Guess my number,1
62,Make a function,0
62,Shopping list,1
62,Bouncing ball,0
62,Sort the cards,0
63,Say hello,1
63,Move the cat,1
63,Change colors,1
63,Draw a square,1
63,Repeat ten times,1
63,Nested loops,0
63,Keep a score,1
63,If it touches the wall,0
63,Ask a question,1
63,Guess my number,1
63,Make a function,0
63,Shopping list,1
63,Bouncing ball,0
64,Say hello,1
64,Move the cat,1
64,Change colors,1
64,Draw a square,1
64,Repeat ten times,1
64,Nested loops,0
64,Nested loops,1
64,Keep a score,0
64,If it touches the wall,1
64,Ask a question,1
64,Guess my number,1
64,Make a function,0
64,Shopping list,1
64,Bouncing ball,1
65,Say hello,1
65,Move the cat,1
65,Change colors,1
65,Draw a square,1
65,Repeat ten times,0
65,Nested loops,0
65,Keep a score,1
65,If it touches the wall,1
65,Ask a question,1
66,Say hello,1
66,Move the cat,1
66,Change colors,1
66,Draw a square,1
66,Repeat ten times,1
66,Nested loops,1
66,Keep a score,1
66,If it touches the wall,1
66,Ask a question,1
66,Guess my number,1
66,Make a function,1
66,Shopping list,0
66,Bouncing ball,0
66,Sort the cards,0
66,Escape the maze,0
66,Recursive snowflake,0
67,Say hello,1
67,Move the cat,1
67,Change colors,1
67,Draw a square,1
67,Repeat ten times,1
67,Nested loops,1
67,Keep a score,1
67,If it touches the wall,0
67,Ask a question,1
67,Guess my number,0
67,Make a function,0
67,Shopping list,0
67,Bouncing ball,0
67,Sort the cards,0
68,Say hello,1
68,Move the cat,1
68,Change colors,0
68,Draw a square,1
68,Repeat ten times,1
68,Nested loops,0
68,Keep a score,0
68,If it touches the wall,1
68,Ask a question,1
68,Guess my number,1
68,Make a function,1
68,Shopping list,0
68,Shopping list,1
68,Bouncing ball,0
68,Sort the cards,0
68,Escape the maze,0
68,Recursive snowflake,0
69,Say hello,1
69,Move the cat,1
69,Change colors,1
69,Draw a square,1
69,Repeat ten times,1
69,Nested loops,1
69,Keep a score,0
69,If it touches the wall,1
69,Ask a question,1
69,Guess my number,1
69,Make a function,1
69,Shopping list,0
69,Bouncing ball,0
69,Sort the cards,0
69,Escape the maze,0
70,Say hello,1
70,Move the cat,1
70,Change colors,1
70,Draw a square,1
70,Repeat ten times,1
70,Nested loops,1
70,Keep a score,0
70,If it touches the wall,0
70,If it touches the wall,1
70,Ask a question,1
71,Say hello,1
71,Move the cat,0
71,Change colors,1
71,Draw a square,0
71,Repeat ten times,1
71,Nested loops,0
71,Keep a score,1
71,If it touches the wall,1
71,Ask a question,0
71,Guess my number,0
72,Say hello,1
72,Move the cat,1
72,Change colors,1
72,Draw a square,0
72,Repeat ten times,0
72,Repeat ten times,1
72,Nested loops,0
72,Keep a score,1
72,If it touches the wall,1
72,Ask a question,1
73,Say hello,1
73,Move the cat,1
73,Change colors,1
73,Draw a square,1
73,Repeat ten times,1
73,Nested loops,1
73,Keep a score,0
73,If it touches the wall,1
73,Ask a question,0
73,Guess my number,0
73,Make a function,0
73,Make a function,1
74,Say hello,1
74,Move the cat,1
74,Change colors,1
74,Draw a square,1
74,Repeat ten times,1
74,Nested loops,1
74,Keep a score,1
74,If it touches the wall,1
74,Ask a question,1
74,Guess my number,1
74,Make a function,1
74,Shopping list,1
74,Bouncing ball,1
74,Sort the cards,0
74,Escape the maze,0
74,Recursive snowflake,0
75,Say hello,1
75,Move the cat,1
75,Change colors,0
75,Draw a square,0
75,Repeat ten times,0
75,Nested loops,0
75,Keep a score,1
75,If it touches the wall,0
75,Ask a question,0
76,Say hello,1
76,Move the cat,1
76,Change colors,1
76,Draw a square,0
76,Repeat ten times,1
76,Nested loops,0
76,Keep a score,1
76,If it touches the wall,0
76,Ask a question,1
76,Guess my number,1
77,Say hello,1
77,Move the cat,1
77,Change colors,1
77,Draw a square,1
77,Repeat ten times,0
77,Nested loops,1
77,Keep a score,0
77,Keep a score,1
77,If it touches the wall,1
77,Ask a question,1
77,Guess my number,1
77,Make a function,0
77,Shopping list,0
77,Bouncing ball,0
77,Sort the cards,0
78,Say hello,1
78,Move the cat,1
78,Change colors,1
78,Draw a square,1
78,Repeat ten times,1
78,Nested loops,1
78,Keep a score,1
78,If it touches the wall,1
78,Ask a question,1
78,Guess my number,1
78,Make a function,1
78,Shopping list,0
78,Bouncing ball,0
78,Sort the cards,0
78,Escape the maze,0
78,Recursive snowflake,0
79,Say hello,1
79,Move the cat,1
79,Change colors,1
79,Draw a square,1
79,Repeat ten times,1
79,Nested loops,1
79,Keep a score,1
79,If it touches the wall,1
79,Ask a question,1
79,Guess my number,1
79,Make a function,0
79,Shopping list,1
79,Bouncing ball,1
79,Sort the cards,1
79,Escape the maze,0
79,Recursive snowflake,0
80,Say hello,1
80,Move the cat,1
80,Change colors,1
80,Draw a square,0
80,Repeat ten times,1
80,Nested loops,0
80,Keep a score,0
80,If it touches the wall,0
80,If it touches the wall,1
80,Ask a question,1
80,Guess my number,0
81,Say hello,1
81,Move the cat,1
81,Change colors,1
81,Draw a square,1
81,Repeat ten times,1
81,Nested loops,0
81,Keep a score,1
81,If it touches the wall,1
81,Ask a question,1
81,Guess my number,1
81,Make a function,0
81,Shopping list,0
82,Say hello,1
82,Move the cat,1
82,Change colors,1
82,Draw a square,1
82,Repeat ten times,0
82,Nested loops,1
82,Keep a score,1
82,If it touches the wall,0
82,Ask a question,0
82,Ask a question,1
83,Say hello,1
83,Move the cat,1
83,Change colors,1
83,Draw a square,0
83,Repeat ten times,1
83,Nested loops,0
83,Keep a score,1
83,If it touches the wall,1
83,Ask a question,0
83,Guess my number,0
84,Say hello,1
84,Move the cat,1
84,Change colors,1
84,Draw a square,0
84,Repeat ten times,1
84,Nested loops,0
84,Keep a score,1
84,If it touches the wall,1
84,Ask a question,1
85,Say hello,1
85,Move the cat,1
85,Change colors,1
85,Draw a square,1
85,Repeat ten times,1
85,Nested loops,1
85,Keep a score,1
85,If it touches the wall,1
85,Ask a question,1
85,Guess my number,1
85,Make a function,0
85,Shopping list,0
85,Bouncing ball,0
85,Sort the cards,0
85,Escape the maze,1
86,Say hello,1
86,Move the cat,1
86,Change colors,1
86,Draw a square,1
86,Repeat ten times,1
86,Nested loops,0
86,Keep a score,1
86,If it touches the wall,1
86,Ask a question,1
86,Guess my number,1
86,Make a function,1
86,Shopping list,0
86,Bouncing ball,0
86,Bouncing ball,1
87,Say hello,1
87,Move the cat,1
87,Change colors,1
87,Draw a square,1
87,Repeat ten times,1
87,Nested loops,1
87,Keep a score,1
87,If it touches the wall,1
87,Ask a question,1
87,Guess my number,1
87,Make a function,1
87,Shopping list,1
87,Bouncing ball,1
87,Sort the cards,0
87,Escape the maze,0
87,Recursive snowflake,0
88,Say hello,1
88,Move the cat,1
88,Change colors,1
88,Draw a square,1
88,Repeat ten times,1
88,Nested loops,0
88,Keep a score,1
88,If it touches the wall,1
89,Say hello,1
89,Move the cat,1
89,Change colors,1
89,Draw a square,1
89,Repeat ten times,1
89,Nested loops,1
89,Keep a score,1
89,If it touches the wall,1
89,Ask a question,1
89,Guess my number,1
89,Make a function,1
89,Shopping list,1
89,Bouncing ball,0
89,Sort the cards,1
89,Escape the maze,0
89,Recursive snowflake,0
90,Say hello,1
90,Move the cat,1
90,Change colors,1
90,Draw a square,0
90,Repeat ten times,1
90,Nested loops,0
90,Keep a score,1
91,Say hello,1
91,Move the cat,1
91,Change colors,1
91,Draw a square,1
91,Repeat ten times,1
91,Nested loops,1
91,Keep a score,1
91,If it touches the wall,1
91,Ask a question,1
91,Guess my number,1
91,Make a function,0
91,Shopping list,0
91,Bouncing ball,0
91,Sort the cards,0
92,Say hello,1
92,Move the cat,1
92,Change colors,1
92,Draw a square,1
92,Repeat ten times,1
92,Nested loops,0
92,Nested loops,1
93,Say hello,1
93,Move the cat,1
93,Change colors,1
93,Draw a square,1
93,Repeat ten times,0
93,Repeat ten times,1
93,Nested loops,0
93,Keep a score,0
93,Keep a score,1
93,If it touches the wall,1
93,Ask a question,1
94,Say hello,1
94,Move the cat,1
94,Change colors,1
94,Draw a square,1
94,Repeat ten times,1
94,Nested loops,0
94,Keep a score,1
94,If it touches the wall,1
94,Ask a question,0
94,Guess my number,1
94,Make a function,0
94,Shopping list,1
94,Bouncing ball,0
94,Sort the cards,0
95,Say hello,1
95,Move the cat,1
95,Change colors,1
95,Draw a square,1
96,Say hello,1
96,Move the cat,1
96,Change colors,1
96,Draw a square,1
96,Repeat ten times,1
96,Nested loops,0
97,Say hello,1
97,Move the cat,0
97,Change colors,1
97,Draw a square,0
98,Say hello,1
98,Move the cat,1
98,Change colors,1
98,Draw a square,1
98,Repeat ten times,1
98,Nested loops,1
98,Keep a score,1
98,If it touches the wall,1
98,Ask a question,0
98,Guess my number,1
98,Make a function,1
98,Shopping list,1
98,Bouncing ball,0
98,Sort the cards,0
98,Escape the maze,0
98,Recursive snowflake,0
99,Say hello,1
99,Move the cat,0
99,Change colors,1
99,Draw a square,0
100,Say hello,1
100,Move the cat,1
100,Change colors,1
100,Draw a square,1
100,Repeat ten times,1
100,Nested loops,1
100,Keep a score,1
100,If it touches the wall,1
100,Ask a question,1
100,Guess my number,1
100,Make a function,1
100,Shopping list,0
100,Bouncing ball,1
100,Sort the cards,1
100,Escape the maze,1
100,Recursive snowflake,0
101,Say hello,1
101,Move the cat,1
101,Change colors,1
101,Draw a square,1
101,Repeat ten times,1
101,Nested loops,0
101,Keep a score,1
101,If it touches the wall,1
101,Ask a question,1
101,Guess my number,1
101,Make a function,1
101,Shopping list,0
101,Bouncing ball,0
101,Sort the cards,0
102,Say hello,1
102,Move the cat,0
102,Change colors,1
102,Draw a square,1
102,Repeat ten times,0
102,Nested loops,0
102,Keep a score,1
102,If it touches the wall,1
102,Ask a question,0
102,Guess my number,0
102,Make a function,0
102,Shopping list,0
103,Say hello,1
103,Move the cat,1
103,Change colors,0
103,Draw a square,1
103,Repeat ten times,0
103,Nested loops,0
103,Keep a score,1
103,If it touches the wall,0
103,Ask a question,0
104,Say hello,1
104,Move the cat,1
104,Change colors,1
104,Draw a square,1
104,Repeat ten times,1
104,Nested loops,1
104,Keep a score,0
104,If it touches the wall,1
105,Say hello,1
105,Move the cat,1
105,Change colors,1
105,Draw a square,1
105,Repeat ten times,1
105,Nested loops,0
105,Keep a score,1
105,If it touches the wall,0
105,If it touches the wall,1
105,Ask a question,0
105,Guess my number,0
105,Guess my number,1
105,Make a function,0
105,Shopping list,0
106,Say hello,1
106,Move the cat,1
106,Change colors,1
106,Draw a square,0
106,Repeat ten times,1
106,Nested loops,0
106,Keep a score,0
106,If it touches the wall,1
106,Ask a question,0
106,Guess my number,0
106,Make a function,0
106,Shopping list,0
106,Bouncing ball,1
107,Say hello,1
107,Move the cat,1
107,Change colors,1
107,Draw a square,1
107,Repeat ten times,1
107,Nested loops,0
107,Keep a score,1
107,If it touches the wall,1
107,Ask a question,1
107,Guess my number,1
107,Make a function,0
107,Shopping list,0
107,Bouncing ball,1
107,Sort the cards,0
108,Say hello,1
108,Move the cat,1
108,Change colors,1
108,Draw a square,1
108,Repeat ten times,1
108,Nested loops,1
108,Keep a score,1
108,If it touches the wall,1
108,Ask a question,1
108,Guess my number,0
108,Make a function,1
108,Shopping list,0
108,Bouncing ball,0
108,Sort the cards,0
108,Escape the maze,0
108,Escape the maze,1
108,Recursive snowflake,0
109,Say hello,1
109,Move the cat,1
109,Change colors,1
109,Draw a square,1
109,Repeat ten times,1
109,Nested loops,0
109,Keep a score,1
109,If it touches the wall,0
109,Ask a question,0
109,Guess my number,1
109,Make a function,0
109,Shopping list,0
109,Bouncing ball,0
109,Sort the cards,1
109,Escape the maze,0
109,Recursive snowflake,0
110,Say hello,1
110,Move the cat,1
110,Change colors,1
110,Draw a square,1
110,Repeat ten times,0
110,Nested loops,1
110,Keep a score,0
110,If it touches the wall,1
110,Ask a question,1
110,Guess my number,1
110,Make a function,0
110,Shopping list,0
110,Bouncing ball,0
111,Say hello,1
111,Move the cat,1
111,Change colors,1
111,Draw a square,0
111,Repeat ten times,1
112,Say hello,1
112,Move the cat,1
112,Change colors,1
112,Draw a square,0
112,Repeat ten times,0
113,Say hello,1
113,Move the cat,1
113,Change colors,1
113,Draw a square,1
113,Repeat ten times,1
113,Nested loops,1
113,Keep a score,1
113,If it touches the wall,0
113,Ask a question,1
113,Guess my number,1
113,Make a function,1
113,Shopping list,1
113,Bouncing ball,1
113,Sort the cards,1
114,Say hello,1
114,Move the cat,1
114,Change colors,1
114,Draw a square,1
114,Repeat ten times,1
114,Nested loops,1
114,Keep a score,0
114,If it touches the wall,0
114,Ask a question,1
114,Guess my number,1
115,Say hello,1
115,Move the cat,0
115,Change colors,0
115,Draw a square,0
116,Say hello,1
116,Move the cat,1
116,Change colors,1
116,Draw a square,1
116,Repeat ten times,1
116,Nested loops,0
116,Keep a score,1
116,If it touches the wall,1
116,Ask a question,1
116,Guess my number,1
116,Make a function,1
116,Shopping list,0
116,Bouncing ball,0
116,Sort the cards,0
116,Escape the maze,0
117,Say hello,1
117,Move the cat,1
117,Change colors,1
117,Draw a square,0
117,Repeat ten times,1
117,Nested loops,0
117,Keep a score,0
117,If it touches the wall,0
118,Say hello,1
118,Move the cat,1
118,Change colors,1
118,Draw a square,1
118,Repeat ten times,1
118,Nested loops,1
118,Keep a score,1
118,If it touches the wall,0
118,Ask a question,1
118,Guess my number,1
118,Make a function,1
118,Shopping list,1
118,Bouncing ball,0
118,Sort the cards,0
118,Escape the maze,0
119,Say hello,1
119,Move the cat,1
119,Change colors,1
119,Draw a square,0
119,Repeat ten times,1
119,Nested loops,0
119,Keep a score,1
120,Say hello,1
120,Move the cat,1
120,Change colors,1
120,Draw a square,1
120,Repeat ten times,1
120,Nested loops,1
120,Keep a score,1
120,If it touches the wall,1
120,Ask a question,1
120,Guess my number,1
120,Make a function,0
120,Shopping list,0
120,Bouncing ball,1
120,Sort the cards,0
120,Escape the maze,1
120,Recursive snowflake,0
121,Say hello,1
121,Move the cat,1
121,Change colors,1
121,Draw a square,0
122,Say hello,1
122,Move the cat,0
122,Change colors,1
122,Draw a square,0
122,Repeat ten times,1
122,Nested loops,0
122,Keep a score,1
122,If it touches the wall,0
122,Ask a question,1
123,Say hello,1
123,Move the cat,1
123,Change colors,1
123,Draw a square,0
123,Repeat ten times,0
123,Nested loops,0
123,Keep a score,1
123,If it touches the wall,0
123,Ask a question,0
124,Say hello,1
124,Move the cat,1
124,Change colors,1
124,Draw a square,1
124,Repeat ten times,1
124,Nested loops,0
124,Keep a score,1
124,If it touches the wall,1
124,Ask a question,1
124,Guess my number,1
125,Say hello,1
125,Move the cat,1
125,Change colors,1
125,Draw a square,1
125,Repeat ten times,0
125,Nested loops,0
125,Keep a score,0
125,If it touches the wall,0
125,Ask a question,1
125,Guess my number,1
125,Make a function,0
126,Say hello,1
126,Move the cat,1
126,Change colors,1
126,Draw a square,1
126,Repeat ten times,1
126,Nested loops,0
126,Nested loops,1
126,Keep a score,1
126,If it touches the wall,1
126,Ask a question,0
126,Guess my number,1
126,Make a function,0
126,Shopping list,0
126,Bouncing ball,0
126,Sort the cards,0
127,Say hello,1
127,Move the cat,0
127,Change colors,0
127,Draw a square,1
127,Repeat ten times,1
127,Nested loops,0
127,Keep a score,1
127,If it touches the wall,1
127,Ask a question,1
127,Guess my number,1
127,Make a function,1
127,Shopping list,0
128,Say hello,1
128,Move the cat,1
128,Change colors,1
128,Draw a square,1
128,Repeat ten times,0
128,Nested loops,0
128,Keep a score,1
128,If it touches the wall,1
128,Ask a question,1
128,Guess my number,0
128,Make a function,0
128,Shopping list,1
128,Bouncing ball,0
128,Sort the cards,0
129,Say hello,1
129,Move the cat,1
129,Change colors,0
129,Draw a square,1
129,Repeat ten times,1
129,Nested loops,0
129,Keep a score,1
129,If it touches the wall,1
129,Ask a question,1
129,Guess my number,0
129,Make a function,0
129,Shopping list,0
129,Bouncing ball,0
129,Sort the cards,0
130,Say hello,1
130,Move the cat,1
130,Change colors,1
130,Draw a square,0
130,Repeat ten times,1
130,Nested loops,0
131,Say hello,1
131,Move the cat,1
131,Change colors,1
131,Draw a square,0
132,Say hello,1
132,Move the cat,1
132,Change colors,1
132,Draw a square,1
132,Repeat ten times,1
132,Nested loops,0
132,Keep a score,0
132,Keep a score,1
132,If it touches the wall,1
132,Ask a question,0
132,Guess my number,1
132,Make a function,0
132,Shopping list,0
132,Bouncing ball,0
132,Sort the cards,0
132,Escape the maze,0
132,Recursive snowflake,0
133,Say hello,1
133,Move the cat,0
133,Change colors,1
133,Draw a square,1
133,Repeat ten times,1
133,Nested loops,0
133,Keep a score,0
133,If it touches the wall,1
133,Ask a question,0
133,Guess my number,1
134,Say hello,1
134,Move the cat,1
134,Change colors,1
134,Draw a square,1
134,Repeat ten times,1
134,Nested loops,1
134,Keep a score,1
134,If it touches the wall,1
134,Ask a question,1
134,Guess my number,1
134,Make a function,0
134,Shopping list,1
134,Bouncing ball,1
134,Sort the cards,0
134,Escape the maze,0
134,Recursive snowflake,0
135,Say hello,1
135,Move the cat,1
135,Change colors,1
135,Draw a square,1
135,Repeat ten times,1
135,Nested loops,0
135,Keep a score,1
135,If it touches the wall,1
135,Ask a question,1
135,Guess my number,1
135,Make a function,0
135,Shopping list,0
135,Bouncing ball,1
135,Sort the cards,0
135,Escape the maze,0
135,Recursive snowflake,0
136,Say hello,1
136,Move the cat,1
136,Change colors,1
136,Draw a square,1
137,Say hello,1
137,Move the cat,1
137,Change colors,0
137,Draw a square,0
138,Say hello,1
138,Move the cat,0
138,Change colors,1
138,Draw a square,1
138,Repeat ten times,1
138,Nested loops,0
138,Keep a score,0
138,If it touches the wall,0
138,Ask a question,1
139,Say hello,1
139,Move the cat,1
139,Change colors,1
139,Draw a square,1
139,Repeat ten times,1
139,Nested loops,0
139,Keep a score,0
139,If it touches the wall,0
139,Ask a question,0
139,Guess my number,0
139,Make a function,0
139,Shopping list,0
140,Say hello,1
140,Move the cat,0
140,Move the cat,1
140,Change colors,1
140,Draw a square,1
140,Repeat ten times,1
140,Nested loops,0
140,Keep a score,1
140,If it touches the wall,1
140,Ask a question,1
140,Guess my number,0
140,Make a function,0
140,Shopping list,0
141,Say hello,1
141,Move the cat,1
141,Change colors,1
141,Draw a square,1
141,Repeat ten times,1
141,Nested loops,1
141,Keep a score,1
141,If it touches the wall,1
141,Ask a question,1
141,Guess my number,1
141,Make a function,1
141,Shopping list,1
141,Bouncing ball,0
141,Sort the cards,1
141,Escape the maze,0
141,Recursive snowflake,0
142,Say hello,1
142,Move the cat,1
142,Change colors,0
142,Draw a square,1
142,Repeat ten times,1
142,Nested loops,1
142,Keep a score,0
142,If it touches the wall,0
142,Ask a question,1
142,Guess my number,0
142,Make a function,1
142,Shopping list,0
142,Bouncing ball,0
142,Sort the cards,0
143,Say hello,1
143,Move the cat,1
143,Change colors,0
143,Draw a square,1
143,Repeat ten times,1
143,Nested loops,0
143,Keep a score,1
143,If it touches the wall,1
143,Ask a question,1
144,Say hello,1
144,Move the cat,0
144,Change colors,1
144,Draw a square,0
144,Repeat ten times,1
144,Nested loops,0
144,Keep a score,0
145,Say hello,1
145,Move the cat,1
145,Change colors,1
145,Draw a square,1
145,Repeat ten times,1
145,Nested loops,1
145,Keep a score,1
145,If it touches the wall,1
145,Ask a question,1
145,Guess my number,1
145,Make a function,0
146,Say hello,1
146,Move the cat,1
146,Change colors,1
146,Draw a square,1
146,Repeat ten times,0
146,Nested loops,0
146,Keep a score,0
146,If it touches the wall,1
146,Ask a question,1
146,Guess my number,0
146,Make a function,1
146,Shopping list,0
147,Say hello,1
147,Move the cat,1
147,Change colors,1
147,Draw a square,1
147,Repeat ten times,1
147,Nested loops,0
147,Keep a score,0
147,If it touches the wall,0
147,Ask a question,0
147,Guess my number,0
147,Make a function,1
148,Say hello,1
148,Move the cat,1
148,Change colors,1
148,Draw a square,1
148,Repeat ten times,0
148,Repeat ten times,1
148,Nested loops,0
148,Keep a score,1
148,If it touches the wall,1
148,Ask a question,1
148,Guess my number,1
149,Say hello,1
149,Move the cat,1
149,Change colors,1
149,Draw a square,1
149,Repeat ten times,1
149,Nested loops,0
149,Keep a score,1
149,If it touches the wall,1
149,Ask a question,0
149,Guess my number,0
149,Make a function,0
150,Say hello,1
150,Move the cat,1
150,Change colors,0
150,Draw a square,1
150,Repeat ten times,0
150,Nested loops,0
150,Keep a score,1
150,If it touches the wall,1
150,Ask a question,1
151,Say hello,1
151,Move the cat,0
151,Change colors,1
151,Draw a square,1
151,Repeat ten times,1
151,Nested loops,0
151,Keep a score,1
151,If it touches the wall,1
151,Ask a question,0
151,Guess my number,0
151,Make a function,0
152,Say hello,1
152,Move the cat,1
152,Change colors,1
152,Draw a square,0
152,Repeat ten times,0
152,Nested loops,0
152,Keep a score,1
152,If it touches the wall,1
153,Say hello,1
153,Move the cat,1
153,Change colors,1
153,Draw a square,1
153,Repeat ten times,1
153,Nested loops,0
153,Keep a score,1
153,If it touches the wall,1
153,Ask a question,1
153,Guess my number,1
153,Make a function,0
154,Say hello,1
154,Move the cat,1
154,Change colors,1
154,Draw a square,1
154,Repeat ten times,1
154,Nested loops,0
154,Keep a score,1
154,If it touches the wall,1
154,Ask a question,1
154,Guess my number,1
154,Make a function,0
154,Shopping list,1
155,Say hello,1
155,Move the cat,1
155,Change colors,1
155,Draw a square,1
155,Repeat ten times,1
155,Nested loops,0
155,Keep a score,1
155,If it touches the wall,1
155,Ask a question,1
155,Guess my number,1
155,Make a function,0
155,Make a function,1
155,Shopping list,1
155,Bouncing ball,0
155,Bouncing ball,1
156,Say hello,1
156,Move the cat,1
156,Change colors,1
156,Draw a square,0
156,Repeat ten times,1
156,Nested loops,0
156,Keep a score,1
156,If it touches the wall,1
156,Ask a question,1
157,Say hello,1
157,Move the cat,0
157,Change colors,0
157,Draw a square,0
158,Say hello,1
158,Move the cat,1
158,Change colors,1
158,Draw a square,1
158,Repeat ten times,0
158,Nested loops,0
158,Keep a score,1
158,If it touches the wall,0
158,Ask a question,0
158,Guess my number,1
158,Make a function,0
159,Say hello,1
159,Move the cat,1
159,Change colors,1
159,Draw a square,1
159,Repeat ten times,1
159,Nested loops,1
159,Keep a score,1
159,If it touches the wall,1
159,Ask a question,1
159,Guess my number,1
159,Make a function,1
159,Shopping list,1
159,Bouncing ball,0
159,Sort the cards,1
159,Escape the maze,0
159,Recursive snowflake,0
160,Say hello,1
160,Move the cat,1
160,Change colors,1
160,Draw a square,1
160,Repeat ten times,0
160,Nested loops,0
160,Keep a score,1
160,If it touches the wall,1
160,Ask a question,0
160,Guess my number,0
160,Make a function,0
160,Shopping list,0
160,Bouncing ball,0
160,Bouncing ball,1
161,Say hello,1
161,Move the cat,1
161,Change colors,0
161,Draw a square,1
161,Repeat ten times,1
162,Say hello,1
162,Move the cat,1
162,Change colors,0
162,Draw a square,1
162,Repeat ten times,1
162,Nested loops,0
162,Nested loops,1
162,Keep a score,1
162,If it touches the wall,0
162,Ask a question,1
162,Guess my number,1
162,Make a function,0
162,Shopping list,0
162,Bouncing ball,0
162,Bouncing ball,1
163,Say hello,1
163,Move the cat,1
163,Change colors,1
163,Draw a square,0
163,Repeat ten times,0
163,Nested loops,0
164,Say hello,1
164,Move the cat,1
164,Change colors,1
164,Draw a square,1
164,Repeat ten times,1
164,Nested loops,1
164,Keep a score,1
164,If it touches the wall,1
164,Ask a question,1
164,Guess my number,1
164,Make a function,1
164,Shopping list,0
164,Bouncing ball,0
164,Sort the cards,0
164,Escape the maze,0
164,Recursive snowflake,0
165,Say hello,1
165,Move the cat,1
165,Change colors,1
165,Draw a square,1
165,Repeat ten times,1
165,Nested loops,1
165,Keep a score,1
165,If it touches the wall,1
165,Ask a question,1
165,Guess my number,0
165,Make a function,1
165,Shopping list,0
165,Shopping list,1
165,Bouncing ball,0
165,Sort the cards,0
165,Escape the maze,0
166,Say hello,1
166,Move the cat,0
166,Change colors,1
166,Draw a square,0
166,Repeat ten times,1
166,Nested loops,0
166,Keep a score,1
166,If it touches the wall,0
166,Ask a question,1
166,Guess my number,0
166,Make a function,0
166,Shopping list,0
166,Bouncing ball,0
167,Say hello,1
167,Move the cat,1
167,Change colors,1
167,Draw a square,1
167,Repeat ten times,1
167,Nested loops,0
167,Keep a score,1
167,If it touches the wall,1
167,Ask a question,1
167,Guess my number,1
167,Make a function,0
167,Shopping list,1
167,Bouncing ball,0
167,Bouncing ball,1
167,Sort the cards,0
167,Escape the maze,0
167,Recursive snowflake,0
168,Say hello,1
168,Move the cat,1
168,Change colors,1
168,Draw a square,1
168,Repeat ten times,1
168,Nested loops,0
168,Keep a score,0
168,If it touches the wall,0
168,Ask a question,1
168,Guess my number,0
168,Make a function,1
168,Shopping list,1
169,Say hello,1
169,Move the cat,0
169,Change colors,1
169,Draw a square,1
169,Repeat ten times,1
169,Nested loops,1
169,Keep a score,1
169,If it touches the wall,0
169,Ask a question,1
169,Guess my number,1
169,Make a function,0
169,Shopping list,0
170,Say hello,1
170,Move the cat,1
170,Change colors,1
170,Draw a square,1
170,Repeat ten times,0
170,Nested loops,0
170,Keep a score,1
170,If it touches the wall,0
170,Ask a question,0
171,Say hello,1
171,Move the cat,1
171,Change colors,1
171,Draw a square,1
171,Repeat ten times,0
171,Nested loops,0
171,Nested loops,1
171,Keep a score,0
171,If it touches the wall,0
171,Ask a question,0
172,Say hello,1
172,Move the cat,1
172,Change colors,1
172,Draw a square,1
172,Repeat ten times,1
172,Nested loops,0
172,Keep a score,1
172,If it touches the wall,0
172,Ask a question,1
172,Guess my number,0
172,Make a function,0
172,Shopping list,0
173,Say hello,1
173,Move the cat,0
173,Change colors,1
173,Draw a square,1
173,Repeat ten times,0
173,Nested loops,0
173,Keep a score,1
173,If it touches the wall,1
173,Ask a question,1
173,Guess my number,1
173,Make a function,0
174,Say hello,1
174,Move the cat,1
174,Change colors,1
174,Draw a square,1
174,Repeat ten times,1
174,Nested loops,0
174,Keep a score,1
174,If it touches the wall,1
174,Ask a question,1
174,Guess my number,1
174,Make a function,0
174,Make a function,1
174,Shopping list,1
175,Say hello,1
175,Move the cat,1
175,Change colors,1
175,Draw a square,1
175,Repeat ten times,1
175,Nested loops,0
175,Keep a score,1
175,If it touches the wall,1
175,Ask a question,0
175,Ask a question,1
175,Guess my number,1
175,Make a function,0
175,Shopping list,0
175,Bouncing ball,0
176,Say hello,1
176,Move the cat,1
176,Change colors,1
176,Draw a square,0
177,Say hello,1
177,Move the cat,1
177,Change colors,1
177,Draw a square,1
177,Repeat ten times,1
177,Nested loops,1
177,Keep a score,1
177,If it touches the wall,1
177,Ask a question,1
177,Guess my number,0
177,Make a function,1
177,Shopping list,1
177,Bouncing ball,1
177,Sort the cards,1
177,Escape the maze,0
177,Recursive snowflake,0
178,Say hello,1
178,Move the cat,1
178,Change colors,1
178,Draw a square,1
178,Repeat ten times,1
178,Nested loops,0
178,Keep a score,1
178,If it touches the wall,1
178,Ask a question,1
178,Guess my number,1
178,Make a function,0
178,Make a function,1
178,Shopping list,0
179,Say hello,1
179,Move the cat,0
179,Change colors,1
179,Draw a square,1
179,Repeat ten times,1
179,Nested loops,0
179,Keep a score,0
179,If it touches the wall,0
179,Ask a question,1
180,Say hello,1
180,Move the cat,1
180,Change colors,1
180,Draw a square,1
180,Repeat ten times,0
180,Nested loops,0
180,Keep a score,1
180,If it touches the wall,1
180,Ask a question,1
180,Guess my number,1
180,Make a function,1
180,Shopping list,1
180,Bouncing ball,0
180,Sort the cards,0
180,Escape the maze,1
180,Recursive snowflake,0
181,Say hello,1
181,Move the cat,1
181,Change colors,1
181,Draw a square,1
181,Repeat ten times,0
181,Nested loops,0
181,Keep a score,1
181,If it touches the wall,0
181,Ask a question,1
181,Guess my number,0
181,Make a function,0
181,Shopping list,0
181,Shopping list,1
182,Say hello,1
182,Move the cat,1
182,Change colors,1
182,Draw a square,1
182,Repeat ten times,1
182,Nested loops,1
182,Keep a score,1
182,If it touches the wall,0
182,If it touches the wall,1
182,Ask a question,1
182,Guess my number,1
182,Make a function,1
182,Shopping list,1
182,Bouncing ball,1
182,Sort the cards,1
182,Escape the maze,1
182,Recursive snowflake,0
183,Say hello,1
183,Move the cat,1
183,Change colors,0
183,Draw a square,0
183,Draw a square,1
183,Repeat ten times,1
183,Nested loops,1
183,Keep a score,0
183,If it touches the wall,0
183,Ask a question,1
183,Guess my number,0
184,Say hello,1
184,Move the cat,1
184,Change colors,1
184,Draw a square,1
184,Repeat ten times,1
184,Nested loops,0
184,Keep a score,0
184,If it touches the wall,0
185,Say hello,1
185,Move the cat,1
185,Change colors,1
185,Draw a square,1
185,Repeat ten times,1
185,Nested loops,1
185,Keep a score,1
185,If it touches the wall,0
185,Ask a question,1
185,Guess my number,1
185,Make a function,0
185,Shopping list,0
186,Say hello,1
186,Move the cat,1
186,Change colors,1
186,Draw a square,1
186,Repeat ten times,1
186,Nested loops,0
186,Keep a score,1
186,If it touches the wall,0
186,Ask a question,1
186,Guess my number,1
186,Make a function,0
186,Shopping list,0
186,Bouncing ball,1
187,Say hello,1
187,Move the cat,1
187,Change colors,1
187,Draw a square,1
187,Repeat ten times,0
187,Nested loops,1
187,Keep a score,0
187,Keep a score,1
187,If it touches the wall,0
187,Ask a question,1
187,Guess my number,1
188,Say hello,1
188,Move the cat,1
188,Change colors,1
188,Draw a square,1
188,Repeat ten times,1
188,Nested loops,1
188,Keep a score,1
188,If it touches the wall,1
188,Ask a question,1
188,Guess my number,1
188,Make a function,0
188,Shopping list,0
188,Bouncing ball,0
188,Sort the cards,0
189,Say hello,1
189,Move the cat,1
189,Change colors,1
189,Draw a square,1
189,Repeat ten times,1
189,Nested loops,1
189,Keep a score,1
189,If it touches the wall,0
189,Ask a question,0
189,Guess my number,1
189,Make a function,0
189,Shopping list,0
189,Bouncing ball,1
189,Sort the cards,1
189,Escape the maze,0
189,Recursive snowflake,0
190,Say hello,1
190,Move the cat,1
190,Change colors,1
190,Draw a square,1
190,Repeat ten times,1
190,Nested loops,0
190,Keep a score,1
190,If it touches the wall,1
190,Ask a question,1
190,Guess my number,1
190,Make a function,0
190,Shopping list,0
190,Bouncing ball,0
190,Sort the cards,0
191,Say hello,1
191,Move the cat,1
191,Change colors,1
191,Draw a square,1
191,Repeat ten times,1
191,Nested loops,1
191,Keep a score,0
191,If it touches the wall,1
191,Ask a question,1
191,Guess my number,1
191,Make a function,1
191,Shopping list,1
191,Bouncing ball,0
191,Sort the cards,0
192,Say hello,1
192,Move the cat,0
192,Change colors,1
192,Draw a square,1
192,Repeat ten times,0
192,Nested loops,0
192,Keep a score,0
192,If it touches the wall,0
193,Say hello,1
193,Move the cat,1
193,Change colors,1
193,Draw a square,1
193,Repeat ten times,1
193,Nested loops,0
193,Keep a score,1
193,If it touches the wall,1
193,Ask a question,1
193,Guess my number,1
193,Make a function,0
193,Shopping list,0
193,Bouncing ball,1
193,Sort the cards,0
193,Escape the maze,0
193,Recursive snowflake,0
194,Say hello,1
194,Move the cat,1
194,Change colors,1
194,Draw a square,1
194,Repeat ten times,1
194,Nested loops,0
194,Keep a score,0
194,If it touches the wall,0
194,Ask a question,0
195,Say hello,1
195,Move the cat,1
195,Change colors,1
195,Draw a square,1
195,Repeat ten times,1
195,Nested loops,1
195,Keep a score,1
195,If it touches the wall,1
195,Ask a question,1
195,Guess my number,1
195,Make a function,0
196,Say hello,1
196,Move the cat,1
196,Change colors,1
196,Draw a square,0
196,Repeat ten times,1
196,Nested loops,1
196,Keep a score,1
196,If it touches the wall,1
196,Ask a question,1
196,Guess my number,1
196,Make a function,1
197,Say hello,1
197,Move the cat,1
197,Change colors,1
197,Draw a square,1
197,Repeat ten times,1
197,Nested loops,1
197,Keep a score,1
197,If it touches the wall,1
197,Ask a question,1
197,Guess my number,1
197,Make a function,1
197,Shopping list,1
197,Bouncing ball,0
197,Sort the cards,0
197,Escape the maze,0
198,Say hello,1
198,Move the cat,1
198,Change colors,1
198,Draw a square,1
199,Say hello,1
199,Move the cat,1
199,Change colors,1
199,Draw a square,1
199,Repeat ten times,1
199,Nested loops,0
199,Keep a score,1
199,If it touches the wall,1
199,Ask a question,1
199,Guess my number,1
199,Make a function,0
199,Shopping list,1
199,Bouncing ball,0
199,Sort the cards,0
199,Escape the maze,0
199,Recursive snowflake,0
200,Say hello,1
200,Move the cat,1
200,Change colors,0
200,Draw a square,0
200,Repeat ten times,1
200,Nested loops,0
200,Nested loops,1
201,Say hello,1
201,Move the cat,1
201,Change colors,1
201,Draw a square,1
201,Repeat ten times,1
201,Nested loops,0
201,Keep a score,1
201,If it touches the wall,1
201,Ask a question,1
201,Guess my number,1
201,Make a function,0
201,Shopping list,0
201,Bouncing ball,0
201,Sort the cards,0
201,Escape the maze,1
202,Say hello,1
202,Move the cat,1
202,Change colors,1
202,Draw a square,1
202,Repeat ten times,0
203,Say hello,1
203,Move the cat,1
203,Change colors,1
203,Draw a square,0
203,Repeat ten times,1
203,Nested loops,0
203,Keep a score,1
203,If it touches the wall,1
203,Ask a question,1
203,Guess my number,1
203,Make a function,1
203,Shopping list,0
204,Say hello,1
204,Move the cat,1
204,Change colors,0
204,Draw a square,1
205,Say hello,1
205,Move the cat,1
205,Change colors,0
205,Draw a square,1
205,Repeat ten times,0
205,Nested loops,0
205,Keep a score,0
205,If it touches the wall,0
206,Say hello,1
206,Move the cat,1
206,Change colors,1
206,Draw a square,1
206,Repeat ten times,1
206,Nested loops,1
206,Keep a score,1
206,If it touches the wall,1
206,Ask a question,1
206,Guess my number,1
206,Make a function,1
206,Shopping list,1
206,Bouncing ball,1
206,Sort the cards,0
206,Escape the maze,1
206,Recursive snowflake,0
207,Say hello,1
207,Move the cat,1
207,Change colors,1
207,Draw a square,1
207,Repeat ten times,1
207,Nested loops,0
207,Keep a score,1
207,If it touches the wall,1
207,Ask a question,1
207,Guess my number,0
207,Make a function,1
207,Shopping list,0
207,Bouncing ball,1
207,Sort the cards,0
207,Sort the cards,1
207,Escape the maze,0
207,Recursive snowflake,0
208,Say hello,1
208,Move the cat,1
208,Change colors,1
208,Draw a square,0
208,Draw a square,1
208,Repeat ten times,0
208,Nested loops,0
208,Nested loops,1
208,Keep a score,1
208,If it touches the wall,0
209,Say hello,1
209,Move the cat,1
209,Change colors,0
209,Draw a square,1
210,Say hello,1
210,Move the cat,1
210,Change colors,1
210,Draw a square,1
210,Repeat ten times,1
210,Nested loops,0
210,Keep a score,0
210,If it touches the wall,1
210,Ask a question,1
210,Guess my number,0
210,Make a function,0
211,Say hello,1
211,Move the cat,1
211,Change colors,1
211,Draw a square,0
211,Repeat ten times,0
211,Nested loops,0
211,Keep a score,1
211,If it touches the wall,0
211,Ask a question,1
211,Guess my number,0
211,Make a function,0
211,Shopping list,0
212,Say hello,1
212,Move the cat,1
212,Change colors,1
212,Draw a square,1
212,Repeat ten times,1
212,Nested loops,0
212,Nested loops,1
212,Keep a score,1
212,If it touches the wall,0
212,If it touches the wall,1
212,Ask a question,1
212,Guess my number,1
212,Make a function,1
212,Shopping list,1
212,Bouncing ball,0
212,Sort the cards,0
212,Escape the maze,1
213,Say hello,1
213,Move the cat,1
213,Change colors,1
213,Draw a square,1
213,Repeat ten times,1
213,Nested loops,1
213,Keep a score,1
213,If it touches the wall,1
213,Ask a question,0
213,Guess my number,0
213,Make a function,0
213,Shopping list,1
213,Bouncing ball,1
213,Sort the cards,0
213,Escape the maze,1
213,Recursive snowflake,0
214,Say hello,1
214,Move the cat,1
214,Change colors,1
214,Draw a square,1
214,Repeat ten times,0
214,Nested loops,0
214,Keep a score,0
214,If it touches the wall,1
214,Ask a question,0
214,Guess my number,0
214,Make a function,0
215,Say hello,1
215,Move the cat,1
215,Change colors,1
215,Draw a square,1
215,Repeat ten times,1
215,Nested loops,0
215,Keep a score,1
215,If it touches the wall,1
215,Ask a question,1
215,Guess my number,1
215,Make a function,1
215,Shopping list,0
215,Bouncing ball,0
215,Sort the cards,0
216,Say hello,1
216,Move the cat,1
216,Change colors,1
216,Draw a square,0
216,Repeat ten times,0
216,Nested loops,0
216,Keep a score,1
216,If it touches the wall,1
216,Ask a question,0
216,Guess my number,1
216,Make a function,1
216,Shopping list,1
216,Bouncing ball,0
216,Sort the cards,1
216,Escape the maze,0
217,Say hello,1
217,Move the cat,1
217,Change colors,1
217,Draw a square,1
217,Repeat ten times,1
217,Nested loops,0
217,Keep a score,1
217,If it touches the wall,1
217,Ask a question,1
217,Guess my number,1
217,Make a function,1
217,Shopping list,0
217,Bouncing ball,1
217,Sort the cards,0
217,Escape the maze,1
217,Recursive snowflake,0
218,Say hello,1
218,Move the cat,1
218,Change colors,1
218,Draw a square,1
218,Repeat ten times,0
218,Nested loops,0
218,Keep a score,0
218,If it touches the wall,0
218,Ask a question,0
218,Guess my number,1
219,Say hello,1
219,Move the cat,1
219,Change colors,1
219,Draw a square,1
219,Repeat ten times,1
219,Nested loops,1
219,Keep a score,1
219,If it touches the wall,1
219,Ask a question,1
219,Guess my number,1
219,Make a function,1
219,Shopping list,0
219,Bouncing ball,0
219,Sort the cards,1
220,Say hello,1
220,Move the cat,1
220,Change colors,1
220,Draw a square,1
220,Repeat ten times,1
220,Nested loops,0
220,Keep a score,1
220,If it touches the wall,1
220,Ask a question,1
220,Guess my number,1
220,Make a function,1
220,Shopping list,1
220,Bouncing ball,0
220,Sort the cards,0
220,Escape the maze,0
220,Recursive snowflake,0
