6 6 6 7 18 3 14 7 3 25 9 23 11 0 7 17 24 29 18 12 12 7 11 55 0 11 63
1 4 1 6 1 1 4 3 21 1 0 1 1 3 4 5 29 14 11 4 3 37 9 3 24 12 0
0 14 6 10 32 17 45 5 0 7 11 0 64 20 0 0 1 4 23 28 4 15 1 10 7 2 0
2 8 4 6 2 2 17 2 12 37 20 14 2 1 3 37 16 4 68 20 19 2 5 21 14 1 13
14 20 10 19 1 25 8 5 14 15 3 14 6 7 0 1 0 0 7 8 9 24 4 2 6 8 0
7 2 14 6 0 0 1 0 4 8 17 6 10 14 12 9 20 0 16 2 10 8 41 5 21 1 34
7 14 8 26 8 2 2 1 6 8 2 8 10 0 5 2 2 3 1 29 2 13 5 9 1 5 13
1 10 1 0 14 1 2 3 13 30 0 40 11 12 0 6 8 4 11 5 6 3 4 3 36 5 20
27 6 24 3 0 2 7 24 0 2 5 16 5 8 7 16 1 0 4 8 8 3 1 3 15 0 23
7 0 18 28 1 0 13 4 0 6 2 3 4 8 2 3 0 7 2 3 9 4 17 5 2 1 8
3 17 27 0 6 5 0 1 19 1 10 1 7 1 6 7 10 4 0 19 47 8 23 1 12 1 11
11 1 8 1 0 10 22 9 9 1 22 0 1 1 9 2 0 3 2 13 21 1 21 14 7 2 5
17 27 0 5 1 25 3 1 15 0 8 7 10 5 8 4 3 2 6 12 6 1 5 3 6 29 1
6 1 1 5 8 4 4 12 7 14 30 4 10 19 13 24 16 12 12 3 34 18 3 8 1 21 2
2 4 15 5 11 3 3 2 45 12 22 9 18 2 5 1 0 0 9 13 1 10 11 4 4 3 30
14 6 5 0 10 6 15 3 0 17 1 1 21 6 2 2 16 12 0 18 0 2 0 1 5 0 0
3 3 0 7 7 2 19 1 12 4 4 7 6 1 9 35 2 2 1 4 7 1 7 10 2 13 4
3 6 0 4 7 0 5 4 9 26 3 22 1 14 1 3 3 4 4 12 0 8 5 1 1 5 4
13 4 23 12 9 1 14 22 9 7 11 9 15 12 8 30 4 10 6 18 24 2 12 5 12 8 8
4 1 7 7 3 8 5 21 21 0 0 17 16 0 3 13 4 1 20 3 7 9 18 0 4 2 24
1 16 2 23 10 6 2 36 2 9 7 2 3 4 5 2 3 8 4 3 25 3 7 29 1 8 23
10 1 21 8 3 2 4 1 20 2 4 1 3 1 6 6 0 21 10 16 12 2 16 0 23 12 22
0 9 6 0 1 4 3 9 0 5 7 6 6 3 8 16 1 26 4 0 9 9 4 0 18 9 6
17 5 3 10 14 2 13 3 8 0 0 5 12 4 8 17 29 1 9 2 1 9 40 29 0 1 5
2 0 8 8 4 13 26 23 1 16 14 1 2 5 4 10 5 4 3 11 6 5 3 1 1 3 1
0 1 8 0 0 3 5 0 0 2 1 17 23 0 16 22 27 33 1 15 8 3 2 0 2 0 8
14 12 13 7 4 5 2 9 14 3 12 6 7 0 0 17 5 6 18 11 25 3 3 14 4 3 26
37 0 6 1 1 12 4 5 7 19 1 0 5 6 6 4 0 1 3 16 2 4 12 0 3 4 48
14 6 2 13 3 3 44 9 0 7 10 2 1 3 3 18 21 4 32 10 4 2 0 15 5 1 0
10 0 4 12 7 3 1 12 8 4 0 0 4 0 3 0 4 16 2 2 2 1 4 13 0 0 30
1 0 2 7 0 21 6 14 11 0 21 4 33 2 3 4 19 5 8 22 30 4 18 6 6 1 25
0 10 1 6 12 1 19 5 1 3 3 9 2 34 7 7 0 3 3 7 3 5 1 12 16 12 4
12 12 8 33 15 5 15 5 3 2 0 9 13 7 3 1 21 19 12 17 1 1 13 7 31 0 5
9 17 5 7 5 7 35 4 4 1 20 0 11 32 20 4 18 7 16 3 7 31 0 1 13 2 4
6 2 27 15 11 9 23 6 4 0 6 31 3 25 0 6 3 5 4 21 24 13 10 16 15 0 1
1 9 5 19 1 4 11 4 21 2 12 15 9 18 0 0 3 9 1 32 1 26 6 8 11 7 0
19 1 1 22 5 7 3 27 2 3 5 12 9 0 26 4 2 1 6 25 0 13 1 0 3 9 4
63 37 0 67 2 6 3 32 0 58 45 82 3 10 21 52 0 9 6 185 1 53 1 78 12 36 81
27 30 45 2 133 35 7 5 63 35 39 45 46 7 48 16 70 69 23 17 63 178 12 70 293 0 30
15 138 4 11 24 85 43 48 14 75 2 19 3 117 174 12 98 52 43 17 23 25 32 55 9 88 170
40 2 42 26 57 40 14 29 36 90 0 64 19 14 0 8 34 25 9 15 10 67 6 1 41 108 15
27 24 68 297 115 7 23 54 13 161 76 70 63 63 1 94 17 88 94 50 142 56 43 35 20 31 45
81 66 2 74 37 241 2 42 23 27 17 4 5 15 18 115 111 42 11 199 159 53 16 52 6 29 0
18 16 115 45 28 22 58 5 180 116 1 114 3 4 17 23 26 11 26 23 77 4 2 36 12 36 33
80 0 2 90 42 211 22 36 113 21 46 89 41 16 24 69 26 31 56 33 9 9 10 142 29 151 35
38 25 42 148 31 3 77 36 54 126 26 63 26 69 112 31 12 40 5 19 25 28 85 25 28 206 7
163 37 32 24 23 12 16 8 22 29 63 11 37 6 19 36 97 9 85 58 48 105 30 196 14 54 15
22 22 20 144 25 57 7 58 20 72 42 10 16 11 27 65 69 5 96 45 75 17 60 63 55 30 13
72 53 12 118 21 45 14 113 19 6 3 66 14 44 27 113 71 48 284 11 26 20 55 20 51 103 40
13 5 46 99 1 47 76 113 53 33 12 14 35 39 15 15 56 12 242 28 1 5 11 52 10 0 33
13 39 13 49 20 67 25 43 205 3 55 87 74 77 1 105 108 10 99 25 3 21 19 116 30 46 96
1 37 40 30 9 23 188 99 208 40 6 4 19 75 115 92 54 37 43 28 87 1 24 37 5 43 54
9 84 19 4 52 27 50 27 2 126 19 54 26 28 84 57 33 61 220 66 24 66 21 37 18 136 30
0 1 14 1 30 9 5 45 10 76 20 10 16 4 11 32 50 53 0 19 16 7 0 90 71 90 32
13 104 4 3 21 28 83 18 31 11 155 23 17 21 17 110 65 80 48 0 9 121 14 126 198 103 86
9 74 19 50 25 29 180 229 73 35 103 30 15 22 8 55 36 12 126 40 115 122 39 121 26 127 5
30 18 67 18 37 101 96 107 72 21 171 8 54 85 35 8 47 211 40 10 56 26 8 49 5 45 22
13 64 93 29 2 88 232 4 36 21 36 23 64 18 104 33 115 20 18 44 112 9 175 65 35 78 57
106 89 119 121 1 10 27 5 80 92 10 38 125 3 7 19 156 10 32 61 22 112 28 13 20 1 20
40 66 34 5 6 15 127 69 54 56 2 4 97 58 68 23 31 47 46 150 68 110 80 12 181 196 80
134 8 62 26 24 15 89 8 10 11 4 4 70 0 67 41 58 133 45 14 93 69 9 48 8 21 9
41 11 1 44 65 57 67 197 7 5 3 5 12 18 5 27 37 3 24 26 94 10 95 42 216 45 147
12 56 57 186 6 0 22 151 120 95 151 11 56 13 59 185 17 4 20 67 108 77 129 8 0 86 64
8 22 18 58 47 29 6 66 54 124 27 20 43 30 2 6 137 68 38 16 82 206 12 11 29 25 7
77 7 5 48 34 6 149 3 74 33 94 42 85 67 8 17 82 48 78 2 180 4 54 59 7 164 31
25 3 13 130 47 19 43 47 40 53 52 37 8 13 40 32 20 26 139 67 6 35 51 15 77 103 20
147 1 126 28 154 8 78 135 4 177 74 35 6 17 130 15 5 19 45 86 40 27 44 111 39 7 55
41 75 69 16 45 48 43 16 41 8 12 57 97 26 66 86 120 4 32 41 21 93 39 13 77 61 19
6 24 24 9 17 23 120 8 51 65 6 69 17 284 75 47 40 169 50 67 17 5 176 58 177 118 61
18 31 40 49 13 24 36 30 30 53 162 14 192 70 272 2 104 19 28 60 2 31 23 46 34 33 55
29 57 4 37 52 48 32 28 64 20 42 27 47 42 15 10 79 48 43 18 15 42 1 16 29 96 5
32 44 166 32 76 39 17 67 30 78 9 22 24 29 19 66 113 6 20 18 244 173 4 26 0 53 16
117 39 4 79 35 2 5 2 14 2 51 5 33 9 13 51 42 24 6 29 86 158 279 166 239 78 3
51 53 60 2 9 71 6 16 14 35 0 22 121 70 41 57 114 34 84 47 81 63 2 125 40 42 12
29 33 16 58 17 3 1 18 3 11 40 5 24 30 25 32 5 8 18 51 31 0 1 41 41 25 48
41 26 22 15 73 31 54 0 3 14 14 65 38 23 4 3 1 9 15 34 9 22 15 5 12 1 27
20 4 19 122 58 10 23 37 15 21 42 1 42 23 21 71 30 10 13 44 3 15 24 10 7 7 88
7 37 110 3 0 20 66 70 25 28 4 44 81 22 33 59 12 19 2 13 17 39 49 2 8 0 1
9 28 49 6 7 54 8 60 2 39 26 0 40 7 92 19 9 118 17 27 15 20 4 14 26 1 24
34 50 9 5 140 12 37 6 31 12 44 15 48 8 49 11 7 5 1 3 3 8 17 10 64 21 11
4 55 153 7 13 28 1 9 41 23 11 6 24 5 42 13 1 10 10 2 15 22 13 90 5 60 4
23 4 13 22 5 38 16 20 8 22 50 20 6 8 14 1 23 183 56 32 1 2 15 6 41 30 25
54 35 4 16 43 13 3 3 21 34 60 15 6 11 25 37 20 44 13 23 58 2 4 21 62 31 45
3 36 6 3 115 31 3 6 25 11 29 27 26 27 24 11 109 6 81 17 15 44 20 15 13 33 0
7 0 14 1 41 15 1 13 19 11 2 6 1 20 6 16 77 6 9 13 8 22 36 6 28 17 35
4 10 19 7 18 43 40 27 6 3 26 58 9 20 15 3 0 10 6 1 79 11 7 2 4 7 11
15 3 7 11 42 3 58 14 3 54 23 55 10 19 12 17 6 1 15 14 15 33 22 4 16 3 12
1 15 12 29 19 8 1 56 35 3 1 87 6 47 18 30 9 3 61 41 32 24 40 11 7 20 17
29 0 12 5 15 24 19 14 16 36 7 18 70 15 23 16 29 21 7 2 8 57 1 23 4 2 29
24 35 5 16 48 18 2 10 40 11 54 29 1 21 49 4 0 55 4 23 66 24 2 14 43 33 27
8 13 62 1 22 7 9 58 19 38 16 42 39 41 18 1 28 87 22 25 32 10 8 1 12 7 29
22 65 13 30 5 7 154 10 51 0 25 40 1 8 3 30 1 5 6 0 12 0 82 6 17 3 3
0 12 0 5 12 11 40 8 7 9 32 2 33 7 18 9 6 10 14 1 38 42 4 1 7 57 3
32 4 22 1 1 10 1 62 13 10 7 43 2 5 13 1 3 18 10 19 50 5 1 93 5 5 1
10 0 12 9 45 28 27 27 24 3 33 24 5 2 15 1 0 8 23 3 4 30 26 5 47 112 22
20 68 13 29 0 7 23 24 0 53 37 17 21 43 64 5 28 56 10 1 6 14 50 50 67 44 132
4 12 63 1 22 34 1 16 69 8 7 1 43 30 10 21 12 16 16 21 3 19 4 7 21 28 1
22 41 29 30 42 45 13 4 37 15 9 11 21 38 18 19 17 3 26 29 10 10 23 31 30 3 8
9 0 31 36 34 23 40 22 31 1 40 12 33 25 56 3 0 14 30 1 43 51 48 20 10 39 3
20 10 15 57 13 3 92 100 35 1 17 34 41 18 83 14 29 5 4 33 2 0 2 61 10 35 10
40 61 35 44 15 34 21 47 11 10 56 10 27 32 19 71 18 16 12 82 17 35 8 2 49 14 0
66 19 2 70 39 14 5 18 43 28 66 2 24 56 2 9 31 5 23 45 53 1 20 1 4 8 6
20 12 20 32 62 16 76 16 6 8 17 55 8 43 18 70 10 16 1 31 31 57 23 1 24 18 12
1 20 19 1 30 20 24 23 44 19 39 7 29 15 95 1 44 73 2 31 11 10 49 18 8 26 6
7 11 19 82 17 30 73 109 19 4 2 24 3 54 55 10 12 14 2 21 33 1 29 2 25 27 28
98 1 13 39 69 14 23 19 77 46 10 14 84 4 11 97 46 15 17 6 2 30 21 10 102 24 91
4 70 42 15 53 3 13 10 29 39 45 25 31 34 33 38 8 44 50 14 18 9 25 8 20 51 41
23 57 16 15 1 23 20 2 64 19 98 14 26 13 29 185 39 31 0 50 2 1 3 21 3 10 5
51 37 39 5 21 1 11 8 2 22 11 16 41 16 16 2 4 34 4 39 2 99 13 0 13 19 3
7 33 26 7 9 21 59 12 13 32 1 97 51 34 103 19 18 27 35 11 14 7 26 23 15 21 7
39 42 60 20 38 44 10 78 9 34 45 61 15 7 41 43 21 1 7 22 6 27 14 11 16 1 31
