1 4 185 10 1
2 30 0 29 2
0 13 0 25 6
0 17 2 5 4
0 1 70 60 0
0 4 40 89 7
0 5 21 2 4
0 0 58 39 3
0 52 4 1 1
1 191 10 5 8
0 19 92 6 0
2 3 27 119 3
1 0 100 147 2
0 3 5 22 1
0 32 3 4 8
0 400 6 1 5
0 0 24 13 2
1 39 4 40 7
0 29 2 23 20
0 265 38 4 4
1 5 247 47 9
0 29 19 2 0
0 77 6 24 2
0 2 10 67 6
0 7 100 0 0
0 319 1 12 2
0 2 1 2 3
1 10 3 10 2
0 45 13 0 2
1 5 37 0 3
0 46 0 14 0
0 8 2 19 1
0 292 1 3 0
0 14 0 1 4
2 5 18 32 4
1 1 32 1 1
1 3 81 17 1
0 66 64 7 0
0 35 9 0 2
1 18 120 0 9
1 397 18 4 1
0 5 27 106 0
0 9 42 38 1
1 7 23 37 0
0 86 1 0 4
0 46 4 13 6
0 4 0 63 8
0 4 12 2 16
1 4 70 3 2
0 7 6 4 0
0 0 30 67 6
1 6 0 50 6
0 34 0 8 2
0 0 7 4 0
1 1 168 17 2
0 66 4 21 5
1 0 119 2 1
2 90 3 0 0
1 15 0 21 6
0 42 12 6 5
0 1 23 1 10
0 106 0 232 8
0 0 5 54 6
0 16 10 126 1
0 0 17 14 0
0 2 74 18 4
0 3 0 12 2
0 6 1 26 3
0 2 18 0 4
0 1 16 35 0
0 58 11 7 1
0 41 2 51 4
0 67 1 3 8
0 144 11 16 1
0 159 7 1 1
1 25 2 4 3
2 47 60 1 3
1 5 28 2 0
0 48 165 2 2
0 2 3 55 12
1 35 5 15 0
0 90 3 127 0
0 163 22 17 3
0 9 1 37 12
0 19 0 6 2
0 5 1 4 2
1 6 2 36 1
0 8 21 148 17
0 34 36 0 6
0 15 28 4 0
0 4 0 3 9
0 16 12 7 0
1 12 2 6 15
0 0 27 0 3
0 151 3 18 2
0 41 62 2 0
0 80 91 2 1
0 7 0 62 0
0 43 0 37 3
0 9 34 6 5
0 7 53 46 2
0 10 10 68 0
0 7 1 82 0
0 13 128 4 4
2 9 166 12 2
0 0 71 21 2
0 0 100 0 5
0 60 6 27 4
0 0 16 5 1
0 30 63 7 1
0 27 10 10 4
0 3 2 174 2
1 120 3 163 1
0 11 16 4 0
0 176 2 10 0
0 7 34 5 1
0 21 51 3 0
0 25 2 0 6
0 10 3 7 1
1 135 0 4 4
0 1 108 19 0
0 106 26 4 9
0 2 0 0 1
0 3 3 34 4
0 164 11 8 0
0 35 33 0 5
0 9 2 37 3
1 26 5 6 2
0 0 7 1 1
1 3 26 65 5
0 49 0 5 2
2 124 5 0 15
0 0 7 34 3
0 0 32 48 0
0 2 53 2 6
0 137 30 6 4
0 0 22 25 6
0 18 3 0 7
0 23 13 46 1
1 14 25 12 5
1 2 39 124 1
0 36 2 32 0
0 0 18 68 0
0 7 15 0 0
0 17 2 6 0
0 0 43 22 3
0 134 0 19 1
0 4 18 175 1
3 0 62 58 0
0 15 3 5 1
0 73 0 86 6
0 2 138 19 8
0 0 32 7 11
0 23 43 0 1
0 0 17 34 15
0 3 42 15 2
0 2 21 3 1
0 7 12 52 0
1 233 1 0 2
2 48 5 2 0
0 8 62 5 0
1 43 5 1 10
0 2 72 10 0
0 1 137 8 0
1 10 15 0 0
0 1 16 17 1
0 8 44 8 1
0 2 80 39 1
0 4 65 0 4
0 0 0 9 5
0 8 37 12 1
0 118 3 4 9
0 0 33 4 8
1 8 16 24 5
0 46 229 1 12
0 8 14 6 1
0 129 22 9 2
0 2 6 35 1
0 0 44 46 1
0 6 69 14 5
0 1 13 10 8
0 0 212 23 2
0 204 36 1 2
3 40 104 13 6
0 16 0 31 0
0 17 6 10 2
1 4 1 160 1
0 0 2 9 6
0 2 29 8 0
1 52 32 3 1
0 0 3 18 8
0 6 12 27 2
0 116 0 1 8
0 3 11 22 8
1 1 6 82 9
0 12 10 29 0
0 1 32 54 6
0 9 1 14 6
0 237 30 5 0
0 13 68 11 9
0 1 56 74 1
0 0 35 44 6
2 125 111 0 9
0 39 0 192 2
0 9 6 1 3
0 1 24 2 4
0 1 37 1 2
0 8 8 7 0
1 19 5 5 1
0 8 2 13 7
0 18 16 127 2
0 3 6 18 0
0 22 0 11 3
0 1 42 6 1
0 6 24 1 2
0 0 2 78 3
0 1 3 98 9
0 5 222 12 7
0 4 3 134 0
0 155 7 8 0
0 3 2 105 0
1 12 12 0 2
0 86 5 4 4
0 0 35 3 0
0 1 44 19 2
0 154 1 5 0
0 18 0 99 5
1 2 0 4 5
0 10 29 6 0
2 0 54 0 4
0 0 25 2 1
2 105 44 12 0
0 2 0 2 1
0 109 10 0 10
1 210 15 15 3
0 59 37 0 1
0 35 12 3 3
0 71 79 1 4
1 37 16 1 0
0 37 2 14 5
0 124 106 1 4
1 3 27 6 4
4 4 10 101 1
0 7 59 21 2
0 29 86 9 0
0 12 64 1 1
1 113 26 10 3
0 0 56 3 4
2 2 20 1 1
0 57 13 1 4
0 29 1 51 3
0 11 0 19 0
0 7 12 9 0
2 16 144 12 2
0 6 49 5 2
0 35 9 31 0
0 11 2 29 10
0 0 16 43 1
1 2 64 18 9
4 253 28 5 0
0 6 16 2 0
1 0 41 5 1
0 87 5 47 6
0 8 15 2 2
0 30 204 5 0
2 12 35 3 3
0 14 3 0 1
0 14 18 7 7
1 0 2 48 1
0 0 4 12 1
0 12 76 1 8
0 268 7 5 3
0 64 1 15 14
1 2 1 39 5
0 0 5 6 4
0 10 12 0 1
0 64 100 4 2
0 58 2 1 1
0 0 46 49 11
2 19 7 30 8
0 4 1 18 0
0 4 143 2 0
1 4 27 24 0
0 6 3 2 2
1 35 0 15 1
0 26 3 102 17
0 3 0 31 0
2 1 37 75 2
0 137 0 68 6
0 0 44 67 0
0 31 0 14 1
0 8 7 44 9
0 4 3 45 11
0 66 5 2 11
0 1 24 85 8
0 5 5 29 3
0 103 2 17 0
0 148 20 8 1
0 11 3 3 3
0 27 15 3 2
1 24 1 47 0
0 5 14 36 1
0 168 73 1 4
1 26 32 0 2
0 0 1 7 3
0 32 1 25 7
0 5 51 0 11
0 31 49 0 5
0 44 10 2 6
0 157 1 104 4
0 3 162 6 0
0 24 1 5 0
2 4 9 1 1
0 2 46 108 4
0 33 22 1 4
1 1 27 73 6
0 29 26 36 0
0 9 6 8 12
1 0 1 2 0
2 1 0 50 0
0 0 218 18 3
1 4 0 42 5
1 42 1 9 2
0 30 52 0 1
0 5 2 3 7
0 14 5 1 3
0 29 46 5 3
0 37 2 1 7
0 28 1 56 1
0 14 37 3 16
0 6 371 10 3
0 17 19 6 3
2 17 76 12 4
0 10 5 31 7
0 9 15 13 3
0 4 6 31 1
0 11 77 8 11
0 4 0 2 3
0 130 1 25 4
0 22 1 4 3
0 42 55 0 1
0 26 35 5 2
2 15 29 1 8
0 2 10 10 5
0 8 69 8 1
0 271 2 13 0
0 11 37 1 2
0 3 95 48 1
0 0 330 9 1
0 1 74 2 1
0 3 16 102 3
0 9 112 2 3
0 38 0 23 0
0 2 11 3 0
0 0 1 23 0
0 12 4 15 0
0 72 0 3 8
0 0 33 127 0
0 40 2 22 1
4 27 208 4 3
1 0 10 23 0
0 22 60 1 6
1 46 109 0 0
0 55 3 8 3
0 21 3 2 3
0 42 6 20 0
0 12 11 3 2
0 1 12 25 5
0 145 1 12 4
0 60 5 9 6
0 10 44 22 8
0 3 81 22 1
0 94 339 4 1
0 23 42 4 11
0 41 40 0 0
0 40 65 1 1
0 59 40 4 8
0 4 75 0 0
1 1 80 4 1
0 22 13 5 2
0 0 83 55 5
0 1 105 5 2
1 4 18 6 5
0 0 67 16 7
0 4 86 0 1
0 1 5 31 7
0 25 27 3 1
0 39 8 73 1
1 4 53 5 6
0 41 7 27 0
0 25 1 114 2
0 2 30 159 6
0 26 5 4 2
0 42 94 0 3
3 15 53 1 2
0 3 33 16 1
0 0 84 0 2
0 8 20 0 1
0 5 9 40 3
0 79 3 5 1
0 692 98 0 0
2 0 87 1 7
1 48 0 19 4
1 1 4 68 1
0 50 6 0 6
0 20 13 2 3
0 22 25 2 2
0 1 32 5 1
0 5 1 48 8
0 29 4 32 4
0 60 1 17 1
0 10 2 0 4
0 41 10 0 4
0 4 74 21 2
0 106 1 51 7
0 7 64 2 1
0 35 53 7 1
0 2 57 8 1
0 45 5 7 6
0 69 3 0 2
1 36 5 6 1
0 220 4 2 8
0 0 0 34 0
0 2 15 21 2
0 0 21 2 3
0 12 67 209 0
0 3 5 1 3
0 14 2 5 0
0 0 15 28 5
0 7 4 28 5
0 15 2 25 6
0 16 2 22 1
0 58 108 2 6
0 129 17 3 0
0 86 18 6 0
0 3 1 13 1
1 17 4 20 2
0 3 29 0 2
2 1 11 2 3
1 1 32 16 2
0 1 40 11 0
0 6 98 15 0
0 131 36 0 3
0 7 56 0 3
3 19 18 3 4
0 4 182 55 3
1 7 82 6 0
0 101 58 1 1
0 64 45 4 3
0 33 1 0 8
0 0 174 14 9
1 53 14 0 0
0 26 3 58 11
0 11 25 21 0
1 28 1 19 3
0 32 0 2 6
0 14 143 0 1
0 7 48 2 10
1 0 9 18 1
0 0 11 12 1
1 234 4 11 7
0 2 48 58 1
0 53 49 3 6
0 71 1 15 2
0 4 6 2 3
0 3 18 14 2
0 85 8 0 0
0 35 218 7 4
2 0 33 42 1
2 0 7 9 0
0 6 10 19 2
0 167 30 3 0
0 8 1 10 7
1 3 29 10 1
0 39 8 12 3
0 2 1 27 4
0 76 0 0 3
0 0 35 19 26
0 7 0 36 0
0 6 1 5 10
0 174 1 9 2
0 5 4 1 0
0 26 19 1 4
0 3 37 22 1
0 2 15 11 10
0 3 12 2 6
1 80 0 0 3
0 4 5 14 4
0 35 1 6 4
0 3 223 3 3
0 25 1 170 6
0 30 23 6 2
0 90 3 1 0
3 1 3 7 1
0 7 53 21 3
0 65 2 6 0
1 31 0 28 4
0 9 34 2 1
3 3 39 39 2
0 0 209 21 0
0 5 38 35 5
0 63 6 62 12
2 11 4 54 6
0 2 3 102 8
0 27 2 15 0
0 45 1 51 3
0 30 40 3 0
0 3 38 1 3
0 115 67 0 14
0 42 0 7 0
0 20 65 4 9
0 13 63 6 1
0 31 4 0 1
0 110 34 2 2
0 17 2 133 3
0 6 24 40 3
0 3 43 2 3
0 7 63 78 3
0 11 10 0 1
0 31 2 221 11
0 3 20 24 0
0 6 61 34 0
1 6 31 4 2
0 4 93 25 3
0 13 3 1 1
0 213 4 0 0
0 5 5 23 3
0 7 8 14 5
0 43 10 3 0
0 6 270 5 4
0 45 4 101 1
0 26 5 11 2
0 7 16 35 8
0 33 2 0 7
0 19 8 136 0
0 0 80 1 2
0 3 28 10 4
0 94 1 11 1
0 9 4 21 8
0 20 0 0 5
1 2 23 3 0
0 96 0 95 1
1 7 3 113 0
0 0 2 30 2
0 30 75 7 3
0 258 29 9 5
0 0 196 0 4
0 11 3 8 1
0 1 3 23 2
0 8 69 2 3
0 242 16 0 3
0 12 1 79 1
0 0 9 10 7
0 227 0 0 1
0 1 10 64 3
0 5 26 7 3
0 10 8 2 6
1 3 2 10 8
0 3 10 12 0
0 9 1 7 3
0 188 2 0 0
0 87 49 2 13
0 9 2 15 4
0 1 37 37 1
0 23 1 281 5
0 7 34 24 3
0 1 214 1 2
0 0 4 5 4
0 2 7 231 1
0 8 3 18 1
0 44 4 52 1
0 25 2 173 7
0 38 0 24 0
0 43 10 48 14
0 27 206 3 2
1 4 99 1 0
3 81 3 144 6
0 115 7 36 12
1 4 92 20 3
0 12 6 1 10
0 77 232 0 0
1 7 17 1 2
0 5 12 14 3
1 104 30 6 0
0 83 31 11 8
0 5 4 62 2
0 23 0 41 1
1 0 13 107 0
0 2 1 175 1
0 102 4 3 2
0 24 215 3 3
0 29 124 2 1
0 0 1 6 6
0 2 0 41 0
0 5 6 8 13
0 64 25 3 0
0 102 0 95 9
0 1 2 4 3
0 30 68 11 0
0 6 4 24 3
0 4 29 4 3
0 47 19 0 3
0 8 3 33 9
0 3 59 16 0
0 75 3 83 0
0 35 35 5 3
0 6 51 25 0
0 1 54 8 2
0 15 4 4 2
1 2 210 7 0
0 33 31 2 0
0 2 110 18 0
4 23 7 1 1
0 54 13 6 9
0 19 0 38 3
0 0 24 10 5
0 101 45 3 3
1 146 2 45 0
1 40 15 11 4
0 7 3 3 5
0 6 7 12 4
1 22 6 0 1
0 28 30 6 2
1 1 59 11 2
0 1 3 12 5
0 0 10 92 1
1 19 2 41 1
0 6 1 5 0
0 9 95 1 4
1 8 121 1 3
0 2 80 3 0
0 26 12 18 5
0 1 10 16 5
0 6 53 75 3
1 1 2 17 8
0 47 4 52 5
0 1 129 1 0
0 35 11 141 8
0 4 4 77 4
0 8 0 96 2
0 45 9 112 2
0 2 3 3 2
0 92 39 5 1
0 6 15 291 1
0 0 84 73 4
0 6 42 24 4
0 15 200 0 1
0 34 27 1 1
0 13 8 4 8
0 110 4 36 2
0 16 2 2 0
0 2 12 7 1
0 1 116 3 10
0 70 7 3 23
1 8 0 70 3
0 1 4 9 0
0 4 10 57 10
0 123 14 59 1
0 6 7 19 1
0 3 36 4 0
0 0 9 7 4
0 2 58 6 2
0 3 13 3 2
0 1 3 32 2
0 31 6 326 10
0 20 54 7 3
2 26 11 1 3
0 16 6 21 2
0 1 39 2 2
0 39 3 0 3
0 1 4 5 2
0 14 5 2 0
0 4 3 15 5
0 14 28 4 0
1 117 3 156 5
0 39 11 4 10
0 3 28 18 11
0 6 191 2 4
2 69 0 1 3
1 3 17 10 2
0 3 72 8 1
0 17 20 1 2
0 294 0 7 2
0 19 0 16 3
0 14 3 28 4
0 11 44 1 0
0 1 7 14 3
0 15 1 168 7
0 353 13 273 3
2 0 0 27 4
0 5 15 44 2
0 18 0 46 4
0 0 8 36 5
0 0 8 15 0
0 36 1 4 0
0 4 22 15 0
0 37 22 0 7
1 3 7 14 0
0 14 28 1 3
0 1 11 262 0
0 8 0 5 0
0 62 18 1 1
2 3 37 8 0
0 1 25 30 1
0 29 1 53 0
0 8 122 0 5
0 5 6 6 13
0 0 63 101 3
0 118 62 1 3
0 59 4 1 2
0 175 5 12 6
0 2 27 123 9
0 4 135 23 7
0 34 10 3 0
0 95 3 0 14
0 65 1 6 2
0 8 28 2 0
0 0 22 35 6
0 0 50 7 0
0 19 19 46 3
0 20 4 13 11
0 9 1 39 2
0 9 102 1 0
0 4 38 3 7
1 7 8 211 0
0 2 2 32 2
0 4 1 5 7
0 13 10 0 0
0 76 6 20 1
0 10 182 3 0
1 1 0 6 0
0 0 27 0 3
0 40 8 109 0
0 36 28 1 12
0 3 20 17 3
1 29 1 5 4
0 4 9 1 0
1 17 122 26 3
0 1 68 4 0
1 113 2 8 6
3 2 43 78 2
0 14 38 0 7
0 30 4 2 6
0 0 67 18 0
0 1 30 3 1
0 0 68 12 1
0 6 38 93 7
3 38 232 2 9
0 10 11 70 2
0 123 0 8 3
0 6 7 10 0
0 8 30 8 12
3 59 2 15 6
0 12 32 1 1
0 31 0 31 6
1 7 20 5 0
0 2 78 51 5
0 0 25 139 3
0 1 7 113 0
0 5 5 108 5
0 7 1 72 1
0 3 236 15 2
0 13 239 5 14
0 4 1 22 0
2 19 12 54 26
0 5 17 159 0
0 4 77 18 0
2 12 5 4 0
0 86 20 2 1
1 235 3 0 0
0 307 136 0 9
0 33 15 8 8
0 9 49 4 1
0 562 0 18 0
0 9 3 12 1
0 2 2 32 3
1 61 9 4 5
0 31 27 5 0
0 0 2 19 0
0 59 124 3 2
0 102 12 1 3
0 270 0 11 0
0 318 1 0 4
2 7 0 54 1
0 0 4 2 6
2 2 4 24 5
1 3 22 4 6
0 4 48 30 8
0 10 4 1 0
0 1 14 4 7
2 0 56 76 15
0 6 5 2 0
0 229 0 15 0
1 4 6 1 1
0 1 6 46 1
0 151 1 5 8
0 43 1 7 6
0 21 7 17 0
0 5 2 11 1
0 0 0 11 1
0 9 1 10 3
0 9 96 22 26
1 34 11 3 2
1 1 4 5 5
1 193 64 0 0
1 65 0 1 9
0 116 12 3 1
0 5 1 23 1
0 47 3 101 5
0 11 31 0 6
2 0 21 71 0
0 2 3 26 4
0 23 2 12 1
0 0 17 94 0
0 170 65 5 0
0 16 1 19 7
1 40 23 6 2
2 34 8 3 1
0 0 95 104 0
1 2 38 164 2
2 15 3 64 2
0 58 2 0 0
1 0 6 35 6
0 97 5 2 0
0 7 8 32 0
0 7 25 15 1
0 0 10 19 3
0 4 3 31 0
0 160 10 42 1
0 206 116 8 2
0 12 72 2 6
2 6 2 65 5
0 5 49 1 2
0 8 5 14 4
0 8 51 1 3
0 1 126 13 4
1 25 128 0 2
0 77 106 6 3
0 4 22 2 1
0 1 71 12 5
0 3 6 11 3
0 1 2 0 0
0 58 34 1 3
0 40 3 141 15
0 25 21 4 0
0 1 400 51 0
0 26 2 37 1
0 3 38 4 0
0 4 76 19 1
0 0 45 25 8
0 4 6 33 2
0 36 5 3 3
1 24 0 2 16
0 2 36 16 2
0 1 13 4 1
1 0 1 31 4
1 53 5 46 0
2 2 37 0 2
0 2 120 0 3
1 39 11 36 1
1 54 2 33 0
0 5 73 4 0
0 3 17 7 10
0 0 10 114 0
0 2 12 35 1
0 43 1 124 2
0 6 4 224 5
0 59 121 3 2
0 30 54 13 4
0 41 10 4 2
3 41 1 62 19
0 8 0 39 0
1 25 6 11 0
0 52 14 9 10
0 17 2 0 1
0 22 16 1 3
2 15 16 2 0
1 2 184 6 2
1 1 70 1 3
0 6 1 225 3
0 4 28 0 7
1 7 12 62 1
0 1 31 40 0
0 5 132 0 0
0 14 4 16 3
1 1 37 23 1
0 15 0 29 0
0 18 238 12 8
0 233 1 27 0
0 54 12 2 9
0 21 0 19 0
0 0 3 3 10
0 11 15 0 0
0 0 5 9 2
0 118 14 1 3
0 4 130 24 1
0 41 0 139 4
0 70 1 0 1
0 8 10 39 1
0 106 0 6 4
0 30 120 1 17
0 0 17 9 1
1 18 13 11 0
1 1 144 36 8
0 42 9 16 2
0 4 80 82 8
0 12 17 143 3
2 6 4 30 18
0 14 54 2 12
0 1 0 6 0
1 23 1 22 15
0 8 56 5 6
0 91 5 1 2
1 82 5 11 3
0 5 72 31 3
0 32 75 4 5
1 8 24 14 0
0 180 35 5 4
0 1 71 93 1
0 6 12 5 3
2 34 9 5 8
1 49 102 0 10
0 1 61 4 13
0 4 10 217 4
1 2 47 145 3
0 1 2 5 6
0 12 58 1 1
0 26 1 214 4
0 4 18 4 2
0 2 4 11 4
0 35 10 7 0
0 35 10 3 2
0 3 18 21 1
0 45 27 0 1
0 4 24 27 12
0 33 10 4 6
0 5 245 23 2
0 4 58 367 3
1 20 1 2 0
1 26 0 109 2
0 175 15 3 5
0 6 75 11 4
0 1 13 2 3
0 1 102 18 0
0 5 9 19 0
0 15 30 10 1
0 6 2 47 16
0 12 1 19 2
0 1 4 18 1
0 50 2 85 1
0 78 2 3 16
0 13 142 2 2
0 18 0 154 4
1 9 0 3 7
0 1 90 39 0
0 6 1 90 8
0 80 100 0 2
0 37 27 2 1
0 14 0 2 1
0 0 0 8 0
1 43 5 25 2
0 15 4 11 5
0 56 197 2 0
0 110 47 5 0
0 66 50 13 4
0 23 7 118 1
0 5 0 4 0
0 195 4 17 2
0 49 10 56 0
1 20 3 11 0
0 24 2 13 2
0 39 19 3 2
0 3 40 21 3
0 0 102 23 5
0 1 2 224 3
0 5 0 15 1
0 49 40 1 0
0 1 16 24 5
0 3 7 90 7
1 36 0 44 1
0 262 58 0 2
0 121 1 49 3
0 76 22 33 1
0 16 0 0 0
0 55 4 18 4
1 3 0 125 6
0 0 18 15 4
0 117 0 10 2
1 18 7 7 2
0 41 3 27 1
0 26 5 0 4
0 16 7 81 12
0 11 38 4 3
0 5 34 26 2
0 22 3 78 2
0 2 9 36 6
0 11 6 26 4
1 2 42 46 1
0 5 20 42 1
