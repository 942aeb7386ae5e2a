# A hexagonal head on a round shaft with a beveled tip. It has positions only.
v 0 -1 1
v 0.86603 -1 0.5
v 0.86603 -1 -0.5
v 0 -1 -1
v -0.86603 -1 -0.5
v -0.86603 -1 0.5
v 0 -0.4 1
v 0.86603 -0.4 0.5
v 0.86603 -0.4 -0.5
v 0 -0.4 -1
v -0.86603 -0.4 -0.5
v -0.86603 -0.4 0.5
v 0 -0.4 0.5
v 0.17101 -0.4 0.46985
v 0.32139 -0.4 0.38302
v 0.43301 -0.4 0.25
v 0.4924 -0.4 0.08682
v 0.4924 -0.4 -0.08682
v 0.43301 -0.4 -0.25
v 0.32139 -0.4 -0.38302
v 0.17101 -0.4 -0.46985
v 0 -0.4 -0.5
v -0.17101 -0.4 -0.46985
v -0.32139 -0.4 -0.38302
v -0.43301 -0.4 -0.25
v -0.4924 -0.4 -0.08682
v -0.4924 -0.4 0.08682
v -0.43301 -0.4 0.25
v -0.32139 -0.4 0.38302
v -0.17101 -0.4 0.46985
v 0 0.85 0.5
v 0.17101 0.85 0.46985
v 0.32139 0.85 0.38302
v 0.43301 0.85 0.25
v 0.4924 0.85 0.08682
v 0.4924 0.85 -0.08682
v 0.43301 0.85 -0.25
v 0.32139 0.85 -0.38302
v 0.17101 0.85 -0.46985
v 0 0.85 -0.5
v -0.17101 0.85 -0.46985
v -0.32139 0.85 -0.38302
v -0.43301 0.85 -0.25
v -0.4924 0.85 -0.08682
v -0.4924 0.85 0.08682
v -0.43301 0.85 0.25
v -0.32139 0.85 0.38302
v -0.17101 0.85 0.46985
v 0 1 0.35
v 0.11971 1 0.32889
v 0.22498 1 0.26812
v 0.30311 1 0.175
v 0.34468 1 0.06078
v 0.34468 1 -0.06078
v 0.30311 1 -0.175
v 0.22498 1 -0.26812
v 0.11971 1 -0.32889
v 0 1 -0.35
v -0.11971 1 -0.32889
v -0.22498 1 -0.26812
v -0.30311 1 -0.175
v -0.34468 1 -0.06078
v -0.34468 1 0.06078
v -0.30311 1 0.175
v -0.22498 1 0.26812
v -0.11971 1 0.32889
f 6 5 4 3 2 1
f 1 2 8 7
f 2 3 9 8
f 3 4 10 9
f 4 5 11 10
f 5 6 12 11
f 6 1 7 12
f 7 8 9 10 11 12
f 13 14 32 31
f 14 15 33 32
f 15 16 34 33
f 16 17 35 34
f 17 18 36 35
f 18 19 37 36
f 19 20 38 37
f 20 21 39 38
f 21 22 40 39
f 22 23 41 40
f 23 24 42 41
f 24 25 43 42
f 25 26 44 43
f 26 27 45 44
f 27 28 46 45
f 28 29 47 46
f 29 30 48 47
f 30 13 31 48
f 31 32 50 49
f 32 33 51 50
f 33 34 52 51
f 34 35 53 52
f 35 36 54 53
f 36 37 55 54
f 37 38 56 55
f 38 39 57 56
f 39 40 58 57
f 40 41 59 58
f 41 42 60 59
f 42 43 61 60
f 43 44 62 61
f 44 45 63 62
f 45 46 64 63
f 46 47 65 64
f 47 48 66 65
f 48 31 49 66
f 49 50 51 52 53 54 55 56 57 58 59 60 61 62 63 64 65 66
