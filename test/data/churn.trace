a 1 48
a 2 24
a 3 100
a 4 24
a 5 24
a 6 24
a 7 48
a 8 24
a 9 24
a 10 24
a 11 24
a 12 100
a 13 100
f 2
a 14 24
f 3
a 15 100
f 1
a 16 24
f 7
a 17 24
f 14
a 18 100
f 4
a 19 24
f 5
a 20 24
f 11
a 21 100
f 9
a 22 24
f 19
a 23 48
f 18
a 24 24
f 8
a 25 24
f 16
a 26 24
f 22
a 27 24
f 24
a 28 24
f 25
a 29 24
f 21
a 30 100
f 30
a 31 48
f 23
a 32 100
f 17
a 33 48
f 13
a 34 24
f 33
a 35 24
f 10
a 36 48
f 31
a 37 100
f 27
a 38 100
f 26
a 39 24
f 12
a 40 100
f 20
a 41 48
f 28
a 42 100
f 36
a 43 24
f 41
a 44 24
f 44
a 45 48
f 35
a 46 48
f 42
a 47 100
f 43
a 48 100
f 15
a 49 24
f 37
a 50 100
f 49
a 51 24
f 6
a 52 48
f 50
a 53 100
f 39
a 54 100
f 52
a 55 48
f 29
a 56 100
f 46
a 57 24
f 54
a 58 24
f 51
a 59 24
f 40
a 60 48
f 38
