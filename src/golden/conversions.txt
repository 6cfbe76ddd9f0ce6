french band  yds    uiaa   ewbank
1      0     5.0    I      2
2      1     5.1    II     6
3      2     5.3    III    8
4a     3     5.4    IV-    10
4b     4     5.5    IV+    12
4c     5     5.6    V-     13
5a     6     5.7    V+     14
5a+    6     5.7    V+     15
5b     7     5.8    VI-    16
5b+    7     5.8    VI-    16
5c     8     5.9    VI     17
5c+    8     5.9    VI     17
6a     9     5.10a  VI+    18
6a+    10    5.10b  VII-   19
6b     11    5.10c  VII    20
6b+    11    5.10d  VII    20
6c     12    5.11a  VII+   21
6c+    13    5.11c  VIII-  23
7a     14    5.11d  VIII   24
7a+    15    5.12a  VIII+  25
7b     15    5.12b  VIII+  26
7b+    16    5.12c  IX-    27
7c     17    5.12d  IX     28
7c+    18    5.13a  IX+    29
8a     18    5.13b  IX+    29
8a+    19    5.13c  X-     30
8b     20    5.13d  X      31
8b+    21    5.14a  X+     32
8c     21    5.14b  X+     33
8c+    22    5.14c  XI-    34
9a     23    5.14d  XI     35
9a+    24    5.15a  XI+    36
9b     24    5.15b  XI+    37
9b+    25    5.15c  XII-   38
9c     26    5.15d  XII    39

yds    band  french uiaa   ewbank
5.0    0     1      I      2
5.1    1     2      II     5
5.2    1     2      II     7
5.3    2     3      III    8
5.4    3     4a     IV-    10
5.5    4     4b     IV+    12
5.6    5     4c     V-     13
5.7    6     5a     V+     14
5.8    7     5b     VI-    16
5.9    8     5c     VI     17
5.10a  9     6a     VI+    18
5.10b  10    6a+    VII-   19
5.10c  11    6b     VII    20
5.10d  11    6b+    VII    20
5.11a  12    6c     VII+   21
5.11b  12    6c     VII+   22
5.11c  13    6c+    VIII-  23
5.11d  14    7a     VIII   24
5.12a  15    7a+    VIII+  25
5.12b  15    7b     VIII+  26
5.12c  16    7b+    IX-    27
5.12d  17    7c     IX     28
5.13a  18    7c+    IX+    29
5.13b  18    8a     IX+    29
5.13c  19    8a+    X-     30
5.13d  20    8b     X      31
5.14a  21    8b+    X+     32
5.14b  21    8c     X+     33
5.14c  22    8c+    XI-    34
5.14d  23    9a     XI     35
5.15a  24    9a+    XI+    36
5.15b  24    9b     XI+    37
5.15c  25    9b+    XII-   38
5.15d  26    9c     XII    39

uiaa   band  french yds    ewbank
I      0     1      5.0    2
II     1     2      5.1    6
III-   2     3      5.3    8
III    2     3      5.3    8
III+   2     3      5.3    9
IV-    3     4a     5.4    10
IV     3     4a     5.4    11
IV+    4     4b     5.5    12
V-     5     4c     5.6    13
V      5     4c     5.6    13
V+     6     5a     5.7    14
VI-    7     5b     5.8    16
VI     8     5c     5.9    17
VI+    9     6a     5.10a  18
VII-   10    6a+    5.10b  19
VII    11    6b     5.10c  20
VII+   12    6c     5.11a  21
VIII-  13    6c+    5.11c  23
VIII   14    7a     5.11d  24
VIII+  15    7a+    5.12a  25
IX-    16    7b+    5.12c  27
IX     17    7c     5.12d  28
IX+    18    7c+    5.13a  29
X-     19    8a+    5.13c  30
X      20    8b     5.13d  31
X+     21    8b+    5.14a  32
XI-    22    8c+    5.14c  34
XI     23    9a     5.14d  35
XI+    24    9a+    5.15a  36
XII-   25    9b+    5.15c  38
XII    26    9c     5.15d  39

ewbank band  french yds    uiaa
1      0     1      5.0    I
2      0     1      5.0    I
3      0     1      5.0    I
4      0     1      5.0    I
5      1     2      5.1    II
6      1     2      5.1    II
7      1     2      5.2    II
8      2     3      5.3    III-
9      2     3      5.3    III+
10     3     4a     5.4    IV-
11     3     4a     5.4    IV
12     4     4b     5.5    IV+
13     5     4c     5.6    V-
14     6     5a     5.7    V+
15     6     5a+    5.7    V+
16     7     5b     5.8    VI-
17     8     5c     5.9    VI
18     9     6a     5.10a  VI+
19     10    6a+    5.10b  VII-
20     11    6b     5.10c  VII
21     12    6c     5.11a  VII+
22     12    6c     5.11b  VII+
23     13    6c+    5.11c  VIII-
24     14    7a     5.11d  VIII
25     15    7a+    5.12a  VIII+
26     15    7b     5.12b  VIII+
27     16    7b+    5.12c  IX-
28     17    7c     5.12d  IX
29     18    7c+    5.13a  IX+
30     19    8a+    5.13c  X-
31     20    8b     5.13d  X
32     21    8b+    5.14a  X+
33     21    8c     5.14b  X+
34     22    8c+    5.14c  XI-
35     23    9a     5.14d  XI
36     24    9a+    5.15a  XI+
37     24    9b     5.15b  XI+
38     25    9b+    5.15c  XII-
39     26    9c     5.15d  XII

font   band  hueco
3      0     VB
4      1     V0
4+     1     V0
5      2     V1
5+     3     V2
6A     4     V3
6A+    4     V3
6B     5     V4
6B+    5     V4
6C     6     V5
6C+    6     V5
7A     7     V6
7A+    8     V7
7B     9     V8
7B+    9     V8
7C     10    V9
7C+    11    V10
8A     12    V11
8A+    13    V12
8B     14    V13
8B+    15    V14
8C     16    V15
8C+    17    V16
9A     18    V17

hueco  band  font
VB     0     3
V0     1     4
V1     2     5
V2     3     5+
V3     4     6A
V4     5     6B
V5     6     6C
V6     7     7A
V7     8     7A+
V8     9     7B
V9     10    7C
V10    11    7C+
V11    12    8A
V12    13    8A+
V13    14    8B
V14    15    8B+
V15    16    8C
V16    17    8C+
V17    18    9A
