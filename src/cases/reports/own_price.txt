Ran 3 tasks on 1 core, with 3 switches and 0 moves.
Checked 1 read under each policy, and found no wrong value.
Sizes are in bytes. Without packing, each task's memory would be 144.

policy    moved/switch  moved  saved  restored  zeroed  traps  fetches  memory
eager              0.0      0      0         0     432      0        0       0
lazy               0.0      0      0         0     144      2        0       0
adaptive           0.0      0      0         0     144      2        0       0

bank  policy    moved  saved  restored  zeroed  traps  fetches  memory
vec   eager         0      0         0      48      0        0       0
vec   lazy          0      0         0      16      1        0       0
vec   adaptive      0      0         0      16      1        0       0
tile  eager         0      0         0     384      0        0       0
tile  lazy          0      0         0     128      1        0       0
tile  adaptive      0      0         0     128      1        0       0

task  policy    moved  saved  restored  zeroed  traps  fetches  memory
a     eager         0      0         0     144      0        0       0
a     lazy          0      0         0     144      2        0       0
a     adaptive      0      0         0     144      2        0       0
b     eager         0      0         0     144      0        0       0
b     lazy          0      0         0       0      0        0       0
b     adaptive      0      0         0       0      0        0       0
c     eager         0      0         0     144      0        0       0
c     lazy          0      0         0       0      0        0       0
c     adaptive      0      0         0       0      0        0       0

policy    cycles/switch  cycles  switching  trapping  worst  late
eager              40.0     120        120         0     40     0
lazy               22.3      67          0        67     67     0
adaptive           22.3      67          0        67     67     0

bank  policy    cycles  switching  trapping
vec   eager          0          0         0
vec   lazy          20          0        20
vec   adaptive      20          0        20
tile  eager        120        120         0
tile  lazy          47          0        47
tile  adaptive      47          0        47

task  policy    cycles  switching  trapping  worst  late
a     eager         40         40         0     40     0
a     lazy          67          0        67     67     0
a     adaptive      67          0        67     67     0
b     eager         40         40         0     40     0
b     lazy           0          0         0      0     0
b     adaptive       0          0         0      0     0
c     eager         40         40         0     40     0
c     lazy           0          0         0      0     0
c     adaptive       0          0         0      0     0

Best policy: lazy, adaptive.
