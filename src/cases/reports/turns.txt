Ran 3 tasks on 2 cores, with 6 switches and 0 moves.
Checked 2 reads under each policy, and found no wrong value.
Sizes are in bytes. Without packing, each task's memory would be 16.

policy    moved/switch  moved  saved  restored  zeroed  traps  fetches  memory
eager              8.0     48     16        32      64      0        0      16
lazy               5.3     32     16        16      48      4        0      16
adaptive           5.3     32     16        16      48      4        0      16

bank  policy    moved  saved  restored  zeroed  traps  fetches  memory
vec   eager        48     16        32      64      0        0      16
vec   lazy         32     16        16      48      4        0      16
vec   adaptive     32     16        16      48      4        0      16

task  policy    moved  saved  restored  zeroed  traps  fetches  memory
a     eager        48     16        32      16      0        0      16
a     lazy         32     16        16      16      2        0      16
a     adaptive     32     16        16      16      2        0      16
b     eager         0      0         0      16      0        0       0
b     lazy          0      0         0      16      1        0       0
b     adaptive      0      0         0      16      1        0       0
c     eager         0      0         0      32      0        0       0
c     lazy          0      0         0      16      1        0       0
c     adaptive      0      0         0      16      1        0       0
