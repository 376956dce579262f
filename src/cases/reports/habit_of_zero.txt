Ran 2 tasks on 1 core, with 3 switches and 0 moves.
Checked 1 read under each policy, and found no wrong value.
Sizes are in bytes. Without packing, each task's memory would be 80.

policy    moved/switch  moved  saved  restored  zeroed  traps  fetches  memory
eager             10.7     32     16        16     224      0        0      16
adaptive          10.7     32     16        16     224      0        0      16

bank  policy    moved  saved  restored  zeroed  traps  fetches  memory
vec   eager        32     16        16      32      0        0      16
vec   adaptive     32     16        16      32      0        0      16
tile  eager         0      0         0     192      0        0       0
tile  adaptive      0      0         0     192      0        0       0

task  policy    moved  saved  restored  zeroed  traps  fetches  memory
a     eager        32     16        16     144      0        0      16
a     adaptive     32     16        16     144      0        0      16
b     eager         0      0         0      80      0        0       0
b     adaptive      0      0         0      80      0        0       0
