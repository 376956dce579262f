Ran 2 tasks on 1 core, with 3 switches and 0 moves.
Checked 1 read under each policy, and found no wrong value.
Sizes are in bytes. Without packing, each task's memory would be 2,048.

policy  moved/switch  moved  saved  restored  zeroed  traps  fetches  memory
eager            0.0      0      0         0   6,144      0        0       0

bank  policy  moved  saved  restored  zeroed  traps  fetches  memory
vec   eager       0      0         0   6,144      0        0       0

task  policy  moved  saved  restored  zeroed  traps  fetches  memory
a     eager       0      0         0   4,096      0        0       0
b     eager       0      0         0   2,048      0        0       0
