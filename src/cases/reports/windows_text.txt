Ran 2 tasks on 1 core, with 20 switches and 0 moves.
Checked 1 read under each policy, and found no wrong value.
Sizes are in bytes. Without packing, each task's memory would be 1.

policy  moved/switch  moved  saved  restored  zeroed  traps  fetches  memory
lazy             0.2      3      2         1       2      3        0       2

bank  policy  moved  saved  restored  zeroed  traps  fetches  memory
v     lazy        3      2         1       2      3        0       2

task  policy  moved  saved  restored  zeroed  traps  fetches  memory
a     lazy        2      1         1       1      2        0       1
b     lazy        1      1         0       1      1        0       1
