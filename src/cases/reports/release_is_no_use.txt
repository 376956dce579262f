Ran 2 tasks on 1 core, with 10 switches and 0 moves.
Checked 6 reads under each policy, and found no wrong value.
Sizes are in bytes. Without packing, each task's memory would be 32.

policy    moved/switch  moved  saved  restored  zeroed  traps  fetches  memory
adaptive           0.0      0      0         0     256      3        0       0

bank  policy    moved  saved  restored  zeroed  traps  fetches  memory
vec   adaptive      0      0         0     256      3        0       0

task  policy    moved  saved  restored  zeroed  traps  fetches  memory
a     adaptive      0      0         0     128      2        0       0
b     adaptive      0      0         0     128      1        0       0
