Ran 3 tasks on 2 cores, with 5 switches and 1 move.
Checked 2 reads under each policy, and found no wrong value.
Sizes are in bytes. Without packing, each task's memory would be 8.

policy  moved/switch  moved  saved  restored  zeroed  traps  fetches  memory
lazy             0.0      0      0         0      16      2        0       0

bank  policy  moved  saved  restored  zeroed  traps  fetches  memory
vec   lazy        0      0         0      16      2        0       0

task    policy  moved  saved  restored  zeroed  traps  fetches  memory
mover   lazy        0      0         0       8      1        0       0
stayer  lazy        0      0         0       8      1        0       0
third   lazy        0      0         0       0      0        0       0
