Ran 2 tasks on 1 core, with 8 switches and 0 moves.
Checked 2 reads under each policy, and found no wrong value.
Sizes are in bytes. Without packing, each task's memory would be 8.

policy  moved/switch  moved  saved  restored  zeroed  traps  fetches  memory
eager            7.0     56     16        40      24      0        0      16
lazy             5.0     40     16        24      24      6        0      16

bank  policy  moved  saved  restored  zeroed  traps  fetches  memory
vec   eager      56     16        40      24      0        0      16
vec   lazy       40     16        24      24      6        0      16

task  policy  moved  saved  restored  zeroed  traps  fetches  memory
same  eager      24      8        16      16      0        0       8
same  lazy       16      8         8      16      3        0       8
back  eager      32      8        24       8      0        0       8
back  lazy       24      8        16       8      3        0       8
