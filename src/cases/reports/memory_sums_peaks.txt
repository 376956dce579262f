Ran 2 tasks on 2 cores, with 5 switches and 2 moves.
Checked 2 reads under each policy, and found no wrong value.
Sizes are in bytes. Without packing, each task's memory would be 2,048.

policy  moved/switch  moved  saved  restored  zeroed  traps  fetches  memory
lazy          1638.4  8,192  4,096     4,096   4,096      4        2   4,096

bank  policy  moved  saved  restored  zeroed  traps  fetches  memory
vec   lazy    8,192  4,096     4,096   4,096      4        2   4,096

task   policy  moved  saved  restored  zeroed  traps  fetches  memory
early  lazy    4,096  2,048     2,048   2,048      2        1   2,048
late   lazy    4,096  2,048     2,048   2,048      2        1   2,048
