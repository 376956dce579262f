Ran 2 tasks on 1 core, with 4 switches and 0 moves.
Checked 2 reads under each policy, and found no wrong value.
Sizes are in bytes. Without packing, each task's memory would be 2,048.

policy    moved/switch  moved  saved  restored  zeroed  traps  fetches  memory
eager           2048.0  8,192  4,096     4,096   4,096      0        0   4,096
lazy            2048.0  8,192  4,096     4,096   4,096      4        0   4,096
adaptive        2048.0  8,192  4,096     4,096   4,096      4        0   4,096

bank  policy    moved  saved  restored  zeroed  traps  fetches  memory
vec   eager     8,192  4,096     4,096   4,096      0        0   4,096
vec   lazy      8,192  4,096     4,096   4,096      4        0   4,096
vec   adaptive  8,192  4,096     4,096   4,096      4        0   4,096

task  policy    moved  saved  restored  zeroed  traps  fetches  memory
a     eager     4,096  2,048     2,048   2,048      0        0   2,048
a     lazy      4,096  2,048     2,048   2,048      2        0   2,048
a     adaptive  4,096  2,048     2,048   2,048      2        0   2,048
b     eager     4,096  2,048     2,048   2,048      0        0   2,048
b     lazy      4,096  2,048     2,048   2,048      2        0   2,048
b     adaptive  4,096  2,048     2,048   2,048      2        0   2,048
