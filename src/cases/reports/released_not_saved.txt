Ran 2 tasks on 1 core, with 8 switches and 0 moves.
Checked 3 reads under each policy, and found no wrong value.
Sizes are in bytes. Without packing, each task's memory would be 64.

policy    moved/switch  moved  saved  restored  zeroed  traps  fetches  memory
eager             48.0    384    192       192     320      0        0      64
lazy              32.0    256    128       128     256      6        0      64
adaptive          48.0    384    192       192     320      4        0      64

bank  policy    moved  saved  restored  zeroed  traps  fetches  memory
vec   eager       384    192       192     320      0        0      64
vec   lazy        256    128       128     256      6        0      64
vec   adaptive    384    192       192     320      4        0      64

task  policy    moved  saved  restored  zeroed  traps  fetches  memory
a     eager         0      0         0     256      0        0       0
a     lazy          0      0         0     192      3        0       0
a     adaptive      0      0         0     256      2        0       0
b     eager       384    192       192      64      0        0      64
b     lazy        256    128       128      64      3        0      64
b     adaptive    384    192       192      64      2        0      64
