Ran 2 tasks on 1 core, with 5 switches and 0 moves.
Checked 2 reads under each policy, and found no wrong value.
Sizes are in bytes. Without packing, each task's memory would be 2,176.

policy    moved/switch  moved  saved  restored  zeroed  traps  fetches  memory
eager            870.4  4,352  2,176     2,176   8,704      0        0   2,048
lazy             435.2  2,176  2,176         0   4,352      4        0   2,048
adaptive         435.2  2,176  2,176         0   4,352      4        0   2,048

bank  policy    moved  saved  restored  zeroed  traps  fetches  memory
vec   eager     4,096  2,048     2,048   8,192      0        0   2,048
vec   lazy      2,048  2,048         0   4,096      2        0   2,048
vec   adaptive  2,048  2,048         0   4,096      2        0   2,048
pred  eager       256    128       128     512      0        0     128
pred  lazy        128    128         0     256      2        0     128
pred  adaptive    128    128         0     256      2        0     128

task  policy    moved  saved  restored  zeroed  traps  fetches  memory
a     eager     4,352  2,176     2,176   4,352      0        0   2,048
a     lazy      2,176  2,176         0   2,176      2        0   2,048
a     adaptive  2,176  2,176         0   2,176      2        0   2,048
b     eager         0      0         0   4,352      0        0       0
b     lazy          0      0         0   2,176      2        0       0
b     adaptive      0      0         0   2,176      2        0       0
