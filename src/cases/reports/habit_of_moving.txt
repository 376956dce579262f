Ran 1 task on 3 cores, with 7 switches and 6 moves.
Checked 2 reads under each policy, and found no wrong value.
Sizes are in bytes. Without packing, each task's memory would be 72.

policy    moved/switch  moved  saved  restored  zeroed  traps  fetches  memory
eager             77.7    544    112       432      72      0        0      72
lazy              32.0    224    112       112      72      9        7      72
adaptive          32.0    224    112       112      72      4        3      72

bank  policy    moved  saved  restored  zeroed  traps  fetches  memory
vec   eager        96     48        48       8      0        0       8
vec   lazy         96     48        48       8      7        6       8
vec   adaptive     96     48        48       8      2        2       8
tile  eager       448     64       384      64      0        0      64
tile  lazy        128     64        64      64      2        1      64
tile  adaptive    128     64        64      64      2        1      64

task   policy    moved  saved  restored  zeroed  traps  fetches  memory
rover  eager       544    112       432      72      0        0      72
rover  lazy        224    112       112      72      9        7      72
rover  adaptive    224    112       112      72      4        3      72
