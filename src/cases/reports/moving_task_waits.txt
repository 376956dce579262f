Ran 2 tasks on 2 cores, with 3 switches and 1 move.
Checked 1 read under each policy, and found no wrong value.
Sizes are in bytes. Without packing, each task's memory would be 64.

policy    moved/switch  moved  saved  restored  zeroed  traps  fetches  memory
eager             42.7    128     64        64     128      0        0      64
lazy              42.7    128     64        64      64      2        1      64
adaptive          42.7    128     64        64      64      2        1      64

bank  policy    moved  saved  restored  zeroed  traps  fetches  memory
vec   eager       128     64        64     128      0        0      64
vec   lazy        128     64        64      64      2        1      64
vec   adaptive    128     64        64      64      2        1      64

task   policy    moved  saved  restored  zeroed  traps  fetches  memory
rover  eager       128     64        64      64      0        0      64
rover  lazy        128     64        64      64      2        1      64
rover  adaptive    128     64        64      64      2        1      64
next   eager         0      0         0      64      0        0       0
next   lazy          0      0         0       0      0        0       0
next   adaptive      0      0         0       0      0        0       0

policy    cycles/switch  cycles  switching  trapping  worst  late
eager               5.0      15         15         0     13     0
lazy              404.7   1,214          0     1,214  1,113     0
adaptive          404.7   1,214          0     1,214  1,113     0

bank  policy    cycles  switching  trapping
vec   eager         15         15         0
vec   lazy       1,214          0     1,214
vec   adaptive   1,214          0     1,214

task   policy    cycles  switching  trapping  worst  late
rover  eager         14         14         0     13     0
rover  lazy       1,214          0     1,214  1,113     0
rover  adaptive   1,214          0     1,214  1,113     0
next   eager          1          1         0      1     0
next   lazy           0          0         0      0     0
next   adaptive       0          0         0      0     0

Best policy: eager.
