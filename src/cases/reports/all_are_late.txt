Ran 2 tasks on 1 core, with 22 switches and 0 moves.
Checked 10 reads under each policy, and found no wrong value.
Sizes are in bytes. Without packing, each task's memory would be 320.

policy    moved/switch  moved  saved  restored  zeroed  traps  fetches  memory
lazy              55.3  1,216    640       576     704     20        0      64
adaptive          58.2  1,280    640       640     768      4        0      64

bank  policy    moved  saved  restored  zeroed  traps  fetches  memory
vec   lazy      1,216    640       576     704     20        0      64
vec   adaptive  1,280    640       640     768      4        0      64
tile  lazy          0      0         0       0      0        0       0
tile  adaptive      0      0         0       0      0        0       0

task  policy    moved  saved  restored  zeroed  traps  fetches  memory
a     lazy      1,216    640       576      64     10        0      64
a     adaptive  1,280    640       640      64      2        0      64
b     lazy          0      0         0     640     10        0       0
b     adaptive      0      0         0     704      2        0       0

policy    cycles/switch  cycles  switching  trapping  worst  late
lazy               77.3   1,700          0     1,700     90    10
adaptive           27.3     600        260       340     90     2

bank  policy    cycles  switching  trapping
vec   lazy       1,700          0     1,700
vec   adaptive     600        260       340
tile  lazy           0          0         0
tile  adaptive       0          0         0

task  policy    cycles  switching  trapping  worst  late
a     lazy         800          0       800     80     0
a     adaptive     250         90       160     80     0
b     lazy         900          0       900     90    10
b     adaptive     350        170       180     90     2

Best policy: none within the limits.
