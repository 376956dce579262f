Ran 2 tasks on 1 core, with 22 switches and 0 moves.
Checked 10 reads under each policy, and found no wrong value.
Sizes are in bytes. Without packing, each task's memory would be 320.

policy    moved/switch  moved  saved  restored  zeroed  traps  fetches  memory
eager             58.2  1,280    640       640   6,400      0        0      64
lazy              55.3  1,216    640       576     704     20        0      64
adaptive          58.2  1,280    640       640     768      4        0      64

bank  policy    moved  saved  restored  zeroed  traps  fetches  memory
vec   eager     1,280    640       640     768      0        0      64
vec   lazy      1,216    640       576     704     20        0      64
vec   adaptive  1,280    640       640     768      4        0      64
tile  eager         0      0         0   5,632      0        0       0
tile  lazy          0      0         0       0      0        0       0
tile  adaptive      0      0         0       0      0        0       0

task  policy    moved  saved  restored  zeroed  traps  fetches  memory
a     eager     1,280    640       640   2,880      0        0      64
a     lazy      1,216    640       576      64     10        0      64
a     adaptive  1,280    640       640      64      2        0      64
b     eager         0      0         0   3,520      0        0       0
b     lazy          0      0         0     640     10        0       0
b     adaptive      0      0         0     704      2        0       0

policy    cycles/switch  cycles  switching  trapping  worst  late
eager              54.5   1,200      1,200         0     60     0
lazy               77.3   1,700          0     1,700     90    10
adaptive           27.3     600        260       340     90     2

bank  policy    cycles  switching  trapping
vec   eager        320        320         0
vec   lazy       1,700          0     1,700
vec   adaptive     600        260       340
tile  eager        880        880         0
tile  lazy           0          0         0
tile  adaptive       0          0         0

task  policy    cycles  switching  trapping  worst  late
a     eager        550        550         0     50     0
a     lazy         800          0       800     80     0
a     adaptive     250         90       160     80     0
b     eager        650        650         0     60     0
b     lazy         900          0       900     90    10
b     adaptive     350        170       180     90     2

Best policy: eager.
