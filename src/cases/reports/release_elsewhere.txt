Ran 2 tasks on 2 cores, with 5 switches and 2 moves.
Checked 2 reads under each policy, and found no wrong value.
Sizes are in bytes. Without packing, each task's memory would be 64.

policy    moved/switch  moved  saved  restored  zeroed  traps  fetches  memory
lazy               0.0      0      0         0     192      3        0       0
adaptive           0.0      0      0         0     192      3        0       0

bank  policy    moved  saved  restored  zeroed  traps  fetches  memory
tile  lazy          0      0         0     192      3        0       0
tile  adaptive      0      0         0     192      3        0       0

task   policy    moved  saved  restored  zeroed  traps  fetches  memory
rover  lazy          0      0         0     128      2        0       0
rover  adaptive      0      0         0     128      2        0       0
home   lazy          0      0         0      64      1        0       0
home   adaptive      0      0         0      64      1        0       0

policy    cycles/switch  cycles  switching  trapping  worst  late
lazy              240.0   1,200          0     1,200    400     0
adaptive          240.0   1,200          0     1,200    400     0

bank  policy    cycles  switching  trapping
tile  lazy       1,200          0     1,200
tile  adaptive   1,200          0     1,200

task   policy    cycles  switching  trapping  worst  late
rover  lazy         800          0       800    400     0
rover  adaptive     800          0       800    400     0
home   lazy         400          0       400    400     0
home   adaptive     400          0       400    400     0

Best policy: lazy, adaptive.
