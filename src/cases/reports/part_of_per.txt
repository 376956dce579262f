Ran 2 tasks on 1 core, with 3 switches and 0 moves.
Checked 1 read under each policy, and found no wrong value.
Sizes are in bytes. Without packing, each task's memory would be 128.

policy    moved/switch  moved  saved  restored  zeroed  traps  fetches  memory
eager             85.3    256    128       128     256      0        0     128
lazy               0.0      0      0         0     128      1        0       0
adaptive           0.0      0      0         0     128      1        0       0

bank  policy    moved  saved  restored  zeroed  traps  fetches  memory
vec   eager       256    128       128     256      0        0     128
vec   lazy          0      0         0     128      1        0       0
vec   adaptive      0      0         0     128      1        0       0

task  policy    moved  saved  restored  zeroed  traps  fetches  memory
a     eager       256    128       128     128      0        0     128
a     lazy          0      0         0     128      1        0       0
a     adaptive      0      0         0     128      1        0       0
b     eager         0      0         0     128      0        0       0
b     lazy          0      0         0       0      0        0       0
b     adaptive      0      0         0       0      0        0       0

policy    cycles/switch  cycles  switching  trapping  worst  late
eager              13.3      40         40         0     31     0
lazy               33.7     101          0       101    101     0
adaptive           33.7     101          0       101    101     0

bank  policy    cycles  switching  trapping
vec   eager         40         40         0
vec   lazy         101          0       101
vec   adaptive     101          0       101

task  policy    cycles  switching  trapping  worst  late
a     eager          9          9         0      8     0
a     lazy         101          0       101    101     0
a     adaptive     101          0       101    101     0
b     eager         31         31         0     31     0
b     lazy           0          0         0      0     0
b     adaptive       0          0         0      0     0

Best policy: eager.
