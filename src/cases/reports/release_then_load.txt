Ran 2 tasks on 1 core, with 8 switches and 0 moves.
Checked 3 reads under each policy, and found no wrong value.
Sizes are in bytes. Without packing, each task's memory would be 64.

policy    moved/switch  moved  saved  restored  zeroed  traps  fetches  memory
eager             80.0    640    320       320     192      0        0     128
lazy              56.0    448    256       192     192      6        0     128
adaptive          56.0    448    256       192     192      3        0     128

bank  policy    moved  saved  restored  zeroed  traps  fetches  memory
vec   eager       640    320       320     192      0        0     128
vec   lazy        448    256       192     192      6        0     128
vec   adaptive    448    256       192     192      3        0     128

task  policy    moved  saved  restored  zeroed  traps  fetches  memory
a     eager       256    128       128     128      0        0      64
a     lazy        192    128        64     128      3        0      64
a     adaptive    192    128        64     128      2        0      64
b     eager       384    192       192      64      0        0      64
b     lazy        256    128       128      64      3        0      64
b     adaptive    256    128       128      64      1        0      64

policy    cycles/switch  cycles  switching  trapping  worst  late
eager              12.9     103        103         0     20     0
lazy               83.9     671          0       671    120     2
adaptive           46.4     371         52       319    109     1

bank  policy    cycles  switching  trapping
vec   eager        103        103         0
vec   lazy         671          0       671
vec   adaptive     371         52       319

task  policy    cycles  switching  trapping  worst  late
a     eager         50         50         0     20     0
a     lazy         330          0       330    120     2
a     adaptive     230         20       210    109     1
b     eager         53         53         0     20     0
b     lazy         341          0       341    120     0
b     adaptive     141         32       109    109     0

Best policy: eager.
