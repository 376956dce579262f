Ran 2 tasks on 1 core, with 8 switches and 0 moves.
Checked 3 reads under each policy, and found no wrong value.
Sizes are in bytes. Without packing, each task's memory would be 2,176.

policy  moved/switch   moved  saved  restored  zeroed  traps  fetches  memory
eager         1632.0  13,056  6,528     6,528  10,880      0        0   2,176
lazy            48.0     384    384         0   2,816      7        0     128

bank  policy   moved  saved  restored  zeroed  traps  fetches  memory
vec   eager   12,288  6,144     6,144  10,240      0        0   2,048
vec   lazy         0      0         0   2,048      1        0       0
pred  eager      768    384       384     640      0        0     128
pred  lazy       384    384         0     768      6        0     128

task  policy   moved  saved  restored  zeroed  traps  fetches  memory
a     eager   13,056  6,528     6,528   2,176      0        0   2,176
a     lazy       384    384         0   2,432      4        0     128
b     eager        0      0         0   8,704      0        0       0
b     lazy         0      0         0     384      3        0       0
