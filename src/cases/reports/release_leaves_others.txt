Ran 2 tasks on 1 core, with 5 switches and 0 moves.
Checked 5 reads under each policy, and found no wrong value.
Sizes are in bytes. Without packing, each task's memory would be 20.

policy    moved/switch  moved  saved  restored  zeroed  traps  fetches  memory
eager              8.8     44     20        24      76      0        0      20
lazy               8.0     40     20        20      72      8        0      20
adaptive           8.0     40     20        20      72      7        0      20

bank  policy    moved  saved  restored  zeroed  traps  fetches  memory
vec   eager        32     16        16      64      0        0      16
vec   lazy         32     16        16      64      5        0      16
vec   adaptive     32     16        16      64      4        0      16
pred  eager        12      4         8      12      0        0       4
pred  lazy          8      4         4       8      3        0       4
pred  adaptive      8      4         4       8      3        0       4

task  policy    moved  saved  restored  zeroed  traps  fetches  memory
a     eager        12      4         8      52      0        0       4
a     lazy          8      4         4      52      5        0       4
a     adaptive      8      4         4      52      4        0       4
b     eager        32     16        16      24      0        0      16
b     lazy         32     16        16      20      3        0      16
b     adaptive     32     16        16      20      3        0      16
