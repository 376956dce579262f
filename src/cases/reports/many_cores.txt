Ran 2 tasks on 100,000 cores, with 4 switches and 2 moves.
Checked 2 reads under each policy, and found no wrong value.
Sizes are in bytes. Without packing, each task's memory would be 8,192.

policy    moved/switch   moved   saved  restored  zeroed  traps  fetches  memory
eager           8192.0  32,768  16,384    16,384  16,384      0        0  16,384
lazy            8192.0  32,768  16,384    16,384  16,384      4        2  16,384
adaptive        8192.0  32,768  16,384    16,384  16,384      4        2  16,384

bank  policy     moved   saved  restored  zeroed  traps  fetches  memory
tile  eager     32,768  16,384    16,384  16,384      0        0  16,384
tile  lazy      32,768  16,384    16,384  16,384      4        2  16,384
tile  adaptive  32,768  16,384    16,384  16,384      4        2  16,384

task  policy     moved  saved  restored  zeroed  traps  fetches  memory
a     eager     16,384  8,192     8,192   8,192      0        0   8,192
a     lazy      16,384  8,192     8,192   8,192      2        1   8,192
a     adaptive  16,384  8,192     8,192   8,192      2        1   8,192
b     eager     16,384  8,192     8,192   8,192      0        0   8,192
b     lazy      16,384  8,192     8,192   8,192      2        1   8,192
b     adaptive  16,384  8,192     8,192   8,192      2        1   8,192
