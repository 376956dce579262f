#!/bin/sh
# Runs large workloads through the built program, $PROGRAM, and checks totals that follow from their shapes.
set -eu

# Prints a policy's saved and restored bytes, traps and memory from the report's first table.
totals() {
  awk -v policy="$1" '$1 == policy { print $4, $5, $7, $9 }' out | tr -d ,
}

# 10,000 tasks on 64 cores each change a bank of 2,048 bytes in 100 stints, and read it in one more.
awk 'BEGIN {
  print "cores 64\nbank vec 32 x 512\nbank tile 8 x 8192"
  for (task = 0; task < 10000; task++)
    print "task t" task "\nrepeat 100\nwrite vec 0-3\nyield\nread vec all\nend\nend"
}' > busy
"$PROGRAM" busy > out
grep -qF 'with 1,010,000 switches' out
[ "$(totals eager)" = '2048000000 2048000000 0 20480000' ]
[ "$(totals lazy)" = '2048000000 2048000000 1010000 20480000' ]
[ "$(totals adaptive)" = '2048000000 2048000000 20000 20480000' ]

# As many tasks save two banks, and release the first of them, 100 times.
awk 'BEGIN {
  print "cores 64\nbank vec 32 x 512\nbank tile 1 x 512"
  for (task = 0; task < 10000; task++) {
    print "task t" task "\nwrite vec 0\nwrite tile 0\nrepeat 100"
    print "write vec 0-3\nyield\nrelease vec\nread vec all\nread tile all\nend\nend"
  }
}' > releasing
"$PROGRAM" releasing > out
grep -qF 'with 1,010,000 switches' out
[ "$(totals eager)" = '2048640000 2112000000 0 21120000' ]
[ "$(totals lazy)" = '2048640000 64000000 2020000 21120000' ]
[ "$(totals adaptive)" = '2048640000 2091520000 40000 21120000' ]

awk 'BEGIN {
  print "bank vec 1 x 8\ntask deep"
  for (depth = 0; depth < 500000; depth++) print "repeat 1"
  print "read vec 0"
  for (depth = 0; depth <= 500000; depth++) print "end"
}' > deep
"$PROGRAM" deep > out
grep -qF 'Checked 1 read ' out

# Eager zeroes a bank of 65,536 bytes in each of 300,002 stints, which is more than 2^64 cycles.
cat > dear <<'END'
bank tile 64 x 8192
price zero 1000000000 per 1
task a
  repeat 150000
    yield
  end
end
task b
  repeat 150000
    yield
  end
end
limit b 1000000000
END
"$PROGRAM" dear > out
tr -s ' ' < out | grep -qxF 'eager 65536000000000.0 19,660,931,072,000,000,000 19,660,931,072,000,000,000 0 65,536,000,000,000 150,001'
grep -qxF 'Best policy: lazy, adaptive.' out
