#!/bin/sh
# Runs large workloads through the built program, $PROGRAM, and checks totals that follow from their shapes.
set -eu

# Prints a policy's saved and restored bytes, traps and memory from the report's first table.
totals() {
  awk -v policy="$1" '$1 == policy { print $4, $5, $7, $9 }' out | tr -d ,
}

# 10,000 tasks on 64 cores each change a bank of 2,048 bytes in 100 stints, and read it in one more.
awk 'BEGIN {
  print "cores 64\nbank vec 32 x 512\nbank tile 8 x 8192"
  for (task = 0; task < 10000; task++)
    print "task t" task "\nrepeat 100\nwrite vec 0-3\nyield\nread vec all\nend\nend"
}' > busy
"$PROGRAM" busy > out
grep -qF 'with 1,010,000 switches' out
[ "$(totals eager)" = '2048000000 2048000000 0 20480000' ]
[ "$(totals lazy)" = '2048000000 2048000000 1010000 20480000' ]
[ "$(totals adaptive)" = '2048000000 2048000000 20000 20480000' ]

awk 'BEGIN {
  print "bank vec 1 x 8\ntask deep"
  for (depth = 0; depth < 500000; depth++) print "repeat 1"
  print "read vec 0"
  for (depth = 0; depth <= 500000; depth++) print "end"
}' > deep
"$PROGRAM" deep > out
grep -qF 'Checked 1 read ' out
