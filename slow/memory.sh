#!/bin/sh
# Measures the command's own memory, which depends on the machine, so this is run by hand. It needs
# GNU time.
#
#     stet build && PROGRAM=tmp/main slow/memory.sh
set -eu

folder=$(mktemp -d)
trap 'rm -r "$folder"' EXIT
status=0

# Runs the workload on standard input, and fails unless it takes under 200 MB.
measure() {
  /usr/bin/time -f %M -o "$folder/peak" "$PROGRAM" > /dev/null || return 1
  megabytes=$(($(cat "$folder/peak") * 1024 / 1000000))
  echo "$1: $megabytes MB"
  [ "$megabytes" -lt 200 ]
}

printf 'cores 100000\nbank tile 8 x 8192\ntask a\nread tile all\nend\n' |
  measure 'idle cores' || status=1

awk 'BEGIN {
  print "cores 100000\nbank tile 8 x 8192\ntask a"
  for (core = 0; core < 100000; core++) print "move " core "\nwrite tile 0"
  print "end"
}' | measure 'cores that a task has passed through' || status=1

# Prints 20,000 tasks that start on core 0 and have this script.
short_tasks() {
  awk -v cores="$1" -v script="$2" 'BEGIN {
    print "cores " cores "\nbank za 256 x 2048"
    gsub(", ", "\n", script)
    for (task = 0; task < 20000; task++) print "task t" task " on 0\n" script "\nend"
  }'
}

for script in 'write za all' 'write za all, release za' 'read za 255'; do
  short_tasks 1 "$script" | measure "$script" || status=1
done

script='write za all, move 1, read za 0'
short_tasks 2 "$script" | measure "$script" || status=1

exit $status
