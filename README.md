# regbench
Shows what task switches will cost on a processor with large register banks. You describe the banks
and script some tasks. regbench runs them on a multicore kernel under three policies, checks every
read, and reports the bytes moved, traps taken and memory used: in all, by bank and by task. If you
give it prices, it also reports the cycles, and names the best policy.

    stet build
    tmp/main examples/media.bench
    tmp/main --policy lazy --policy adaptive < examples/media.bench

The first table of the full report is:

    policy    moved/switch       moved      saved    restored      zeroed  traps  fetches  memory
    eager           4677.1  18,362,368  7,093,248  11,269,120  29,435,648      0        0  14,464
    lazy            1981.8   7,780,352  2,869,248   4,911,104      14,464  2,403      200   6,144
    adaptive        1982.8   7,784,448  2,869,248   4,915,200      14,464      8        1   6,144

| Column | Counts |
|-|-|
| moved/switch | `moved` divided by the number of switches, to the nearest tenth. A tie goes up. |
| moved | Bytes saved to memory, plus bytes restored from it. Banks move whole. |
| zeroed | Bytes cleared for a task that had nothing saved, or had released it. |
| traps | Uses of a bank that didn't hold the task's values. |
| fetches | Times that another core had to save a dirty bank that the task had left there. |
| memory | The most room that a task's save area ever took at once. Areas are packed, so a bank that's never saved takes none. |

The run's memory is the sum of its tasks', even if their peaks came at different times. A bank's is
its size, once for each task that ever saved it. A release frees a bank's room for others, so the
banks may sum to more than the run. A task that has 2,048 bytes saved, releases them, and then has
128 saved needs 2,048.

It exits with 1 if a task reads a wrong value, 2 for bad input, 3 if the report can't be written and
102 if it's refused the memory that the workload needs. If the report's reader leaves early, as
`| head` does, it ends quietly with 141.

## Policies
A *stint* lasts from when a task is switched in until it's switched out. Every policy saves only
dirty banks, and loads a bank only if the core doesn't already hold it for that task. When a stint
ends, only the banks on its own core can be saved.

| Policy | Saves a bank | Loads a bank |
|-|-|-|
| eager | when the stint ends | when the stint begins |
| lazy | when another task or core needs it | in a trap, on first use |
| adaptive | as eager if the task has a habit of changing cores, or else as lazy | as eager if the task has a habit of using that bank, or else as lazy |

## Workloads

    cores 2              # 1 by default
    quantum 100          # the most ticks in a turn, 100 by default
    habit 2 of 3         # a habit is what happened in 2 of the last 3 stints, as by default
    bank vec 32 x 512    # 32 registers of 512 bits, or of any multiple of 8

    task blur on 0       # without "on", the nth task starts on core n modulo the cores
      write vec 0 0x2a   # puts the value in each 64-bit lane
      repeat 1000        # repeats can nest
        write vec 1-7    # makes up new values each time
        work 250         # ticks that use no bank
        yield            # ends the turn
        read vec all     # is checked against what this task last wrote
      end
      move 1             # joins the back of core 1's queue
      read vec 0
      release vec        # drops this task's values in the whole bank
    end

A line that begins with `#`, after any white space, is a comment. On any other line, the first `#`
must have white space before it, and white space or the line's end after it. Anything may follow
that. So `write vec all #0` and `task enc#1` are refused.

Cores, tasks and registers are numbered from 0. Each core takes its tasks in turn, and the cores run
in lockstep. A `read`, `write`, `release`, `yield` or `move` takes one tick, as does a task's exit.
Saving and loading take none, so every policy gets the same schedule. NOTES.md has the finer rules.

The values that a task makes up depend on its own script alone, and always change the bank. But
beware of narrow registers: a made-up value may by chance equal the next one that the script gives.
That write then changes nothing, and may spare a save. In an 8-bit register it happens about one
time in 256, so give every value there if you need figures that don't depend on chance.

A run of 1,024 tasks on 64 cores, with 7 million switches, takes about 4 seconds. The time grows
with the instructions that are run and the switches, and not with the length of a `work` that nobody
waits for.

The command keeps no register values for a task that has finished. Nor does it for a core that no
task runs on, apart from the banks that unfinished tasks have left there. 20,000 tasks that fill a
bank of 64 KB one after another take 60 MB. An idle core takes about 600 bytes, and 120 more for
each bank, so 100,000 of them with one bank take 70 MB. No size limit is set, and the command's
memory doesn't grow with the number of stints.

## Releasing a bank
`release vec` says that the task has finished with that bank, as a compiler does at the end of a
stretch of vector code. It takes a bank that's declared above, and no registers.

- The task's values in the bank are dropped without being saved, wherever they are. A release never
  traps or fetches, adds to no count of bytes, and costs no cycles.
- The bank is then like one that the task never touched. It reads as zeros, takes no room in the
  save area, and has nothing to save until a write changes it. Until it's next saved, loading it
  counts and costs as zeroing.
- The room that the bank took before still counts toward the task's `memory`, which is a peak.
- If the task's core holds the bank for it, it goes on doing so, and using it again there takes no
  trap. Otherwise nothing is loaded, and no other core holds it for the task any longer.
- For adaptive, a release isn't a use of the bank, and earlier uses are still remembered.
- A task may release a bank that it hasn't used, or has just released.

Releasing a saved bank repacks that task's save area, which takes longer to simulate the more banks
there are. One task that releases 10,000 saved banks takes 0.2 seconds, and 100,000 take 20.

## Prices and limits
These lines go outside tasks. examples/media.prices has them for the workload at the top.

    price save 2 per 64       # cycles for every 64 bytes of the bank, and a part counts as a whole
    price restore 3 per 64
    price zero 1 per 256
    price trap 400            # on top of the saving, restoring or zeroing that it causes
    price fetch 2500          # likewise
    price trap 900 for tile   # any price can be replaced for one bank that's declared above
    limit equalizer 500       # the longest wait for one stint of a task that's declared above

Cycles run from 0 to 1,000,000,000, and what has no price is free. A limit needs at least one price.
With any price, the report goes on to give the cycles in all, by bank and by task, and a verdict.

    cat examples/media.bench examples/media.prices | tmp/main

    policy    cycles/switch     cycles  switching   trapping  worst  late
    eager             220.7    866,350    866,350          0    449     0
    lazy              453.8  1,781,629          0  1,781,629  3,124   999
    adaptive           83.1    326,321    319,520      6,801  3,060     1
    ...
    Best policy: eager.

The best policy has the fewest cycles among those that were run and had no late stint. Adaptive is
the cheapest here, but it once holds the equalizer up for 560 cycles. Ties are all named, and if
every policy had a late stint, the verdict is `none within the limits`. The exit code is still 0.

| Column | Counts |
|-|-|
| cycles/switch | `cycles` divided by the number of switches, and rounded as `moved/switch` is. |
| cycles | Switching plus trapping. For one stint, that's its *wait*. |
| switching | Cycles for the loads when a stint begins, with the saves and fetches that they cause, and for the saves when one ends. |
| trapping | Cycles for traps, and all that they cause. |
| worst | The longest wait of any one stint. |
| late | Stints that waited longer than their task's limit. |

Cycles go to the task that waits. So the saves when a stint ends go to the stint that takes over the
core, or to the task's own next stint if it's moving. A trap or a fetch belongs to the bank that it
was for. Cycles take no ticks, so prices and limits change nothing else in the report.

## What's proved, and what's tested
The proofs cover every policy and workload. They begin after the workload has been read, and end
before the report is laid out. They don't say that a run finishes, or that it never panics.

**Proved of values**
- A task's registers start as zeros. On any core, every read returns what that task last wrote, or
  zeros if it has released the bank since. So no task sees another's values.
- Until a task exits, only its own writes and releases change its registers. A write changes just
  the registers that it names, and leaves the script's value in every lane. A made-up value always
  changes the bank.
- A release zeroes the bank that it names, and changes no other bank and no other task's values. It
  leaves that bank clean and out of the save area, so the old values are never saved or restored.
- When a task runs a `read`, `write` or `release`, it's carried out once, on that task's core and on
  the registers that it names.
- A task runs on one core at a time, and never after its exit.
- Once a task has exited, none of its values are kept: on a core, in its save area or in the record
  that reads are checked against. A core has no bytes for a bank that it isn't holding for a task.

**Proved of costs**
- A bank is only saved if a write has changed one of its bytes since its last save or release, or
  since the start if it has had neither.
- Until a task exits, its save area has room for exactly the banks that have been saved in it and
  not released since. A bank that its script never writes is never saved, and takes none.
- A task's memory is the most room that its save area ever took at once, and so the least that would
  have held it throughout the run. The run's memory is the sum of its tasks'. A bank's memory is its
  size, once for each task that ever saved it.
- Each save is counted. Each time a bank arrives on a core, it's counted once: as restored if the
  save area holds it, and otherwise as zeroed.
- A fetch is counted exactly when a task's bank is loaded on one core while it's dirty on another.
- A trap is counted exactly when a task uses a bank that its core doesn't hold for it.
- Every switch and every read is counted.
- The bytes saved, restored and zeroed are those counts times the bank's size. Those bytes, and the
  traps and fetches, are summed exactly by bank, by task and in all. The division for `moved/switch`
  rounds as described.
- A release adds no save, load, trap, fetch or cycle, and leaves the record of habits alone. The
  task's core keeps the bank if it had it, and otherwise no core has it.
- Eager never traps or fetches, and lazy moves nothing at a switch.

**Proved of cycles**
- Each bank's cycles are exactly what its saves, restores, zeroings, traps and fetches cost at the
  workload's prices. Its own price replaces the general one, and a part of `per` counts as a whole.
- The cycles in all equal their sum by bank and their sum by task. That holds for `switching` and
  for `trapping` too.
- A task's cycles are the sum of its stints' waits. Its `worst` is the longest of those waits, and
  its `late` counts the ones that are over its limit.
- Of the policies that were run and had no late stint, exactly those with the fewest cycles are
  named best.

The last two take each stint's wait as given. That a cycle goes to the right task and the right
stint is only tested, and each task's cycles, `worst`, `late` and the verdict all depend on it.

**Checked as it runs.** Every read is still compared with a separate record of what that task wrote,
though it's proved that they never differ. Tasks may make up the same values as each other, so
only the proof rules out a mix-up between those. Indexes and sums that aren't proved safe are
checked too, and a failure there ends the run.

**Only tested**
- Reading a workload, which includes its comments, and turning register numbers into bytes.
- That the values a task makes up, and so whether its writes change a bank, depend on no other task.
- That a task runs its script in order and to its end, with no instruction skipped or run too often.
- The schedule: whose turn it is, how many ticks each instruction takes, when a move arrives, the
  count of moves, and that every policy gets the same schedule.
- Adaptive's habits, and that no policy saves or loads a bank sooner than its row above says.
- Whether a cycle is switching or trapping.
- That prices and limits leave the rest of the report as it is.
- The `moved` column, printing each figure in its place, the options and the exit codes.

slow/memory.sh, which is run by hand, measures the command with many finished tasks or idle cores.

The whole printed report is compared with a slow, independent model's, on random workloads that use
every kind of line. In those, a bank of registers narrower than 64 bits gets either given values or
made-up ones, and never both.
