# regbench
regbench shows what task switches will cost on a processor with large banks of registers, such as
vector or matrix registers. It's for toolchain designers who are choosing when a kernel should save
those banks to memory.

You write a *workload*, which describes the banks and gives each task a script. regbench runs it on
a simulated multicore kernel under three policies, checks that no task reads a wrong value, and
reports what each policy cost.

## A first run
This is the whole of examples/first.bench. Two tasks take turns on one core, and only one of them
uses the vector bank.

    bank vec 32 x 512    # 32 registers of 512 bits, which is 2,048 bytes

    task filter
      repeat 10
        write vec all    # gives every register a new value
        yield            # lets the other task run
        read vec all
      end
    end

    task shell           # never uses the bank
      repeat 10
        yield
      end
    end

Build the command, and run it on that file:

    stet build
    tmp/main examples/first.bench

It prints the costs in all, then for each bank, and then for each task:

    Ran 2 tasks on 1 core, with 22 switches and 0 moves.
    Checked 10 reads under each policy, and found no wrong value.
    Sizes are in bytes. Without packing, each task's memory would be 2,048.

    policy    moved/switch   moved   saved  restored  zeroed  traps  fetches  memory
    eager           1861.8  40,960  20,480    20,480  24,576      0        0   2,048
    lazy               0.0       0       0         0   2,048      1        0       0
    adaptive           0.0       0       0         0   2,048      1        0       0

    bank  policy     moved   saved  restored  zeroed  traps  fetches  memory
    vec   eager     40,960  20,480    20,480  24,576      0        0   2,048
    vec   lazy           0       0         0   2,048      1        0       0
    vec   adaptive       0       0         0   2,048      1        0       0

    task    policy     moved   saved  restored  zeroed  traps  fetches  memory
    filter  eager     40,960  20,480    20,480   2,048      0        0   2,048
    filter  lazy           0       0         0   2,048      1        0       0
    filter  adaptive       0       0         0   2,048      1        0       0
    shell   eager          0       0         0  22,528      0        0       0
    shell   lazy           0       0         0       0      0        0       0
    shell   adaptive       0       0         0       0      0        0       0

The eager policy copies the filter's registers to memory and back at each of its ten yields, which
moves 40,960 bytes. The lazy policy waits until another task needs the bank. The shell never does,
so nothing is moved at all.

## How the kernel switches tasks
Each core has its own copy of every bank, which holds one task's values at a time. A task's *stint*
lasts from when it's switched in to a core until it's switched out.

- Each task has a *save area* in memory, which keeps its banks while they're off the processor. The
  area is *packed*, so a bank that's never saved takes no room in it.
- To *save* a bank is to copy it to the save area. A bank is *dirty* if a write has changed one of
  its bytes and it hasn't been saved since. Otherwise it's *clean*.
- To *load* a bank is to put a task's values in it. They're *restored* from the save area if it has
  them, and otherwise the bank is *zeroed*.
- A *trap* happens when a task uses a bank that its core doesn't hold for it. The kernel then loads
  the bank, and the task goes on.
- A *fetch* happens when a core loads a bank that the task left dirty on another core. The other has
  to save the bank before this one can restore it, so the bank moves twice.

Every policy saves only dirty banks, and loads a bank only if the core doesn't already hold it for
that task. When a stint ends, only the banks on its own core can be saved. The policies differ in
when they act:

- **Eager** saves a task's banks when its stint ends, and loads every bank when a stint begins.
- **Lazy** saves a bank when another task or core needs it, and loads it in a trap, on first use.
- **Adaptive** follows each task's *habits*, which by default are what it did in 2 of its last 3
  stints. It saves as eager does if the task has a habit of changing cores, and loads a bank as
  eager does if the task has a habit of using that bank. Otherwise it acts as lazy does.

## Reading the report
| Column | What it counts |
|-|-|
| moved/switch | This is `moved` divided by the number of switches, to the nearest tenth. A tie goes up. |
| moved | This is `saved` plus `restored`. Banks move whole. |
| saved, restored | These are the bytes that were copied to a save area, and back from one. |
| zeroed | These bytes were zeroed for a task that had nothing saved, or had released it (see below). |
| traps, fetches | These say how many times each happened. |
| memory | For a task, this is the most room that its save area ever took at once. |

The run's memory is the sum of its tasks', even if their peaks came at different times. A bank's
memory is its size, once for each task that ever saved it.

## Running the command
With no file, or with `-`, the command reads the workload from standard input. It runs all three
policies unless you name some with `--policy` or `-p`. examples/media.bench is a larger workload,
with two cores, three banks and five tasks.

    tmp/main --policy lazy --policy adaptive < examples/media.bench

It exits with 1 if a task reads a wrong value, 2 for bad input, 3 if the report can't be written and
102 if it's refused the memory that the workload needs. If the report's reader leaves early, as
`| head` does, it ends quietly with 141.

## Writing a workload
Time is counted in *ticks*. Each core gives its tasks *turns*, one after another, and the cores run
in lockstep. This workload has every kind of line but prices and limits.

    cores 2              # 1 by default
    quantum 100          # the most ticks in a turn, 100 by default
    habit 2 of 3         # a habit is what happened in 2 of the last 3 stints, as by default
    bank vec 32 x 512    # 32 registers of 512 bits, or of any multiple of 8

    task blur on 0       # without "on", the nth task starts on core n modulo the cores
      write vec 0 0x2a   # puts the value in each 64-bit lane
      repeat 1000        # repeats can nest
        write vec 1-7    # makes up new values each time
        work 250         # ticks that use no bank
        yield            # ends the turn
        read vec all     # is checked against what this task last wrote
      end
      move 1             # joins the back of core 1's queue
      read vec 0
      release vec        # drops this task's values in the whole bank
    end

A line that begins with `#`, after any white space, is a comment. On any other line, the first `#`
must have white space before it, and white space or the line's end after it. Anything may follow
that. So `write vec all #0` and `task enc#1` are refused.

Cores, tasks and registers are numbered from 0. A `read`, `write`, `release`, `yield` or `move`
takes one tick, as does a task's exit. Saving and loading take none, so every policy gets the same
schedule. NOTES.md has the finer rules.

A `write` that gives no value makes some up. Those depend on the task's own script alone, and always
change the bank. But beware of narrow registers: a made-up value may by chance equal the next one
that the script gives. That write then changes nothing, and may spare a save. In an 8-bit register
it happens about one time in 256, so give every value there if you need figures that don't depend on
chance.

## Releasing a bank
`release vec` says that the task has finished with that bank, as a compiler does at the end of a
stretch of vector code. It takes a bank that's declared above, and no registers.

- The task's values in the bank are dropped without being saved, wherever they are. A release never
  traps or fetches, changes no count of bytes, and costs no cycles.
- The bank is then like one that the task never touched. It reads as zeros, takes no room in the
  save area, and has nothing to save until a write changes it. Until it's next saved, loading it
  counts and costs as zeroing.
- The room that the bank took before still counts toward the task's `memory`, which is a peak. But
  other banks can now use that room, so the banks' memory may sum to more than the run's. A task
  that has 2,048 bytes saved, releases them, and then has 128 saved needs 2,048.
- If the task's core holds the bank for it, it goes on doing so, and using it again there takes no
  trap. Otherwise nothing is loaded, and no other core holds it for the task any longer.
- For adaptive, a release isn't a use of the bank, and earlier uses are still remembered.
- A task may release a bank that it hasn't used, or has just released.

## Prices and limits
If you give prices, the report goes on to count processor cycles, and names the best policy. These
lines go outside tasks.

    price save 2 per 64       # cycles for every 64 bytes of the bank, and a part counts as a whole
    price restore 3 per 64
    price zero 1 per 256
    price trap 400            # on top of the saving, restoring or zeroing that it causes
    price fetch 2500          # likewise
    price trap 900 for tile   # any price can be replaced for one bank that's declared above
    limit equalizer 500       # the longest wait for one stint of a task that's declared above

Cycles run from 0 to 1,000,000,000, and what has no price is free. A limit needs at least one price.
With any price, the report gives the cycles in all, by bank and by task, and then a verdict.
examples/media.prices has the lines above, for examples/media.bench.

    cat examples/media.bench examples/media.prices | tmp/main

These are the cycles in all, and the verdict, from that report:

    policy    cycles/switch     cycles  switching   trapping  worst  late
    eager             220.7    866,350    866,350          0    449     0
    lazy              453.8  1,781,629          0  1,781,629  3,124   999
    adaptive           83.1    326,321    319,520      6,801  3,060     1
    ...
    Best policy: eager.

| Column | What it counts |
|-|-|
| cycles/switch | This is `cycles` divided by the number of switches, and rounded as `moved/switch` is. |
| cycles | This is `switching` plus `trapping`. The cycles of one stint are its *wait*. |
| switching | These cycles went on the loads when a stint begins, with the saves and fetches that they cause, and on the saves when one ends. |
| trapping | These cycles went on traps, and on all that they cause. |
| worst | This is the longest wait of any one stint. |
| late | This many stints waited longer than their task's limit. |

The best policy has the fewest cycles among those that were run and had no late stint. Adaptive is
the cheapest here, but it once holds the equalizer up for 560 cycles. Ties are all named, and if
every policy had a late stint, the verdict is `none within the limits`. The exit code is still 0.

Cycles go to the task that waits. So the saves when a stint ends go to the stint that takes over the
core, or to the task's own next stint if it's moving. A trap or a fetch belongs to the bank that it
was for. Cycles take no ticks, so prices and limits change nothing else in the report.

## The command's own time and memory
No limit is set on a workload's size. The time grows with the instructions that are run and the
switches, and not with the length of a `work` that nobody waits for. The command's memory doesn't
grow with the number of stints.

- A run of 1,024 tasks on 64 cores, with 7 million switches, takes about 4 seconds.
- Releasing a saved bank repacks that task's save area, which takes longer the more banks there are.
  One task that releases 10,000 saved banks takes 0.2 seconds, and 100,000 take 20 seconds.
- The command keeps no register values for a task that has finished. So 20,000 tasks that fill a
  bank of 64 KB one after another take 60 MB.
- A release doesn't give the command's own memory back until the task exits. So 20,000 overlapping
  tasks that each write and release a bank of 64 KB take 4 GB.
- The command keeps no register values for a core that no task runs on, apart from the banks that
  unfinished tasks have left there. An idle core takes about 600 bytes, and 120 more for each bank,
  so 100,000 of them with one bank take 70 MB.

These figures were measured by hand. slow/memory.sh measures the command's memory with many finished
tasks or idle cores.

## What's proved, and what's tested
In short, it's proved that a task always reads its own values, that an unchanged bank is never saved
again, and that the counts are exact and the cycles add up. Reading the workload, the schedule,
adaptive's habits, which task waits for each cycle and the printing of the report are only tested.

The proofs cover every policy and workload. They begin after the workload has been read, and end
before the report is laid out. They don't say that a run finishes, or that it never panics.
`stet prove` checks them, and `stet test --scripts` runs the tests.

### Proved
**A task reads its own values.**
- A task's registers start as zeros.
- On any core, every read returns what that task last wrote, or zeros if it has released the bank
  since. So no task sees another's values.
- Until a task exits, only its own writes and releases change its registers.
- A write changes just the registers that it names, and leaves the script's value in every lane. A
  made-up value always changes the bank.
- When a task runs a `read`, `write` or `release`, it's carried out once, on that task's core and on
  the registers that it names.
- A task runs on one core at a time, and never after its exit.

**A release or an exit drops values.**
- A release zeroes the bank that it names, and changes no other bank and no other task's values.
- It leaves that bank clean and out of the save area, so the old values are never saved or restored.
- It adds no save, load, trap, fetch or cycle, and leaves the record of habits alone.
- After it, the task's core keeps the bank if it had it, and otherwise no core has it.
- Once a task has exited, none of its values are kept on a core, in its save area or in the record
  that reads are checked against.
- A core has no bytes for a bank that it isn't holding for a task.

**Only changed banks are saved, and only saved banks take room.**
- A bank is only saved if a write has changed one of its bytes since its last save or release, or
  since the start if it has had neither.
- Until a task exits, its save area has room for exactly the banks that have been saved in it and
  not released since.
- A bank that a task's script never writes is never saved for it, and adds nothing to its memory.
- A task's memory is the most room that its save area ever took at once, and so the least that would
  have held it throughout the run.
- The run's memory is the sum of its tasks'. A bank's memory is its size, once for each task that
  ever saved it.

**The counts are exact.**
- Every switch, every read and every save is counted.
- Each time a bank arrives on a core, it's counted once. It counts as restored if the save area
  holds it, and otherwise as zeroed.
- A fetch is counted exactly when a task's bank is loaded on one core while it's dirty on another.
- A trap is counted exactly when a task uses a bank that its core doesn't hold for it.
- The bytes saved, restored and zeroed are those counts times the bank's size.
- Those bytes, and the traps and fetches, are summed exactly by bank, by task and in all.
- The division for `moved/switch` rounds as described.
- Eager never traps or fetches, and lazy moves nothing at a switch.

**The cycles add up.**
- Each bank's cycles are exactly what its saves, restores, zeroings, traps and fetches cost at the
  workload's prices. Its own price replaces the general one, and a part of `per` counts as a whole.
- The cycles in all equal their sum by bank and their sum by task. That holds for `switching` and
  for `trapping` too.
- A task's cycles are the sum of its stints' waits. Its `worst` is the longest of those waits, and
  its `late` counts the ones that are over its limit.
- Of the policies that were run and had no late stint, exactly those with the fewest cycles are
  named best.

The last two take each stint's wait as given. That a cycle goes to the right task and the right
stint is only tested, and each task's cycles, `worst`, `late` and the verdict all depend on it.

### Checked as it runs
Every read is still compared with a separate record of what that task wrote, though it's proved that
they never differ. Tasks may make up the same values as each other, so only the proof rules out a
mix-up between those. Indexes and sums that aren't proved safe are checked too, and a failure there
ends the run.

### Only tested
- A workload and its comments are read correctly, and register numbers are turned into the right
  bytes.
- The values that a task makes up, and so whether its writes change a bank, depend on no other task.
- A task runs its script in order and to its end, with no instruction skipped or run too often.
- The schedule is as described, and is the same under every policy. That covers whose turn it is,
  how many ticks each instruction takes, when a move arrives and the count of moves.
- Adaptive finds the right habits, and no policy saves or loads a bank sooner than is described.
- Each cycle is rightly classed as switching or trapping.
- Prices and limits leave the rest of the report as it is.
- The `moved` column is right, each figure is printed in its place, and the options and exit codes
  work as described.

The whole printed report is compared with a slow, independent model's, on random workloads that use
every kind of line. In those, a bank of registers narrower than 64 bits gets either given values or
made-up ones, and never both.

Each module's tests are beside it in src/. src/cases/ runs workloads through the whole command, with
a file for each subject, and src/testing/ has the model and the tests' other helpers. The scripts in
test/ run the built command.
