# Reviews

## 2027-01-07, at df736f7: no bug found

**Tried, on the built program**
- About 125,000 random workloads against a new tick-by-tick model, which isn't committed. They had
  moves, releases, nested repeats, work that ends on a turn's edge, habits of up to 64 stints, prices,
  limits, subsets of policies, CR LF, comments and banks named after keywords. Every figure in every
  table agreed, and so did every verdict.
- The largest `work` and `quantum`, values and banks that are too large, malformed ranges, releases
  and prices, a byte-order mark, bad UTF-8, and names with wide or control characters.
- Input by a link, a named pipe and standard input, a folder, the same workload twice, a file cut
  inside a task, and the report piped back in. Each was read or refused as it should be.
- 200,000 tasks (2 s), 2 million lines (0.4 s), 10,000 cores, and 20 million stints (8 s, and the same
  13 MB as for 2,000). README.md's example figures are right, and its times are about right.

**Known gaps that could hurt a user, for the owner to decide**
1. `memory` can be 0 for a task that needed a save area. It's the size at exit, as NOTES.md's open
   question says. Give two tasks this script, with `bank vec 32 x 512`:

       write vec all
       yield
       read vec all
       release vec

   Every policy reports 4,096 bytes saved, 4,096 restored and a memory of 0. Both areas held 2,048
   bytes at once, and without the last line the memory is 4,096. A compiler releases a bank after its
   last use, so this is the usual case, and a designer who sizes save areas by it gets too little.
   Should the report give the peak, instead or as well?
2. In a narrow register, a task's saves depend on other tasks' writes to other banks. With
   `bank p 1 x 8`, task a repeats `write p 0 1`, `write p 0`, `yield`, `write p 0 7`, `yield` 10,000
   times, and task b repeats `read p 0`, `yield`. Lazy saves 19,959 bytes for a, and not 20,000, since
   some made-up values are 7. If b also writes an unrelated bank once a turn, it's 19,963. The owner
   has settled this, and it's small, but only NOTES.md warns of it.
3. Idle cores take memory, with no limit. `cores 100000` with the three banks of
   examples/media.bench and one `read` takes 3.4 GB, so a mistyped count could exhaust a machine. The
   owner has settled this too.

Releasing 100,000 saved banks took 18 s, as README.md warns. No real processor has so many.

## 2027-01-07, at c94cf9b: no bug found in a second look

**Tried, where the review above didn't say that it had looked**
- About 21,000 wide workloads against another new tick-by-tick model, which isn't committed. A quarter
  ran on the `stet release` build. They had up to 70 cores, 60 tasks and 12 banks, many tasks moving
  to one core at once, and registers that end inside a lane. Every figure and verdict agreed.
- Rewrites of those workloads that should change nothing, and didn't: repeats unrolled, `work` split
  up, `quantum`, `habit` and prices moved among the tasks, and every task delayed past tick 2^64.
- 67,000 workloads with words or lines dropped, added, replaced or moved, against a separate reader.
  It agreed on which were bad, and on the line to blame.
- Repeated, joined and mistyped options. Input from a terminal, a socket, a slow non-blocking pipe and
  a file that's partly read. Non-blocking output, a limit on file size, closed streams, limits on
  memory, one processor, and signals during a run. The reports and exit codes were right.
- 9 million stints with releases and prices (8 s, and the same 13 MB as for 300,000), 20,000 tasks
  crowding onto one core, a task touring 4,096 busy cores, 1,000 priced banks with 5,000 tasks, and
  200,000 limits. None took over 8 s.

**More gaps that could hurt a user, for the owner to decide**
1. A `#` begins a comment even with no space on either side, and the rest of the line may still be
   valid. README.md only shows comments that are set off by spaces, and doesn't state the rule.
   - `write vec all #0`, as an immediate is written in Arm assembly, makes up new values. With
     `bank vec 32 x 512`, let task a repeat that and `yield` 1,000 times, and task b repeat
     `read vec 0` and `yield`. Every policy saves 2,048,000 bytes, and with a plain `0` it saves none.
   - With `cores 2`, `task enc#1 on 0` and `task dec#1 on 0` become `enc` and `dec`, and lose their
     `on 0`. So they run on different cores. If each does `write vec 0` and `yield`, eager moves 0
     bytes, and it moves 8,192 if they're named `enc1` and `dec1`.

   Both exit with 0 and no warning. Should a `#` that touches a name or a number be refused?
2. The command's own memory grows with the banks of tasks that have finished. With
   `bank za 256 x 2048`, 20,000 tasks that each do `write za all` and `release za` run one after
   another, and nothing is ever saved. That takes 3.9 GB, or 7.9 GB with a `yield` before the release,
   when the tasks do overlap. Tasks that only `read za 255` also take 3.9 GB, against 57 MB for
   `read za 0`. NOTES.md allows it, but README.md only warns of the memory that cores take.
