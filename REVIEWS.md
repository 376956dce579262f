# Reviews

## 2027-01-07, at df736f7: no bug found

**Tried, on the built program**
- About 125,000 random workloads against a new tick-by-tick model, which isn't committed. They had
  moves, releases, nested repeats, work that ends on a turn's edge, habits of up to 64 stints, prices,
  limits, subsets of policies, CR LF, comments and banks named after keywords. Every figure in every
  table agreed, and so did every verdict.
- The largest `work` and `quantum`, values and banks that are too large, malformed ranges, releases
  and prices, a byte-order mark, bad UTF-8, and names with wide or control characters.
- Input by a link, a named pipe and standard input, a folder, the same workload twice, a file cut
  inside a task, and the report piped back in. Each was read or refused as it should be.
- 200,000 tasks (2 s), 2 million lines (0.4 s), 10,000 cores, and 20 million stints (8 s, and the same
  13 MB as for 2,000). README.md's example figures are right, and its times are about right.

**Known gaps that could hurt a user, for the owner to decide**
1. `memory` can be 0 for a task that needed a save area. It's the size at exit, as NOTES.md's open
   question says. Give two tasks this script, with `bank vec 32 x 512`:

       write vec all
       yield
       read vec all
       release vec

   Every policy reports 4,096 bytes saved, 4,096 restored and a memory of 0. Both areas held 2,048
   bytes at once, and without the last line the memory is 4,096. A compiler releases a bank after its
   last use, so this is the usual case, and a designer who sizes save areas by it gets too little.
   Should the report give the peak, instead or as well?
2. In a narrow register, a task's saves depend on other tasks' writes to other banks. With
   `bank p 1 x 8`, task a repeats `write p 0 1`, `write p 0`, `yield`, `write p 0 7`, `yield` 10,000
   times, and task b repeats `read p 0`, `yield`. Lazy saves 19,959 bytes for a, and not 20,000, since
   some made-up values are 7. If b also writes an unrelated bank once a turn, it's 19,963. The owner
   has settled this, and it's small, but only NOTES.md warns of it.
3. Idle cores take memory, with no limit. `cores 100000` with the three banks of
   examples/media.bench and one `read` takes 3.4 GB, so a mistyped count could exhaust a machine. The
   owner has settled this too.

Releasing 100,000 saved banks took 18 s, as README.md warns. No real processor has so many.
