# Notes

## Open questions
- **What counts as a change to a bank?** Here, a write that alters at least one byte. Writing the
  value that's already there leaves the bank clean, which is kinder than most real processors. A bank
  that's changed and then changed back has still changed, so it's saved.
- **Which habits should the adaptive policy follow?** Here there are two. A bank that a task usually
  uses is loaded before it asks, which spares a trap. A task that usually moves is saved as soon as
  it stops, which spares a fetch. That only saves the banks on the core where it stops. One that it
  left dirty on another core stays there until it's needed, since saving it would be a fetch.
- **How does state get from one core to another?** Here it goes through the task's save area, so a
  fetch moves the bank twice. The processor has no direct path between cores.
- **May a made-up value be the one that the script writes next?** Here it may, by chance, and then
  that write changes nothing and causes no save. In an 8-bit register that's about one such write in
  256, and which ones depends on the other tasks' writes. The alternative is to make up only values
  that the script never gives, which a narrow register could run out of.
- **Should a workload's size be limited?** Here it isn't. Each policy keeps every bank for every
  core, so one task that fills a 64 MB bank on 4 cores takes 1.3 GB. A system that grants more
  memory than it has may kill a far larger run, which then can't exit with 102.

## Rules that must always hold
1. Under every policy, my task reads exactly the values it last wrote, or zeros if it wrote none.
2. My task never sees another's values, even those of a task that has finished.
3. My task's values follow it when it moves to another core.
4. A bank that hasn't changed since its last save is never saved again.
5. A bank that my task never touched takes no room in its save area.
6. The bytes, traps and memory in the report are those that the run really took.

## Other rules
- Each time a task is switched in counts as a switch, including its first.
- A task whose turn ends with nobody waiting keeps its core. That's no switch, and its stint goes on.
- A `move` to the core that the task is on is a `yield`. Tasks only move when their scripts say so.
- Within a tick, the lower core goes first. A task that moves joins its new queue when that tick is
  over, ahead of a task there whose turn ended in the same tick.
- A finished task's banks are dropped without being saved. Its memory is reported as it was then.
- A save is charged to the task whose values it keeps, even if another task's trap caused it.
- Memory counts the saved banks' bytes, with no header or padding.
- A task has no habits at first, unless the workload says `habit 0 of N`, which makes adaptive eager.
- `cores` comes before the first task, and a bank before its first use. Nothing is declared twice.
- A workload needs a task, a `repeat` needs a body, and a value has to fit its register and a lane.
- A workload gives the same report every time. Policies are listed as eager, lazy, adaptive.
