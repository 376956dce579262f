# Notes

## Open questions
- Should a task's name count as part of its script, for the values that it makes up? Today it
  doesn't, so renaming a task changes no figure. But then tasks often hold the same values, and the
  run's own check couldn't see one of those read the other's.

## Rules that must always hold
1. Under every policy, my task reads exactly the values it last wrote, or zeros if it wrote none.
   After a release, it reads zeros from each register of that bank until it writes that register
   again, on any core.
2. My task never sees another's values, even those of a task that has finished.
3. My task's values follow it when it moves to another core.
4. A bank that hasn't changed since its last save is never saved again.
5. A bank that my task never touched takes no room in its save area. Nor does one that it has
   released, until that's next saved.
6. The bytes, traps and memory in the report are those that the run really took.
7. Every cycle is counted once. Under each policy, the cycles in all, summed by bank and summed by
   task are equal, and are exactly what the run's saves, restores, zeroings, traps and fetches cost
   at my prices.
8. Prices and limits never change the schedule, a policy's choices, or anything that the report says
   without them.
9. A policy that made a task wait beyond its limit is never called best.
10. A long run needs no more memory for having more stints.
11. A release changes none of my task's other banks, and none of another task's values.
12. Values that I've released are never saved or restored afterwards.
13. The memory reported for my task is the least that would have held its save area throughout the
    run.
14. The command keeps no register values for a core that no task runs on. A bank that my task has
    left behind on one is still my task's, by rule 3, and goes when it's next loaded or dropped.
15. The command keeps no register values for a task that has finished.
16. Whether my task's write changes a bank never depends on another task.

## Other rules
- A bank changes when a write alters at least one byte. Writing the value that's already there
  leaves it clean. A bank that's changed and then changed back has still changed, so it's saved.
- A released bank is clean and holds zeros. So writing zeros to it changes nothing, and writing the
  values that it had before is a change.
- A release takes back no cost: earlier saves and loads of that bank stay in the report. Closing the
  gap that it leaves in the save area counts as no bytes moved.
- A policy still loads a released bank early if it would any other, and that counts as zeroing.
- Adaptive follows two habits. A bank that a task usually uses is loaded before it asks, and a task
  that usually moves is saved as soon as it stops.
- When a stint ends, a bank that the task left dirty on another core stays there until it's needed.
- State gets from one core to another through the task's save area, so a fetch moves the bank twice.
- Made-up values don't depend on a task's name or its place in the workload, so two tasks with the
  same script make up the same ones.
- A workload's size isn't limited. A system that grants more memory than it has may kill a very
  large run, which then can't exit with 102.
- Each time a task is switched in counts as a switch, including its first.
- A task whose turn ends with nobody waiting keeps its core. That's no switch, and its stint goes on.
- A `move` to the core that the task is on is a `yield`. Tasks only move when their scripts say so.
- Within a tick, the lower core goes first. A task that moves joins its new queue when that tick is
  over, ahead of a task there whose turn ended in the same tick.
- A finished task's banks are dropped without being saved.
- A save's bytes are charged to the task whose values it keeps, even if another task's trap caused
  it. Its cycles go to the task that waits.
- Memory counts the saved banks' bytes, with no header or padding.
- A task has no habits at first, unless the workload says `habit 0 of N`, which makes adaptive eager.
- `cores` comes before the first task, and a bank before its first use. Nothing is declared twice.
- White space, between words and around a `#`, is a space, a tab, a form feed or a carriage return.
- A workload needs a task, a `repeat` needs a body, and a value has to fit its register and a lane.
- A general price covers the banks that are declared below it too. A price of 0 is still a price: it
  replaces the general one for its bank, allows limits and brings the tables of cycles.
- A limit may come before the first price. With no price at all, the first limit's line is refused.
- `per` goes up to 9,223,372,036,854,775,807, as every other count in a workload does.
- A workload gives the same report every time. Policies are listed as eager, lazy, adaptive.
