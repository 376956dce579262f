# Notes

## Rules that must always hold
1. Under every policy and on any core, each register that my task reads holds exactly what it last
   wrote there, or zeros if it has written nothing there since it began or last released that bank.
   So its values follow it when it moves, a release changes no other bank and no other task's
   values, and it never sees another's values, even those of a task that has finished.
2. A bank that hasn't changed since its last save is never saved again.
3. Values that my task has released are never saved or restored afterwards.
4. A bank that my task never touched takes no room in its save area. Nor does one that it has
   released, until that's next saved.
5. The bytes, traps and memory in the report are those that the run really took. My task's memory is
   the least that would have held its save area throughout the run.
6. Every cycle is counted once. Under each policy, the cycles in all, summed by bank and summed by
   task are equal, and are exactly what the run's saves, restores, zeroings, traps and fetches cost
   at my prices.
7. Prices and limits never change the schedule, a policy's choices, or anything that the report says
   without them.
8. A policy that made a task wait beyond its limit is never called best.
9. A long run needs no more memory for having more stints.
10. The command keeps no register values for a task that has finished, or for a core that no task
    runs on. A bank that an unfinished task has left behind on such a core is still that task's, and
    goes when it's next loaded or dropped.
11. Whether my task's write changes a bank never depends on another task.

## Other rules
**Saving**
- A bank that's changed and then changed back is still dirty, so it's saved.
- A save's bytes are charged to the task whose values it keeps, even if another task's trap caused
  it.
- A finished task's banks are dropped without being saved.
- Memory counts the saved banks' bytes, with no header or padding.
- A task has no habits at first, unless the workload says `habit 0 of N`, which makes adaptive
  eager.

**The schedule**
- Each time a task is switched in counts as a switch, including its first.
- A task whose turn ends with nobody waiting keeps its core. That's no switch, and its stint goes
  on.
- A `move` to the core that the task is on is a `yield`. Tasks only move when their scripts say so.
- Within a tick, the lower core goes first. A task that moves joins its new queue when that tick is
  over, ahead of a task there whose turn ended in the same tick.

**Workloads**
- `cores` comes before the first task, and a bank before its first use. Nothing is declared twice.
- White space, between words and around a `#`, is a space, a tab, a form feed or a carriage return.
- A workload needs a task, a `repeat` needs a body, and a value has to fit its register and a lane.
- A task's name and its place in the workload are no part of its script. So renaming a task changes
  no figure, and two tasks with the same script make up the same values.
- A general price covers the banks that are declared below it too. A price of 0 is still a price: it
  replaces the general one for its bank, allows limits and brings the tables of cycles.
- A limit may come before the first price. With no price at all, the first limit's line is refused.
- `quantum`, `repeat`, `work` and `per` each take a count from 1 to 9,223,372,036,854,775,807.

**Running the command**
- A workload gives the same report every time. Policies are listed as eager, lazy, adaptive.
- A system that grants more memory than it has may kill a very large run, which then can't exit with
  102.
