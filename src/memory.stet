// The room that a run's save areas needed. Unlike a cost, it doesn't add up over a task's banks,
// since those that were saved at different times can share room. So a task's memory is its
// area's peak, which the machine tracks as `Machine.memory`.
import ./machine { Bank, Machine, Task }

// The sum of the tasks' peaks, whenever they came.
pub fn of_run(machine: Machine) -> Int {
  claim result == range_list(0, machine.task_count()).sum(task => machine.memory(task))

  var total = 0
  for task in 0..machine.task_count() { total += machine.memory(task) }
  total
}

// What one task adds to a bank's memory, which is its size once for each task that ever saved it.
pub fn share_of_bank(machine: Machine, task: Task, bank: Bank) -> Size {
  claim result == room_ever_taken(machine, task, bank)

  if machine.saves(task, bank) > 0 { machine.bank_sizes[bank] } else { 0 }
}

pub spec fn room_ever_taken(machine: Machine, task: Int, bank: Int) -> Int {
  if not (0 <= task < machine.task_count() and 0 <= bank < machine.bank_sizes.size) { return 0 }
  if machine.saves(task, bank) > 0 { machine.bank_sizes[bank] } else { 0 }
}
