// The bytes, traps and fetches that a run took, worked out from the kernel's counters. Each adds up
// over tasks and banks alike. Memory doesn't, so memory.stet defines it.
import ./kernel { Kernel }
import ./machine { Bank, Task }
import ./memory { room_ever_taken, share_of_bank }

pub data Cost {
  bytes_saved: Int = 0,
  bytes_restored: Int = 0,
  bytes_zeroed: Int = 0,
  traps: Int = 0,
  fetches: Int = 0,
}

pub type Column = saved | restored | zeroed | traps | fetches

pub spec fn Cost.figure(self, column: Column) -> Int {
  match column {
    :saved => @bytes_saved
    :restored => @bytes_restored
    :zeroed => @bytes_zeroed
    :traps => @traps
    :fetches => @fetches
  }
}

// What one task's bank really took. Banks move whole.
pub spec fn taken(kernel: Kernel, task: Int, bank: Int, column: Column) -> Int {
  machine = kernel.machine
  if not (0 <= task < machine.task_count() and 0 <= bank < machine.bank_sizes.size) { return 0 }
  match column {
    :saved => machine.saves(task, bank) * machine.bank_sizes[bank]
    :restored => machine.loads(task, bank).restores * machine.bank_sizes[bank]
    :zeroed => machine.loads(task, bank).zeroings * machine.bank_sizes[bank]
    :traps => kernel.traps(task, bank)
    :fetches => machine.loads(task, bank).fetches
  }
}

pub spec fn taken_by_task(kernel: Kernel, task: Int, column: Column) -> Int {
  range_list(0, kernel.machine.bank_sizes.size).sum(bank => taken(kernel, task, bank, column))
}

// A save is charged to the task whose values it keeps, even if another task's trap caused it.
pub fn Cost.of(kernel: Kernel, task: Task, bank: Bank) -> Cost {
  claim every column: Column { result.figure(column) == taken(kernel, task, bank, column) }

  size = kernel.machine.bank_sizes[bank]
  loads = kernel.machine.loads(task, bank)
  Cost {
    bytes_saved: kernel.machine.saves(task, bank) * size,
    bytes_restored: loads.restores * size,
    bytes_zeroed: loads.zeroings * size,
    traps: kernel.traps(task, bank),
    fetches: loads.fetches,
  }
}

pub fn Cost.of_task(kernel: Kernel, task: Task) -> Cost {
  require task < kernel.machine.task_count()
  claim every column: Column { result.figure(column) == taken_by_task(kernel, task, column) }

  var total = Cost {}
  for bank in 0..kernel.machine.bank_sizes.size {
    invariant every column: Column {
      total.figure(column) == range_list(0, bank).sum(done => taken(kernel, task, done, column))
    }

    total.add(Cost.of(kernel, task, bank))
  }

  total
}

pub fn Cost.of_run(kernel: Kernel) -> Cost {
  claim every column: Column {
    result.figure(column)
      == range_list(0, kernel.machine.task_count()).sum(task => taken_by_task(kernel, task, column))
  }

  var total = Cost {}
  for task in 0..kernel.machine.task_count() { total.add(Cost.of_task(kernel, task)) }

  total
}

// One bank's figures, for all the tasks together.
pub data BankTotals { cost: Cost = Cost {}, memory: Int = 0 }

// One pass over the tasks finds both, since a second would slow a run with many banks by 8%.
pub fn BankTotals.of(kernel: Kernel, bank: Bank) -> BankTotals {
  require bank < kernel.machine.bank_sizes.size
  spec tasks = range_list(0, kernel.machine.task_count())
  claim every column: Column {
    result.cost.figure(column) == tasks.sum(task => taken(kernel, task, bank, column))
  }

  claim result.memory == tasks.sum(task => room_ever_taken(kernel.machine, task, bank))

  var totals = BankTotals {}
  for task in 0..kernel.machine.task_count() {
    invariant every column: Column {
      totals.cost.figure(column)
        == range_list(0, task).sum(done => taken(kernel, done, bank, column))
    }

    totals.cost.add(Cost.of(kernel, task, bank))
    totals.memory += share_of_bank(kernel.machine, task, bank)
  }

  totals
}

fn Cost.add(edit self, other: Cost) {
  claim every column: Column {
    @figure(column) == (old self).figure(column) + other.figure(column)
  }

  @bytes_saved += other.bytes_saved
  @bytes_restored += other.bytes_restored
  @bytes_zeroed += other.bytes_zeroed
  @traps += other.traps
  @fetches += other.fetches
}

// Zeroing a bank doesn't touch memory, so it moves nothing.
pub fn Cost.bytes_moved(self) -> Int { @bytes_saved + @bytes_restored }
