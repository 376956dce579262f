// What a run cost, worked out from the kernel's counters.
import ./kernel { Kernel }
import ./machine { Bank, Task }

pub data Cost {
  bytes_saved: Int = 0,
  bytes_restored: Int = 0,
  bytes_zeroed: Int = 0,
  traps: Int = 0,
  fetches: Int = 0,
  memory: Int = 0,
}

// A save is charged to the task whose values it keeps, even if another task's trap caused it.
pub fn Cost.of(kernel: Kernel, task: Task, bank: Bank) -> Cost {
  size = kernel.machine.bank_sizes[bank]
  saves = kernel.machine.saves(task, bank)
  loads = kernel.machine.loads(task, bank)
  Cost {
    bytes_saved: saves * size,
    bytes_restored: loads.restores * size,
    bytes_zeroed: loads.clears * size,
    traps: kernel.traps(task, bank),
    fetches: loads.fetches,
    memory: if saves > 0 { size } else { 0 },
  }
}

pub fn Cost.total(count: Size, part: fn(Size) -> Cost) -> Cost {
  var total = Cost {}
  for index in 0..count {
    cost = part(index)
    total.bytes_saved += cost.bytes_saved
    total.bytes_restored += cost.bytes_restored
    total.bytes_zeroed += cost.bytes_zeroed
    total.traps += cost.traps
    total.fetches += cost.fetches
    total.memory += cost.memory
  }

  total
}

// Zeroing a bank doesn't touch memory, so it moves nothing.
pub fn Cost.bytes_moved(self) -> Int { @bytes_saved + @bytes_restored }
