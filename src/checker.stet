// Makes the tasks' reads and writes, and checks every read against its own record of what that task
// wrote. The record knows nothing of cores or save areas.
import random
import ./kernel { Kernel }
import ./machine { Bank, Core, Task }
import ./workload { Span, Workload }

pub data WrongValue { task: Task, core: Core, bank: Bank, register: Int }

pub type Checker {
  register_bytes: List<Size>,     // by bank
  written: List<List<List<u8>>>,  // by task and bank, as far as the last register that was used
  seen: List<u8>,                 // room for the result of any read
  rng: random.Rng,
  pub readonly reads: Int,
}

pub fn Checker.new(workload: Workload) -> Checker {
  largest_bank = workload.banks.map(bank => bank.size_in_bytes()).max() else 0
  Checker {
    register_bytes: workload.banks.map(bank => bank.register_bytes),
    written: List.filled(workload.tasks.size, List.filled(workload.banks.size, List<u8>())),
    seen: List.filled(largest_bank, u8(0)),
    rng: random.new(0),
    reads: 0,
  }
}

pub fn Checker.write(
  edit self,
  edit kernel: Kernel,
  core: Core,
  task: Task,
  span: Span,
  value: u64?,
) {
  proved require kernel.is_at(task, :running(core))
  claim kernel.stages == old kernel.stages and kernel.machine.has_shape_of(old kernel.machine)

  edit bank = @written[task][span.bank]
  bank.grow_to(span.end, 0)
  edit bytes = bank[span.start..span.end]
  if value is some(given) {
    width = @register_bytes[span.bank]
    for at in 0..bytes.size by width { fill_lanes(edit bytes[at..at + width], given, step: 0) }
  } else {
    // A made-up value has to be a change even in a narrow register, or saves would depend on luck.
    first_byte = bytes[0]
    fill_lanes(edit bytes, @rng.next(), step: 1)
    if bytes[0] == first_byte { bytes[0] = ~first_byte }
  }

  kernel.write(core, task, span.bank, span.start, bytes)
}

pub fn Checker.read(edit self, edit kernel: Kernel, core: Core, task: Task, span: Span) {
  proved require kernel.is_at(task, :running(core))
  claim kernel.stages == old kernel.stages and kernel.machine.has_shape_of(old kernel.machine)

  edit bank = @written[task][span.bank]
  bank.grow_to(span.end, 0)
  expected = bank[span.start..span.end]
  edit seen = @seen[..expected.size]
  kernel.read(core, task, span.bank, span.start, edit seen)
  @reads += 1
  if seen == expected { return }

  var at = 0
  while seen[at] == expected[at] { at += 1 }
  register = (span.start + at) / @register_bytes[span.bank]
  fail WrongValue { task, core, bank: span.bank, register }
}

// Fills little-endian 64-bit lanes with `first`, `first + step` and so on. The last may be cut
// short.
fn fill_lanes(edit bytes: [u8], first: u64, step: u64) {
  var lane = first
  whole_lanes = bytes.size / 8
  for index in 0..whole_lanes {
    bytes.store_le64(index * 8, lane)
    lane = lane +% step
  }

  edit rest = bytes[whole_lanes * 8..]
  rest.copy_from(lane.le_bytes()[..rest.size])
}
