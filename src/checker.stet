// Makes the tasks' reads, writes and releases, and checks every read against its own record of what
// that task wrote. The record knows nothing of cores or save areas. A write's bytes come from
// values.stet, so the checker also keeps each task's place in its sequence of made-up values.
import ./kernel { Kernel }
import ./machine { Bank, Core, Machine, Task }
import ./values { Sequence, fill_registers, lane_byte }
import ./workload { Span, Workload }

pub data WrongValue { task: Task, core: Core, bank: Bank, register: Int }

pub type Checker {
  pub readonly register_bytes: List<Size>,  // by bank
  written: List<List<List<u8>>>,  // by task and bank, as far as the last register that was used
  seen: List<u8>,  // room for the result of a read
  sequences: List<Sequence>,  // by task
  pub readonly reads: Int,
}

// What the task last wrote to this byte of the bank, or 0 if it has written nothing there since it
// began or last released the bank.
pub spec fn Checker.last_written(self, task: Int, bank: Int, at: Int) -> u8 {
  banks = @written.get(task) else return 0
  bytes = banks.get(bank) else return 0
  bytes.get(at) else 0
}

pub spec fn Checker.keeps_nothing_of(self, task: Int) -> Bool {
  banks = @written.get(task) else return true
  every bytes in banks { bytes.size == 0 }
}

// Each task that hasn't exited has exactly the values that it last wrote.
pub spec fn Checker.agrees_with(self, kernel: Kernel) -> Bool {
  every task, stage in kernel.stages {
    stage is :exited or every bank, size in kernel.machine.bank_sizes {
      every at in 0..size {
        @last_written(task, bank, at) == kernel.machine.value(task, bank, at)
      }
    }
  }
}

pub fn Checker.new(workload: Workload) -> Checker {
  claim result.register_bytes == workload.banks.map(bank => bank.register_bytes)
  claim every task: Int {
    every bank: Int {
      every at: Int { result.last_written(task, bank, at) == 0 }
    }
  }

  Checker {
    register_bytes: workload.banks.map(bank => bank.register_bytes),
    written: List.filled(workload.tasks.size, List.filled(workload.banks.size, List<u8>())),
    seen: [],
    sequences: List.filled(workload.tasks.size, Sequence.new()),
    reads: 0,
  }
}

// The task's registers hold the value, or have changed if none was given. No other byte has
// changed.
pub spec fn carried_out_write(
  before: Machine,
  after: Machine,
  task: Task,
  span: Span,
  value: u64?,
  register_bytes: [Size],
) -> Bool {
  every t in 0..after.task_count() {
    every b, size in after.bank_sizes {
      every at in 0..size {
        if not (t == task and b == span.bank and span.start <= at < span.end) {
          after.value(t, b, at) == before.value(t, b, at)
        } else if value is some(given) {
          after.value(t, b, at) == lane_byte(given, register_bytes.get(b) else 0, at - span.start)
        } else {
          at > span.start or after.value(t, b, at) != before.value(t, b, at)
        }
      }
    }
  }
}

pub fn Checker.write(
  edit self,
  edit kernel: Kernel,
  core: Core,
  task: Task,
  span: Span,
  value: u64?,
) {
  proved require kernel.is_at(task, :running(core))
  claim kernel.stages == old kernel.stages and kernel.machine.has_shape_of(old kernel.machine)
  claim @register_bytes == old @register_bytes
  claim if (old self).agrees_with(old kernel) {
    @agrees_with(kernel)
      and carried_out_write(old kernel.machine, kernel.machine, task, span, value, @register_bytes)
  }

  claim every t in 0..kernel.machine.task_count() {
    every b in 0..kernel.machine.bank_sizes.size {
      (t == task and b == span.bank) or kernel.machine.saved_only_if_dirty(old kernel.machine, t, b)
    }
  }

  edit bank = @written[task][span.bank]
  bank.grow_to(span.end, 0)
  edit bytes = bank[span.start..span.end]
  if value is some(given) {
    fill_registers(edit bytes, @register_bytes[span.bank], given)
  } else {
    @sequences[task].make_up(edit bytes)
  }

  kernel.write(core, task, span.bank, span.start, bytes)
}

pub fn Checker.release(edit self, edit kernel: Kernel, core: Core, task: Task, bank: Bank) {
  proved require kernel.is_at(task, :running(core))
  claim kernel.stages == old kernel.stages and @register_bytes == old @register_bytes
  claim kernel.machine.has_released(old kernel.machine, task, bank)
  claim if (old self).agrees_with(old kernel) { @agrees_with(kernel) }

  @written[task][bank].clear()
  kernel.release(core, task, bank)
}

pub fn Checker.exit(edit self, edit kernel: Kernel, task: Task) {
  proved require kernel.stages.get(task) is some(:running(_))
  claim kernel.stages == (old kernel.stages).with_item_at(task, :exited)
  claim kernel.machine.only_discarded(old kernel.machine, task)
  claim @register_bytes == old @register_bytes
  claim if (old self).agrees_with(old kernel) { @agrees_with(kernel) }
  claim @keeps_nothing_of(task) and @seen.size == 0

  @written[task] = []
  @seen = []  // It still has the last read's bytes, which may be this task's values.
  kernel.exit(task)
}

pub fn Checker.read(edit self, edit kernel: Kernel, core: Core, task: Task, span: Span) {
  proved require kernel.is_at(task, :running(core))
  claim kernel.stages == old kernel.stages and kernel.machine.has_shape_of(old kernel.machine)
  claim if (old self).agrees_with(old kernel) { succeeds and @agrees_with(kernel) }
  claim @register_bytes == old @register_bytes
    and kernel.machine.only_moved_state(old kernel.machine)

  // The check lets no wrong byte through.
  claim if succeeds {
    every at in span.start..span.end {
      @seen[at - span.start] == (old self).last_written(task, span.bank, at)
        and @seen[at - span.start] == (old kernel).machine.value(task, span.bank, at)
    }
  }

  edit bank = @written[task][span.bank]
  bank.grow_to(span.end, 0)
  expected = bank[span.start..span.end]
  @seen.grow_to(expected.size, 0)
  edit seen = @seen[..expected.size]
  kernel.read(core, task, span.bank, span.start, edit seen)
  @reads += 1
  if seen == expected { return }

  var at = 0
  while seen[at] == expected[at] { at += 1 }
  register = (span.start + at) / @register_bytes[span.bank]
  fail WrongValue { task, core, bank: span.bank, register }
}
