// Runs a workload's scripts to their ends, with a round-robin queue on each core.
//
// The cores run in lockstep, and within a tick the lower core goes first. The clock jumps from one
// instruction or switch to the next, so idle cores, and `work` that nobody waits for, take no time
// to simulate. Saving and loading take no ticks, so every policy gets the same schedule.
import ./agenda { Agenda, Event }
import ./checker { Checker, carried_out_write }
import ./kernel { Kernel }
import ./ledger { Ledger }
import ./machine { Core, Machine, Task }
import ./policy { Policy }
import ./workload { Instruction, Workload }

pub data FinishedRun { kernel: Kernel, switches: Int, moves: Int, reads: Int }

// How far a task has got in its script. `work_left` is the rest of a `work` that was cut short.
type Progress { next: Size = 0, work_left: Int? = none, repeats_left: List<Int> = [] }

// `ticks_left` is what will be left of the turn at the core's next event.
type CoreState { running: Task? = none, waiting: Deque<Task> = Deque(), ticks_left: Int = 0 }

type Scheduler {
  kernel: Kernel,
  checker: Checker,
  cores: List<CoreState>,
  tasks: List<Progress>,
  agenda: Agenda,
  switches: Int = 0,
  moves: Int = 0,
}
  claim @checker.agrees_with(@kernel)
  claim every task, stage in @kernel.stages {
    if stage is :exited { @checker.keeps_nothing_of(task) }
  }
  claim every method { succeeds and @kernel.policy == old @kernel.policy }
  claim every method { succeeds and @kernel.ledger.has_terms_of(old @kernel.ledger) }
  claim every method {
    succeeds
      and @switches == old @switches + Kernel.switch_in.calls.size
      and @checker.reads == old @checker.reads + Kernel.read.calls.size
  }

  // The cores and the kernel agree about which task is running where.
  claim every core, state in @cores {
    if state.running is some(task) { @kernel.is_at(task, :running(core)) }
  }
  claim every task, stage in @kernel.stages {
    if stage is :running(core) { core < @cores.size and @cores[core].running == task }
  }

  // A task that's waiting isn't running, hasn't exited, and has just one place in one queue.
  claim every state in @cores {
    every task in state.waiting.items() { @kernel.is_at(task, :stopped) }
  }
  claim every a, first in @cores {
    every b, second in @cores {
      every i, task in first.waiting.items() {
        every j, other in second.waiting.items() { task != other or (a == b and i == j) }
      }
    }
  }

spec fn Scheduler.is_waiting(self, task: Int) -> Bool {
  any state in @cores {
    any other in state.waiting.items() { other == task }
  }
}

// The machine has the workload's shape, and has only changed or saved banks that a script writes.
pub spec fn follows(machine: Machine, workload: Workload) -> Bool {
  machine.task_count() == workload.tasks.size
    and machine.bank_sizes.size == workload.banks.size
    and every bank, shape in workload.banks {
      machine.bank_sizes[bank] == shape.registers * shape.register_bytes
        and every task, script in workload.tasks {
          script.writes_to(bank)
            or (machine.saves(task, bank) == 0 and not machine.is_dirty(task, bank))
        }
    }
}

// The checker, the machine and the ledger are all those of this workload.
spec fn Scheduler.follows(self, workload: Workload) -> Bool {
  @checker.register_bytes == workload.banks.map(bank => bank.register_bytes)
    and follows(@kernel.machine, workload)
    and @kernel.ledger.follows(workload)
}

// Would fail at the first read that wasn't what the task last wrote.
pub fn run(workload: Workload, policy: Policy) -> FinishedRun {
  claim succeeds and result.kernel.policy == policy and follows(result.kernel.machine, workload)
  claim succeeds and result.kernel.ledger.follows(workload)

  // A bank that a task never writes takes no room at any time, even if the task reads it. So its
  // peak is within the size of the banks that it does write.
  claim succeeds and every task, script in workload.tasks {
    sizes = result.kernel.machine.bank_sizes
    result.kernel.machine.memory(task)
      <= range_list(0, sizes.size).sum(bank => if script.writes_to(bank) { sizes[bank] } else { 0 })
  }

  claim succeeds
    and result.switches == Kernel.switch_in.calls.size
    and result.reads == Kernel.read.calls.size

  // Only a script's instructions read, write, release or exit.
  claim never uses Kernel.read except [Scheduler.execute]
  claim never uses Kernel.write except [Scheduler.execute]
  claim never uses Kernel.release except [Scheduler.execute]
  claim never uses Kernel.exit except [Scheduler.execute]

  var scheduler = Scheduler.new(workload, policy)
  while scheduler.agenda.first() is some(next) { scheduler.step(next, workload) }

  Scheduler { kernel, checker, switches, moves, .. } = take scheduler
  FinishedRun { kernel, switches, moves, reads: checker.reads }
}

fn Scheduler.new(workload: Workload, policy: Policy) -> Scheduler {
  claim result.follows(workload) and result.kernel.policy == policy
  claim result.switches == 0 and result.checker.reads == 0

  bank_sizes = workload.banks.map(bank => bank.size_in_bytes())
  var scheduler = Scheduler {
    kernel: Kernel.new(
      Machine.new(bank_sizes, workload.cores, workload.tasks.size),
      policy,
      workload.habit,
      Ledger.new(workload),
    ),
    checker: Checker.new(workload),
    cores: List.filled(workload.cores, CoreState {}),
    tasks: List.filled(workload.tasks.size, Progress {}),
    agenda: Agenda.new(workload.cores),
  }

  for task, script in workload.tasks {
    invariant every later in task..workload.tasks.size {
      scheduler.kernel.is_at(later, :stopped) and not scheduler.is_waiting(later)
    }

    scheduler.enqueue(task, Event { tick: 0, core: script.first_core })
  }

  scheduler
}

fn Scheduler.enqueue(edit self, task: Task, arrival: Event) {
  proved require @kernel.is_at(task, :stopped) and not @is_waiting(task)
  claim every other: Task {
    other == task or (old self).is_waiting(other) or not @is_waiting(other)
  }

  @cores[arrival.core].waiting.push_back(task)
  if @agenda.get(arrival.core) is none { @agenda.set(arrival) }
}

// Handles the earliest event, and replaces it with its core's next.
fn Scheduler.step(edit self, now: Event, workload: Workload) {
  proved require @follows(workload)
  claim @follows(workload)

  if now.hand_to is some(destination) {
    @migrate(now, destination)
    @preempt(destination, now.tick, workload.quantum)
    @agenda.set(Event { ..now, hand_to: none })
    return
  }

  if @cores[now.core].ticks_left == 0 { @begin_turn(now.core, workload.quantum) }
  task = @cores[now.core].running else {
    @cores[now.core] = CoreState {}
    @agenda.clear(now.core)
    return
  }

  next = @execute(now, task, workload)
  @agenda.set(next)
  @preempt(now.core, now.tick + 1, workload.quantum)
}

// A `work` is booked whole, however many turns it spans. If a task is waiting, this cuts it short
// at the first end of a turn from `earliest` on.
fn Scheduler.preempt(edit self, core: Core, earliest: i128, quantum: Int) {
  edit state = @cores[core]
  booked = @agenda.get(core) else panic("a core with a task isn't idle")
  if state.waiting.is_empty() or booked.tick <= earliest { return }

  turn_end = earliest + (booked.tick + state.ticks_left - earliest) % quantum
  if turn_end >= booked.tick { return }

  task = state.running else panic("only a running task's work is booked ahead")
  @tasks[task].put_back_work(Int(booked.tick - turn_end))
  state.ticks_left = 0
  @agenda.set(Event { tick: turn_end, core })
}

// If nobody is waiting, the running task keeps the core and there's no switch.
fn Scheduler.begin_turn(edit self, core: Core, quantum: Int) {
  claim @kernel.machine.only_moved_state(old @kernel.machine)

  edit state = @cores[core]
  state.ticks_left = quantum
  next = state.waiting.pop_front() else return
  if state.running is some(previous) {
    @kernel.switch_out(core, previous, waiter: next)
    state.waiting.push_back(previous)
  }

  state.running = next
  @kernel.switch_in(core, next)
  @switches += 1
}

// Runs the task's next instruction, and returns the core's next event.
fn Scheduler.execute(edit self, now: Event, task: Task, workload: Workload) -> Event {
  proved require @kernel.is_at(task, :running(now.core)) and @follows(workload)
  claim @follows(workload)
  spec next = workload.tasks[task].code[(old @tasks)[task].next]

  // The kernel is asked for just what the running task's script says, once.
  claim before Kernel.read(_, on, reader, bank, start, out) {
    on == now.core
      and reader == task
      and next is :read(span)
      and bank == span.bank
      and start == span.start
      and start + out.size == span.end
  }

  claim before Kernel.write(_, on, writer, bank, start, bytes) {
    on == now.core
      and writer == task
      and next is :write(span, _)
      and bank == span.bank
      and start == span.start
      and start + bytes.size == span.end
  }

  claim before Kernel.release(_, on, releaser, bank) {
    on == now.core and releaser == task and next == :release(bank)
  }

  claim before Kernel.exit(_, finished) { finished == task and next is :exit }
  claim Kernel.read.calls.size == Int(next is :read(_))
  claim Kernel.write.calls.size == Int(next is :write(_, _))
  claim Kernel.release.calls.size == Int(next is :release(_))
  claim Kernel.exit.calls.size == Int(next is :exit)

  // A write or a release changes the registers that it names, and nothing else changes a live
  // task's values.
  claim match next {
    :write(span, value) => carried_out_write(
      old @kernel.machine,
      @kernel.machine,
      task,
      span,
      value,
      @checker.register_bytes,
    )
    :release(bank) => @kernel.machine.has_released(old @kernel.machine, task, bank)
    :exit => @kernel.machine.only_discarded(old @kernel.machine, task)
    else => @kernel.machine.only_moved_state(old @kernel.machine)
  }

  // No other task's place in its script is disturbed.
  claim every other, progress in old @tasks { other == task or @tasks[other] == progress }

  core = now.core
  edit progress = @tasks[task]
  instruction = workload.tasks[task].code[progress.next]
  progress.next += 1
  var ticks = 1, ends_turn = false, hand_to: Core? = none
  match instruction {
    :read(span) => @checker.read(edit @kernel, core, task, span)
    :write(span, value) => @checker.write(edit @kernel, core, task, span, value)
    :release(bank) => @checker.release(edit @kernel, core, task, bank)
    :work(total) => ticks = progress.work_left.take() else total
    :yield_core => ends_turn = true
    :move_to(destination) => {
      if destination != core { hand_to = destination }
      ends_turn = true
    }
    :exit => {
      @checker.exit(edit @kernel, task)
      @cores[core].running = none
      ends_turn = true
    }
    :repeat(times) => {
      progress.repeats_left.push(times)
      ticks = 0
    }
    :end_repeat(body_start) => {
      progress.end_repeat(body_start)
      ticks = 0
    }
  }

  // Work that outlasts the turn runs on into new ones, unless `preempt` stops it.
  left = if ends_turn { 0 } else { @cores[core].ticks_left - ticks }
  @cores[core].ticks_left = if left < 0 { left.floor_mod(workload.quantum) } else { left }
  Event { tick: now.tick + ticks, core, hand_to }
}

fn Scheduler.migrate(edit self, now: Event, destination: Core) {
  claim @kernel.machine.only_moved_state(old @kernel.machine)

  task = @cores[now.core].running.take() else panic("a task keeps its core until it's handed over")
  @kernel.switch_out(now.core, task, waiter: task)
  @moves += 1
  @enqueue(task, Event { tick: now.tick, core: destination })
}

// Makes the `work` that has just been run the next instruction again.
fn Progress.put_back_work(edit self, ticks: Int) {
  @next -= 1
  @work_left = ticks
}

fn Progress.end_repeat(edit self, body_start: Size) {
  left = @repeats_left.pop() else panic("the parser pairs each end with a repeat")
  if left > 1 {
    @repeats_left.push(left - 1)
    @next = body_start
  }
}
