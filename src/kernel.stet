// The kernel's task switch and trap handler, which apply a policy to the machine.
import ./ledger { Ledger, Spent }
import ./machine { Bank, Core, Machine, Task }
import ./policy { Habit, History, Policy }

type BankUse { history: History = History.new(), traps: Int = 0 }

type TaskRecord { banks: List<BankUse>, last_core: Core? = none, moves: History = History.new() }

pub type Stage = stopped | running(Core) | exited

// The scheduler has to prove that it calls each operation at the right stage. So a task only uses a
// bank on the core where it's switched in, and is never heard from after its exit.
pub type Kernel {
  pub readonly machine: Machine,
  pub readonly policy: Policy,
  pub readonly ledger: Ledger,
  habit: Habit,
  tasks: List<TaskRecord>,
  pub readonly stages: ProofOnly<List<Stage>>,  // by task
}
  claim @tasks.size == @machine.task_count() and @stages.size == @machine.task_count()
  claim every record in @tasks { record.banks.size == @machine.bank_sizes.size }

  // Eager keeps all of a running task's banks on its core, and leaves no other task's dirty. So it
  // never traps or fetches.
  claim if @policy is :eager {
    every task, stage in @stages {
      every bank in 0..@machine.bank_sizes.size {
        @tasks[task].banks[bank].traps == 0
          and @machine.loads(task, bank).fetches == 0
          and if stage is :running(core) {
            @machine.core_of(task, bank) == core
          } else {
            not @machine.is_dirty(task, bank)
          }
      }
    }
  }

  claim every task, stage in @stages {
    if stage is :exited { @machine.keeps_nothing_of(task) }
  }
  claim is_paid_up(@ledger, @machine, @tasks)

  claim every method { @ledger.has_terms_of(old @ledger) }
  claim every method {
    @policy == old @policy and @machine.counted_every_load(old @machine)
  }
  claim every method except [switch_in, switch_out, exit] { @stages == old @stages }
  claim every method except [release, exit] { @machine.kept_every_save(old @machine) }
  claim every method { @machine.tracked_every_peak(old @machine) }
  claim every method except [touch, read, write] { @took_no_trap(old self) }

// Each bank's cycles are exactly what its saves, restores, zeroings, fetches and traps cost.
spec fn is_paid_up(ledger: Ledger, machine: Machine, tasks: [TaskRecord]) -> Bool {
  ledger.rates.size == machine.bank_sizes.size and every bank, rates in ledger.rates {
    ledger.cycles_of(bank)
      == rates.save * machine.total(bank, :saves)
        + rates.restore * machine.total(bank, :restores)
        + rates.zero * machine.total(bank, :zeroings)
        + rates.fetch * machine.total(bank, :fetches)
        + rates.trap * tasks.sum(record => record.banks[bank].traps)
  }
}

pub spec fn Kernel.is_at(self, task: Int, stage: Stage) -> Bool {
  0 <= task < @stages.size and @stages[task] == stage
}

spec fn Kernel.took_no_trap(self, before: Kernel) -> Bool {
  every t in 0..@machine.task_count() {
    every b in 0..@machine.bank_sizes.size { @traps(t, b) == before.traps(t, b) }
  }
}

// This use of a bank took one trap if the core didn't hold it for the task, and no other took any.
spec fn Kernel.counted_trap(self, before: Kernel, core: Core, task: Task, bank: Bank) -> Bool {
  was_missing = not before.machine.is_loaded(core, task, bank)
  every t in 0..@machine.task_count() {
    every b in 0..@machine.bank_sizes.size {
      @traps(t, b) == before.traps(t, b) + Int(t == task and b == bank and was_missing)
    }
  }
}

pub fn Kernel.new(
  take machine: Machine,
  policy: Policy,
  habit: Habit,
  take ledger: Ledger,
) -> Kernel {
  proved require machine.is_unused() and ledger.rates.size == machine.bank_sizes.size
  proved require every spent in ledger.banks { spent == Spent {} }
  claim identical(result.ledger, old ledger)
  claim identical(result.machine, old machine) and result.policy == policy
  claim every stage in result.stages { stage is :stopped }
  claim every task in 0..result.machine.task_count() {
    every bank in 0..result.machine.bank_sizes.size { result.traps(task, bank) == 0 }
  }

  record = TaskRecord { banks: List.filled(machine.bank_sizes.size, BankUse {}) }
  tasks = List.filled(machine.task_count(), record)
  spec stages = tasks.map(_ => Stage.stopped)
  Kernel { machine, policy, ledger, habit, tasks, stages: proof_only(stages) }
}

pub fn Kernel.traps(self, task: Task, bank: Bank) -> Int { @tasks[task].banks[bank].traps }

pub fn Kernel.switch_in(edit self, core: Core, task: Task) {
  require core < @machine.core_count() and task < @machine.task_count()
  proved require @is_at(task, :stopped) and every stage in @stages { stage != :running(core) }
  claim @stages == (old @stages).with_item_at(task, :running(core))
  claim @machine.only_moved_state(old @machine)
  claim @machine.counted_every_fetch(old @machine, core)
  claim if @policy is :lazy { identical(@machine, old @machine) }

  @stages = proof_only(@stages.with_item_at(task, :running(core)))
  edit record = @tasks[task]
  record.moves.begin_stint()
  if record.last_core is some(last) and last != core { record.moves.mark() }
  record.last_core = core

  for bank in 0..@machine.bank_sizes.size {
    invariant is_paid_up(@ledger, @machine, @tasks) and @ledger.has_terms_of(old @ledger)
    invariant @machine.counted_every_load(old @machine)
    invariant @machine.counted_every_fetch(old @machine, core)
    invariant every t in 0..@machine.task_count() {
      every b in bank..@machine.bank_sizes.size { @machine.left_alone(old @machine, t, b) }
    }

    invariant if @policy is :eager {
      every t in 0..@machine.task_count() {
        every b in 0..bank {
          @machine.loads(t, b).fetches == 0
            and if t == task {
              @machine.core_of(t, b) == core
            } else if @stages[t] is :running(other) {
              @machine.core_of(t, b) == other
            } else {
              not @machine.is_dirty(t, b)
            }
        }
      }
    }

    edit history = record.banks[bank].history
    if @policy.acts_early(history, @habit) {
      @ledger.charge(task, bank, :switching, @machine.load(core, task, bank))
    }

    history.begin_stint()
  }
}

// The next stint of `waiter` waits for whatever is saved.
pub fn Kernel.switch_out(edit self, core: Core, task: Task, waiter: Task) {
  require core < @machine.core_count() and task < @machine.task_count()
  proved require @is_at(task, :running(core))
  claim @stages == (old @stages).with_item_at(task, :stopped)
  claim @machine.only_moved_state(old @machine)
  claim @machine.counted_every_fetch(old @machine, core)
  claim if @policy is :lazy { identical(@machine, old @machine) }

  @stages = proof_only(@stages.with_item_at(task, :stopped))
  @ledger.end_stint(task)
  if not @policy.acts_early(@tasks[task].moves, @habit) { return }

  // Saving early is meant to spare a fetch, and saving a bank that's on another core would be one.
  for bank in 0..@machine.bank_sizes.size {
    if @machine.is_loaded(core, task, bank) {
      @ledger.charge(waiter, bank, :switching, @machine.save(task, bank))
    }
  }
}

pub fn Kernel.exit(edit self, task: Task) {
  require task < @machine.task_count()
  proved require @stages.get(task) is some(:running(_))
  claim @stages == (old @stages).with_item_at(task, :exited)
  claim @machine.only_discarded(old @machine, task)

  @stages = proof_only(@stages.with_item_at(task, :exited))
  @machine.exit(task)
}

// This isn't a use of the bank, so it never traps, and leaves the task's habits as they are.
pub fn Kernel.release(edit self, core: Core, task: Task, bank: Bank) {
  require @machine.has(core, task, bank)
  proved require @is_at(task, :running(core))
  claim @machine.has_released(old @machine, task, bank)
  claim identical(@ledger, old @ledger) and identical(@tasks, old @tasks)
  claim @machine.is_loaded(core, task, bank) == (old @machine).is_loaded(core, task, bank)
  claim @machine.core_of(task, bank) is none or @machine.core_of(task, bank) == core

  @machine.release(core, task, bank)
}

// A bank is only enabled for the task whose values it holds. Any other task's use of it traps.
fn Kernel.touch(edit self, core: Core, task: Task, bank: Bank) {
  require @machine.has(core, task, bank)
  proved require @is_at(task, :running(core))
  claim @machine.only_moved_state(old @machine) and @machine.is_loaded(core, task, bank)
  claim @counted_trap(old self, core, task, bank)
  claim @machine.counted_every_fetch(old @machine, core)

  edit bank_use = @tasks[task].banks[bank]
  bank_use.history.mark()
  if not @machine.is_loaded(core, task, bank) {
    bank_use.traps += 1
    @ledger.charge(task, bank, :trapping, @machine.load(core, task, bank))
  }
}

// Fills `out` from the bank, for an instruction of this task that's running on this core.
pub fn Kernel.read(edit self, core: Core, task: Task, bank: Bank, start: Size, edit out: [u8]) {
  require @machine.has(core, task, bank)
  proved require @is_at(task, :running(core))
  claim @machine.only_moved_state(old @machine)
  claim every at, byte in out { byte == (old @machine).value(task, bank, start + at) }
  claim @counted_trap(old self, core, task, bank)
  claim @machine.counted_every_fetch(old @machine, core)

  @touch(core, task, bank)
  out.copy_from(@machine.read(core, bank)[start..start + out.size])
}

pub fn Kernel.write(edit self, core: Core, task: Task, bank: Bank, start: Size, bytes: [u8]) {
  require @machine.has(core, task, bank)
  proved require @is_at(task, :running(core))
  claim @machine.has_shape_of(old @machine)
  claim @machine.has_written(old @machine, task, bank, start, bytes)
  claim @counted_trap(old self, core, task, bank)
  claim @machine.counted_every_fetch(old @machine, core)

  // Only the bank that's written can turn dirty, and only if one of its bytes changes.
  claim every t in 0..@machine.task_count() {
    every b in 0..@machine.bank_sizes.size {
      (t == task and b == bank) or @machine.saved_only_if_dirty(old @machine, t, b)
    }
  }

  claim if @machine.keeps_values_of(old @machine) {
    @machine.saved_only_if_dirty(old @machine, task, bank)
  }

  claim @machine.saves(task, bank)
    <= (old @machine).saves(task, bank) + Int((old @machine).is_dirty(task, bank))

  @touch(core, task, bank)
  @machine.write(core, task, bank, start, bytes)
}
