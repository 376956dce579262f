// A slow model to compare the program with. It follows README.md a tick at a time, and shares
// nothing with the program but the record that holds a cost.
import ../cost { Cost }
import ./plan { Plan, Step }

// What the task does in each of its ticks.
fn unroll(steps: [Step], edit ticks: Deque<Step>) {
  for step in steps {
    match step {
      :repeat(times, body) => for _ in 0..times { unroll(body, edit ticks) }
      :work(count) => for _ in 0..count { ticks.push_back(step) }
      else => ticks.push_back(step)
    }
  }
}

// One save, restore, zeroing, trap or fetch.
pub data Charge { bank: Int, cycles: Int, is_trapping: Bool }

fn charge_for(plan: Plan, what: Str, bank: Int, is_trapping: Bool) -> Charge {
  own = plan.prices.first_where(price => price.what == what and price.bank == bank)
  general = plan.prices.first_where(price => price.what == what and price.bank is none)
  var cycles = 0
  if (own else general) is some(price) {
    size = plan.banks[bank].size()
    for _ in 0..size by (price.per else size) { cycles += price.cycles }
  }

  Charge { bank, cycles, is_trapping }
}

pub data Stint {
  core: Int,
  moved: Bool,
  limit: Int?,
  used: List<Int> = [],
  charges: List<Charge> = [],
}

pub fn Stint.wait(self) -> Int { @charges.sum(charge => charge.cycles) }
pub fn Stint.is_late(self) -> Bool { @limit is some(limit) and @wait() > limit }

pub data ModelBank {
  size: Int,
  values: List<Int>,
  core: Int? = none,
  is_dirty: Bool = false,
  is_saved: Bool = false,
  was_ever_saved: Bool = false,
  cost: Cost = Cost {},
}

pub data ModelTask {
  ticks: Deque<Step>,
  banks: List<ModelBank>,
  stints: List<Stint> = [],
  saves_on_moving: List<Charge> = [],  // for its next stint
  area_sizes: List<Int> = [],          // after each save
}

pub fn ModelTask.memory(self) -> Int { @area_sizes.max() else 0 }

// The task at the front of the queue is the one that runs.
pub data ModelCore {
  queue: List<Int> = [],
  is_switched_in: Bool = false,
  ticks_used: Int = 0,
  saves_on_stopping: List<Charge> = [],  // for the stint that takes over
}

pub data Model {
  plan: Plan,
  policy: Str,
  tasks: List<ModelTask>,
  cores: List<ModelCore>,
  movers: List<(Int, Int)> = [],  // the tasks that moved in this tick, each with its new core
  reads: Int = 0,
}

pub fn Model.stints(self) -> List<Stint> { @tasks.flat_map(task => task.stints) }
pub fn Model.memory(self) -> Int { @tasks.sum(task => task.memory()) }

pub fn Model.memory_of_bank(self, bank: Int) -> Int {
  @plan.banks[bank].size() * @tasks.count(task => task.banks[bank].was_ever_saved)
}

pub fn run_model(plan: Plan, policy: Str) -> Model {
  var model = Model { plan, policy, tasks: [], cores: List.filled(plan.cores, ModelCore {}) }
  banks =
    plan.banks.map(bank => ModelBank { size: bank.size(), values: List.filled(bank.registers, 0) })
  for index, task in plan.tasks {
    var ticks = Deque<Step>()
    unroll(task.steps, edit ticks)
    ticks.push_back(:exit)
    model.tasks.push(ModelTask { ticks, banks })
    model.cores[task.on else (index % plan.cores)].queue.push(index)
  }

  while model.cores.any(core => not core.queue.is_empty()) {
    for core in 0..plan.cores {
      if not model.cores[core].queue.is_empty() { model.tick(core) }
    }

    // A move takes the whole tick.
    for (task, core) in model.movers { model.cores[core].queue.push(task) }
    model.movers.clear()
  }

  model
}

fn Model.tick(edit self, core: Int) {
  if @cores[core].ticks_used == @plan.quantum {
    @cores[core].ticks_used = 0
    if @cores[core].queue.size > 1 { @requeue(core, core) }
  }

  task = @cores[core].queue[0]
  if not @cores[core].is_switched_in { @switch_in(core, task) }
  @cores[core].ticks_used += 1
  match @tasks[task].ticks.remove(0) {
    :read(registers) => {
      @use_bank(core, task, registers.bank)
      @reads += 1
    }
    :write(registers, given) => {
      @use_bank(core, task, registers.bank)
      edit state = @tasks[task].banks[registers.bank]
      for register in registers.first..=registers.last {
        value = given else (state.values[register] + 2)  // Given values are 0 or 1.
        if value != state.values[register] { state.is_dirty = true }
        state.values[register] = value
      }
    }
    :release(bank) => {
      edit state = @tasks[task].banks[bank]
      state.values.fill(0)
      state.is_dirty = false
      state.is_saved = false
      if state.core != core { state.core = none }
    }
    :work(_) => {}
    :repeat(_, _) => panic("repeats are unrolled")
    :move(other) if other != core => @requeue(core, other)
    :yield | :move(_) => @cores[core].ticks_used = @plan.quantum
    :exit => {
      @cores[core] = ModelCore { queue: @cores[core].queue[1..] }
      for edit state in @tasks[task].banks { state.core = none }
    }
  }
}

fn Model.is_early(self, task: Int, happened: fn(Stint) -> Bool) -> Bool {
  is_habit = @tasks[task].stints.last_items(@plan.of_last).count(happened) >= @plan.at_least
  @policy == "eager" or (@policy == "adaptive" and is_habit)
}

fn Model.switch_in(edit self, core: Int, task: Int) {
  var charges = replace(edit @tasks[task].saves_on_moving, [])
    + replace(edit @cores[core].saves_on_stopping, [])
  for bank in 0..@plan.banks.size {
    if @is_early(task, stint => stint.used.has(bank)) {
      for what in @load(core, task, bank) {
        charges.push(charge_for(@plan, what, bank, is_trapping: false))
      }
    }
  }

  moved = @tasks[task].stints.last() is some(last) and last.core != core
  @tasks[task].stints.push(Stint { core, moved, limit: @plan.tasks[task].limit, charges })
  @cores[core].is_switched_in = true
}

fn Model.requeue(edit self, from: Int, to: Int) {
  task = @cores[from].queue[0]
  @cores[from] = ModelCore { queue: @cores[from].queue[1..] }
  if to == from { @cores[to].queue.push(task) } else { @movers.push((task, to)) }
  if @is_early(task, stint => stint.moved) {
    for bank in 0..@plan.banks.size {
      if @tasks[task].banks[bank].core != from { continue }
      for what in @tasks[task].save(bank, for_core: from) {
        edit owed = if to == from {
          @cores[from].saves_on_stopping
        } else {
          @tasks[task].saves_on_moving
        }

        owed.push(charge_for(@plan, what, bank, is_trapping: false))
      }
    }
  }
}

fn Model.use_bank(edit self, core: Int, task: Int, bank: Int) {
  var done = List<Text>()
  if @tasks[task].banks[bank].core != core {
    @tasks[task].banks[bank].cost.traps += 1
    done.push("trap")
  }

  done += @load(core, task, bank)
  edit stints = @tasks[task].stints
  edit stint = stints[stints.size - 1]
  stint.used.push(bank)
  for what in done {
    stint.charges.push(charge_for(@plan, what, bank, is_trapping: true))
  }
}

// This and `save` return what they did, in the words of a price line.
fn Model.load(edit self, core: Int, task: Int, bank: Int) -> List<Text> {
  if @tasks[task].banks[bank].core == core { return [] }
  var done = List<Text>()
  for edit other in @tasks {
    if other.banks[bank].core == core {
      done += other.save(bank, for_core: core)
      other.banks[bank].core = none
    }
  }

  done += @tasks[task].save(bank, for_core: core)
  edit state = @tasks[task].banks[bank]
  state.core = core
  if state.is_saved {
    state.cost.bytes_restored += state.size
    done + ["restore"]
  } else {
    state.cost.bytes_zeroed += state.size
    done + ["zero"]
  }
}

fn ModelTask.save(edit self, bank: Int, for_core: Int) -> List<Text> {
  edit state = @banks[bank]
  if not state.is_dirty { return [] }
  is_fetch = state.core != for_core
  if is_fetch { state.cost.fetches += 1 }
  state.is_dirty = false
  state.is_saved = true
  state.was_ever_saved = true
  state.cost.bytes_saved += state.size
  @area_sizes.push(@banks.filter(other => other.is_saved).sum(saved => saved.size))
  if is_fetch { ["fetch", "save"] } else { ["save"] }
}
