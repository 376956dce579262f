// Compares every cost with a slow model, which follows README.md a tick at a time and shares no
// code with the program. Each run also has all of its reads checked.
import random
import ./parser
import ./policy { Policy }
import ./scheduler

const bank_bytes = [16, 18]  // Each has two registers.

type Step = load(Int, Int) | store(Int, Int, Int?) | busy(Int) | pass | go(Int) | stop

data Plan { cores: Int, quantum: Int, at_least: Int, of_last: Int, tasks: List<(Int, List<Step>)> }

fn random_plan(seed: u32) -> Plan {
  var rng = random.new(seed)
  cores = rng.between(1, 3)
  of_last = rng.between(1, 4)
  tasks = List.filled_by(rng.between(1, 6), _ => {
    (rng.between(1, 6), List.filled_by(rng.between(1, 8), _ => random_step(edit rng, cores)))
  })

  Plan { cores, quantum: rng.between(1, 6), at_least: rng.between(0, of_last), of_last, tasks }
}

fn random_step(edit rng: random.Rng, cores: Int) -> Step {
  match rng.below(7) {
    0 | 1 => :load(rng.below(2), rng.below(2))
    2 => :store(rng.below(2), rng.below(2), rng.below(2))
    3 => :store(rng.below(2), rng.below(2), none)
    4 => :busy(rng.between(1, 9))
    5 => :pass
    else => :go(rng.below(cores))
  }
}

fn Plan.source(self) -> Text {
  var text = "cores {@cores}\nquantum {@quantum}\nhabit {@at_least} of {@of_last}\n"
  for bank, size in bank_bytes { text.add("bank b{bank} 2 x {size * 4}\n") }
  for task, (times, steps) in @tasks {
    text.add("task t{task}\nrepeat {times}\n")
    for step in steps {
      text.add(match step {
        :load(bank, register) => "read b{bank} {register}\n"
        :store(bank, register, none) => "write b{bank} {register}\n"
        :store(bank, register, some(value)) => "write b{bank} {register} {value}\n"
        :busy(ticks) => "work {ticks}\n"
        :pass => "yield\n"
        :go(core) => "move {core}\n"
        :stop => panic("only the model adds a stop")
      })
    }

    text.add("end\nend\n")
  }

  text
}

data Stint { core: Int, moved: Bool, used: List<Int> = [] }

data ModelBank {
  values: [Int; 2] = [0, 0],
  core: Int? = none,
  changed: Bool = false,
  cost: Cost = Cost {},
}

data ModelTask { ticks: List<Step>, banks: List<ModelBank>, stints: List<Stint> = [] }

// The task at the front of the queue is the one that runs.
data ModelCore { queue: List<Int> = [], is_switched_in: Bool = false, ticks_used: Int = 0 }

data Model {
  plan: Plan,
  policy: Str,
  tasks: List<ModelTask>,
  cores: List<ModelCore>,
  reads: Int = 0,
}

fn run_model(plan: Plan, policy: Str) -> Model {
  var model = Model { plan, policy, tasks: [], cores: List.filled(plan.cores, ModelCore {}) }
  for task, (times, steps) in plan.tasks {
    var ticks = List<Step>()
    for _ in 0..times {
      for step in steps {
        ticks.grow_by(if step is :busy(n) { n } else { 1 }, step)
      }
    }

    ticks.push(:stop)
    model.tasks.push(ModelTask { ticks, banks: List.filled(2, ModelBank {}) })
    model.cores[task % plan.cores].queue.push(task)
  }

  while model.cores.any(core => not core.queue.is_empty()) {
    for core in 0..plan.cores {
      if not model.cores[core].queue.is_empty() { model.tick(core) }
    }
  }

  model
}

fn Model.tick(edit self, core: Int) {
  if @cores[core].ticks_used == @plan.quantum {
    @cores[core].ticks_used = 0
    if @cores[core].queue.size > 1 { @requeue(core, core) }
  }

  task = @cores[core].queue[0]
  if not @cores[core].is_switched_in { @switch_in(core, task) }
  @cores[core].ticks_used += 1
  match @tasks[task].ticks.remove(0) {
    :load(bank, _) => {
      @use_bank(core, task, bank)
      @reads += 1
    }
    :store(bank, register, given) => {
      @use_bank(core, task, bank)
      edit state = @tasks[task].banks[bank]
      value = given else (state.values[register] + 2)  // Given values are 0 or 1.
      if value != state.values[register] { state.changed = true }
      state.values[register] = value
    }
    :busy(_) => {}
    :go(other) if other != core => @requeue(core, other)
    :pass | :go(_) => @cores[core].ticks_used = @plan.quantum
    :stop => {
      @cores[core] = ModelCore { queue: @cores[core].queue[1..] }
      for edit state in @tasks[task].banks { state.core = none }
    }
  }
}

fn Model.is_early(self, task: Int, happened: fn(Stint) -> Bool) -> Bool {
  is_habit = @tasks[task].stints.last_items(@plan.of_last).count(happened) >= @plan.at_least
  @policy == "eager" or (@policy == "adaptive" and is_habit)
}

fn Model.switch_in(edit self, core: Int, task: Int) {
  for bank in 0..2 {
    if @is_early(task, stint => stint.used.has(bank)) { @bring(core, task, bank) }
  }

  moved = @tasks[task].stints.last() is some(last) and last.core != core
  @tasks[task].stints.push(Stint { core, moved })
  @cores[core].is_switched_in = true
}

fn Model.requeue(edit self, from: Int, to: Int) {
  task = @cores[from].queue[0]
  @cores[from] = ModelCore { queue: @cores[from].queue[1..] }
  @cores[to].queue.push(task)
  if @is_early(task, stint => stint.moved) {
    for bank in 0..2 { @tasks[task].banks[bank].save(bank_bytes[bank]) }
  }
}

fn Model.use_bank(edit self, core: Int, task: Int, bank: Int) {
  edit user = @tasks[task]
  user.stints[user.stints.size - 1].used.push(bank)
  if user.banks[bank].core != core { user.banks[bank].cost.traps += 1 }
  @bring(core, task, bank)
}

fn Model.bring(edit self, core: Int, task: Int, bank: Int) {
  if @tasks[task].banks[bank].core == core { return }
  size = bank_bytes[bank]
  for edit other in @tasks {
    if other.banks[bank].core == core {
      other.banks[bank].save(size)
      other.banks[bank].core = none
    }
  }

  edit state = @tasks[task].banks[bank]
  if state.changed { state.cost.fetches += 1 }
  state.save(size)
  state.core = core
  if state.cost.memory > 0 {
    state.cost.bytes_restored += size
  } else {
    state.cost.bytes_zeroed += size
  }
}

fn ModelBank.save(edit self, size: Int) {
  if not @changed { return }
  @changed = false
  @cost.bytes_saved += size
  @cost.memory = size
}

test "every cost agrees with the model" (seed: u32) {
  plan = random_plan(seed)
  workload = parser.parse(plan.source())
  for policy in Policy.all {
    model = run_model(plan, policy.name)
    run = scheduler.run(workload, policy)
    expect run.reads == model.reads
    expect run.switches == model.tasks.sum(task => task.stints.size)
    expect run.moves == model.tasks.sum(task => task.stints.count(stint => stint.moved))
    for task, expected in model.tasks {
      expect run.kernel.machine.save_area_size(task)
        == expected.banks.sum(state => state.cost.memory)
      for bank, state in expected.banks {
        cost = Cost.of(run.kernel, task, bank)
        expect cost == state.cost
        if policy is :eager { expect cost.traps == 0 and cost.fetches == 0 }
      }
    }
  }
}
