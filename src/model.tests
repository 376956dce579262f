// Random workloads, and a slow model to compare the program with. The model follows README.md a
// tick at a time, and shares nothing with the program but the record that holds a cost.
import random
import ./cost { Cost }

// A made-up value that's narrower than 64 bits could be one that a script gives later, which the
// model can't foresee. So a narrow bank gets one kind of write or the other.
pub type Writes = given | made_up | both

pub data BankPlan { registers: Int, bits: Int, writes: Writes }

fn BankPlan.size(self) -> Int { @registers * @bits / 8 }

pub data Registers { bank: Int, first: Int, last: Int, spelling: Text }

// Each is named for its line in a workload, but for `exit`, which the model adds to every script.
pub type Step =
  | read(Registers)
  | write(Registers, Int?)
  | release(bank: Int)
  | work(Int)
  | yield
  | move(Int)
  | repeat(Int, List<Step>)
  | exit

pub data TaskPlan { on: Int?, steps: List<Step>, limit: Int? = none }

pub data PricePlan { what: Text, bank: Int?, cycles: Int, per: Int? }

// The settings start as README.md's defaults, and `settings` has the lines that change them.
pub data Plan {
  settings: Text = "",
  cores: Int = 1,
  quantum: Int = 100,
  at_least: Int = 2,
  of_last: Int = 3,
  banks: List<BankPlan> = [],
  tasks: List<TaskPlan> = [],
  prices: List<PricePlan> = [],
  may_release: Bool = false,
}

pub fn random_plan(seed: u32) -> Plan {
  var rng = random.new(seed), plan = Plan {}
  if rng.chance(0.8) {
    plan.cores = rng.between(1, 4)
    plan.settings.add("cores {plan.cores}\n")
  }

  if rng.chance(0.8) {
    plan.quantum = rng.between(1, 6)
    plan.settings.add("quantum {plan.quantum}\n")
  }

  // A long window only matters to a task with more stints than that.
  is_long = rng.chance(0.2)
  if is_long or rng.chance(0.8) {
    plan.of_last = if is_long { min(rng.between(5, 80), 64) } else { rng.between(1, 4) }
    plan.at_least = rng.between(0, plan.of_last)
    plan.settings.add("habit {plan.at_least} of {plan.of_last}\n")
  }

  plan.banks = List.filled_by(rng.between(0, 4), _ => random_bank(edit rng))
  plan.may_release = not plan.banks.is_empty() and rng.chance(0.5)
  for _ in 0..rng.between(1, if is_long { 3 } else { 6 }) {
    on: Int? = if rng.chance(0.5) { rng.below(plan.cores) } else { none }

    // The phases give a task time to form habits, and then to lose them.
    phases = List.filled_by(rng.between(1, 2), _ => if is_long {
      Step.repeat(rng.between(1, 80), random_steps(edit rng, plan, depth: 0) + [Step.yield])
    } else {
      Step.repeat(rng.between(1, 6), random_steps(edit rng, plan, depth: 2))
    })

    plan.tasks.push(TaskPlan { on, steps: if rng.chance(0.05) { [] } else { phases } })
  }

  plan
}

// Most prices are small, so that policies often tie, and waits often fall right on a limit.
pub fn random_priced_plan(seed: u32) -> Plan {
  var plan = random_plan(seed), rng = random.new(~seed)
  for what in ["save", "restore", "zero", "trap", "fetch"] {
    for bank in -1..plan.banks.size {
      if not rng.chance(if bank < 0 { 0.6 } else { 0.2 }) { continue }
      plan.prices.push(PricePlan {
        what,
        bank: if bank < 0 { none } else { bank },
        cycles: if rng.chance(0.03) { 1_000_000_000 } else { rng.below(5) },
        per: if what is "trap" | "fetch" { none } else { [1, 7, 8, 64, 1000][rng.below(5)] },
      })
    }
  }

  rng.shuffle(edit plan.prices)
  for edit task in plan.tasks {
    if not plan.prices.is_empty() and rng.chance(0.4) {
      task.limit = rng.below([10, 50, 1000][rng.below(3)])
    }
  }

  plan
}

fn random_bank(edit rng: random.Rng) -> BankPlan {
  bits = [8, 24, 64, 72, 512][rng.below(5)]
  writes: Writes = if bits >= 64 { :both } else if rng.chance(0.5) { :given } else { :made_up }
  BankPlan { registers: rng.between(1, 5), bits, writes }
}

fn random_steps(edit rng: random.Rng, plan: Plan, depth: Int) -> List<Step> {
  List.filled_by(rng.between(1, 2 + 3 * max(depth, 1)), _ => random_step(edit rng, plan, depth))
}

fn random_step(edit rng: random.Rng, plan: Plan, depth: Int) -> Step {
  if plan.may_release and rng.chance(0.15) { return :release(rng.below(plan.banks.size)) }
  match rng.between(if plan.banks.is_empty() { 4 } else { 0 }, 7) {
    0 | 1 => :read(random_registers(edit rng, plan))
    2 | 3 => {
      registers = random_registers(edit rng, plan)
      writes = plan.banks[registers.bank].writes
      is_given = writes is :given or (writes is :both and rng.chance(0.6))
      :write(registers, if is_given { rng.below(2) } else { none })
    }
    4 => :work(rng.between(1, if plan.quantum == 100 and depth == 2 { 150 } else { 9 }))
    5 => :yield
    6 if depth > 0 => :repeat(rng.between(1, 3), random_steps(edit rng, plan, depth - 1))
    else => :move(rng.below(plan.cores))
  }
}

fn random_registers(edit rng: random.Rng, plan: Plan) -> Registers {
  bank = rng.below(plan.banks.size)
  highest = plan.banks[bank].registers - 1
  first = rng.between(0, highest)
  last = rng.between(first, highest)
  match rng.below(4) {
    0 => Registers { bank, first: 0, last: highest, spelling: "b{bank} all" }
    1 => Registers { bank, first, last, spelling: "b{bank} {first}-{last}" }
    else => Registers { bank, first, last: first, spelling: "b{bank} {first}" }
  }
}

pub fn Plan.source(self) -> Text {
  var text = @settings
  for index, bank in @banks { text.add("bank b{index} {bank.registers} x {bank.bits}\n") }
  for index, task in @tasks {
    placing = task.on.map(core => " on {core}") else ""
    text.add("task t{index}{placing}\n{script(task.steps)}end\n")
    if task.limit is some(cycles) { text.add("limit t{index} {cycles}\n") }
  }

  for price in @prices {
    per = price.per.map(bytes => " per {bytes}") else ""
    target = price.bank.map(bank => " for b{bank}") else ""
    text.add("price {price.what} {price.cycles}{per}{target}\n")
  }

  text
}

fn script(steps: [Step]) -> Text {
  var text = ""
  for step in steps {
    text.add(match step {
      :read(registers) => "read {registers.spelling}\n"
      :write(registers, none) => "write {registers.spelling}\n"
      :write(registers, some(value)) => "write {registers.spelling} {value}\n"
      :release(bank) => "release b{bank}\n"
      :work(ticks) => "work {ticks}\n"
      :yield => "yield\n"
      :move(core) => "move {core}\n"
      :repeat(times, body) => "repeat {times}\n{script(body)}end\n"
      :exit => panic("only the model adds an exit")
    })
  }

  text
}

// What the task does in each of its ticks.
fn unroll(steps: [Step], edit ticks: Deque<Step>) {
  for step in steps {
    match step {
      :repeat(times, body) => for _ in 0..times { unroll(body, edit ticks) }
      :work(count) => for _ in 0..count { ticks.push_back(step) }
      else => ticks.push_back(step)
    }
  }
}

// One save, restore, zeroing, trap or fetch.
pub data Charge { bank: Int, cycles: Int, is_trapping: Bool }

fn Plan.charge(self, what: Str, bank: Int, is_trapping: Bool) -> Charge {
  own = @prices.first_where(price => price.what == what and price.bank == bank)
  general = @prices.first_where(price => price.what == what and price.bank is none)
  var cycles = 0
  if (own else general) is some(price) {
    size = @banks[bank].size()
    for _ in 0..size by (price.per else size) { cycles += price.cycles }
  }

  Charge { bank, cycles, is_trapping }
}

pub data Stint {
  core: Int,
  moved: Bool,
  limit: Int?,
  used: List<Int> = [],
  charges: List<Charge> = [],
}

pub fn Stint.wait(self) -> Int { @charges.sum(charge => charge.cycles) }
pub fn Stint.is_late(self) -> Bool { @limit is some(limit) and @wait() > limit }

pub data ModelBank {
  size: Int,
  values: List<Int>,
  core: Int? = none,
  is_dirty: Bool = false,
  is_saved: Bool = false,
  cost: Cost = Cost {},
}

pub data ModelTask {
  ticks: Deque<Step>,
  banks: List<ModelBank>,
  stints: List<Stint> = [],
  saves_on_moving: List<Charge> = [],  // for its next stint
  area_sizes: List<Int> = [],          // after each save
}

pub fn ModelTask.memory(self) -> Int { @area_sizes.max() else 0 }

// The task at the front of the queue is the one that runs.
pub data ModelCore {
  queue: List<Int> = [],
  is_switched_in: Bool = false,
  ticks_used: Int = 0,
  saves_on_stopping: List<Charge> = [],  // for the stint that takes over
}

pub data Model {
  plan: Plan,
  policy: Str,
  tasks: List<ModelTask>,
  cores: List<ModelCore>,
  movers: List<(Int, Int)> = [],  // the tasks that moved in this tick, each with its new core
  reads: Int = 0,
}

pub fn run_model(plan: Plan, policy: Str) -> Model {
  var model = Model { plan, policy, tasks: [], cores: List.filled(plan.cores, ModelCore {}) }
  banks =
    plan.banks.map(bank => ModelBank { size: bank.size(), values: List.filled(bank.registers, 0) })
  for index, task in plan.tasks {
    var ticks = Deque<Step>()
    unroll(task.steps, edit ticks)
    ticks.push_back(:exit)
    model.tasks.push(ModelTask { ticks, banks })
    model.cores[task.on else (index % plan.cores)].queue.push(index)
  }

  while model.cores.any(core => not core.queue.is_empty()) {
    for core in 0..plan.cores {
      if not model.cores[core].queue.is_empty() { model.tick(core) }
    }

    // A move takes the whole tick.
    for (task, core) in model.movers { model.cores[core].queue.push(task) }
    model.movers.clear()
  }

  model
}

fn Model.tick(edit self, core: Int) {
  if @cores[core].ticks_used == @plan.quantum {
    @cores[core].ticks_used = 0
    if @cores[core].queue.size > 1 { @requeue(core, core) }
  }

  task = @cores[core].queue[0]
  if not @cores[core].is_switched_in { @switch_in(core, task) }
  @cores[core].ticks_used += 1
  match @tasks[task].ticks.remove(0) {
    :read(registers) => {
      @use_bank(core, task, registers.bank)
      @reads += 1
    }
    :write(registers, given) => {
      @use_bank(core, task, registers.bank)
      edit state = @tasks[task].banks[registers.bank]
      for register in registers.first..=registers.last {
        value = given else (state.values[register] + 2)  // Given values are 0 or 1.
        if value != state.values[register] { state.is_dirty = true }
        state.values[register] = value
      }
    }
    :release(bank) => {
      edit state = @tasks[task].banks[bank]
      state.values.fill(0)
      state.is_dirty = false
      state.is_saved = false
      if state.core != core { state.core = none }
    }
    :work(_) => {}
    :repeat(_, _) => panic("repeats are unrolled")
    :move(other) if other != core => @requeue(core, other)
    :yield | :move(_) => @cores[core].ticks_used = @plan.quantum
    :exit => {
      @cores[core] = ModelCore { queue: @cores[core].queue[1..] }
      for edit state in @tasks[task].banks { state.core = none }
    }
  }
}

fn Model.is_early(self, task: Int, happened: fn(Stint) -> Bool) -> Bool {
  is_habit = @tasks[task].stints.last_items(@plan.of_last).count(happened) >= @plan.at_least
  @policy == "eager" or (@policy == "adaptive" and is_habit)
}

fn Model.switch_in(edit self, core: Int, task: Int) {
  var charges = replace(edit @tasks[task].saves_on_moving, [])
    + replace(edit @cores[core].saves_on_stopping, [])
  for bank in 0..@plan.banks.size {
    if @is_early(task, stint => stint.used.has(bank)) {
      for what in @load(core, task, bank) {
        charges.push(@plan.charge(what, bank, is_trapping: false))
      }
    }
  }

  moved = @tasks[task].stints.last() is some(last) and last.core != core
  @tasks[task].stints.push(Stint { core, moved, limit: @plan.tasks[task].limit, charges })
  @cores[core].is_switched_in = true
}

fn Model.requeue(edit self, from: Int, to: Int) {
  task = @cores[from].queue[0]
  @cores[from] = ModelCore { queue: @cores[from].queue[1..] }
  if to == from { @cores[to].queue.push(task) } else { @movers.push((task, to)) }
  if @is_early(task, stint => stint.moved) {
    for bank in 0..@plan.banks.size {
      if @tasks[task].banks[bank].core != from { continue }
      for what in @tasks[task].save(bank, for_core: from) {
        edit owed = if to == from {
          @cores[from].saves_on_stopping
        } else {
          @tasks[task].saves_on_moving
        }

        owed.push(@plan.charge(what, bank, is_trapping: false))
      }
    }
  }
}

fn Model.use_bank(edit self, core: Int, task: Int, bank: Int) {
  var done = List<Text>()
  if @tasks[task].banks[bank].core != core {
    @tasks[task].banks[bank].cost.traps += 1
    done.push("trap")
  }

  done += @load(core, task, bank)
  edit stints = @tasks[task].stints
  edit stint = stints[stints.size - 1]
  stint.used.push(bank)
  for what in done {
    stint.charges.push(@plan.charge(what, bank, is_trapping: true))
  }
}

// This and `save` return what they did, in the words of a price line.
fn Model.load(edit self, core: Int, task: Int, bank: Int) -> List<Text> {
  if @tasks[task].banks[bank].core == core { return [] }
  var done = List<Text>()
  for edit other in @tasks {
    if other.banks[bank].core == core {
      done += other.save(bank, for_core: core)
      other.banks[bank].core = none
    }
  }

  done += @tasks[task].save(bank, for_core: core)
  edit state = @tasks[task].banks[bank]
  state.core = core
  if state.is_saved {
    state.cost.bytes_restored += state.size
    done + ["restore"]
  } else {
    state.cost.bytes_zeroed += state.size
    done + ["zero"]
  }
}

fn ModelTask.save(edit self, bank: Int, for_core: Int) -> List<Text> {
  edit state = @banks[bank]
  if not state.is_dirty { return [] }
  is_fetch = state.core != for_core
  if is_fetch { state.cost.fetches += 1 }
  state.is_dirty = false
  state.is_saved = true
  state.cost.bytes_saved += state.size
  state.cost.memory = state.size
  @area_sizes.push(@banks.filter(other => other.is_saved).sum(saved => saved.size))
  if is_fetch { ["fetch", "save"] } else { ["save"] }
}

// The report for these policies, with one space between columns.
pub fn expected_report(plan: Plan, policies: [Str]) -> Text {
  models = policies.map(policy => run_model(plan, policy))
  switches = models[0].tasks.sum(task => task.stints.size)
  moves = models[0].tasks.sum(task => task.stints.count(stint => stint.moved))
  tasks = plan.tasks.size.with_noun("task", "tasks")
  cores = plan.cores.with_noun("core", "cores")
  events = "{switches.with_noun("switch", "switches")} and {moves.with_noun("move", "moves")}"
  reads = models[0].reads.with_noun("read", "reads")
  unpacked = plan.banks.sum(bank => bank.size()).with_commas()
  var text = """
    Ran {tasks} on {cores}, with {events}.
    Checked {reads} under each policy, and found no wrong value.
    Sizes are in bytes. Without packing, each task's memory would be {unpacked}.

    """

  headings = "moved saved restored zeroed traps fetches memory"
  text.add("\npolicy moved/switch {headings}\n")
  for model in models {
    costs = model.tasks.flat_map(task => task.banks.map(state => state.cost))
    moved = costs.sum(cost => cost.bytes_saved + cost.bytes_restored)
    memory = model.tasks.sum(task => task.memory())
    text.add("{model.policy} {quotient(moved, switches)} {sums(costs, memory)}\n")
  }

  text.add("\nbank policy {headings}\n")
  for bank in 0..plan.banks.size {
    for model in models {
      costs = model.tasks.map(task => task.banks[bank].cost)
      text.add("b{bank} {model.policy} {sums(costs, costs.sum(cost => cost.memory))}\n")
    }
  }

  text.add("\ntask policy {headings}\n")
  for task in 0..plan.tasks.size {
    for model in models {
      costs = model.tasks[task].banks.map(state => state.cost)
      text.add("t{task} {model.policy} {sums(costs, model.tasks[task].memory())}\n")
    }
  }

  if plan.prices.is_empty() { text } else { text + priced_tables(plan, models, switches) }
}

fn priced_tables(plan: Plan, models: [Model], switches: Int) -> Text {
  var text = "\npolicy cycles/switch cycles switching trapping worst late\n"
  for model in models {
    stints = model.stints()
    average = quotient(stints.sum(stint => stint.wait()), switches)
    text.add("{model.policy} {average} {wait_sums(stints)}\n")
  }

  text.add("\nbank policy cycles switching trapping\n")
  for bank in 0..plan.banks.size {
    for model in models {
      charges =
        model.stints().flat_map(stint => stint.charges.filter(charge => charge.bank == bank))
      text.add("b{bank} {model.policy} {cycle_sums(charges)}\n")
    }
  }

  text.add("\ntask policy cycles switching trapping worst late\n")
  for task in 0..plan.tasks.size {
    for model in models {
      text.add("t{task} {model.policy} {wait_sums(model.tasks[task].stints)}\n")
    }
  }

  text + "\nBest policy: {best_of(models)}.\n"
}

fn best_of(models: [Model]) -> Text {
  var names = "none within the limits", fewest: Int? = none
  for model in models {
    if model.stints().any(stint => stint.is_late()) { continue }
    cycles = model.stints().sum(stint => stint.wait())
    if fewest == cycles {
      names.add(", {model.policy}")
    } else if fewest is none or (fewest is some(least) and cycles < least) {
      names = model.policy
      fewest = cycles
    }
  }

  names
}

pub fn Model.stints(self) -> List<Stint> { @tasks.flat_map(task => task.stints) }

fn cycle_sums(charges: [Charge]) -> Text {
  figures = [
    charges.sum(charge => charge.cycles),
    charges.filter(charge => not charge.is_trapping).sum(charge => charge.cycles),
    charges.filter(charge => charge.is_trapping).sum(charge => charge.cycles),
  ]

  figures.map(figure => figure.with_commas()).join(" ")
}

fn wait_sums(stints: [Stint]) -> Text {
  worst = stints.map(stint => stint.wait()).max() else panic("every task has a stint")
  late = stints.count(stint => stint.is_late())
  "{cycle_sums(stints.flat_map(stint => stint.charges))} {worst.with_commas()} {late.with_commas()}"
}

// Rounds by the second decimal place, as one would by hand.
fn quotient(amount: Int, switches: Int) -> Text {
  hundredths = amount * 100 / switches
  digits = (hundredths / 10 + Int(hundredths % 10 >= 5)).zero_pad(2)
  "{digits[..digits.size - 1]}.{digits[digits.size - 1..]}"
}

fn sums(costs: [Cost], memory: Int) -> Text {
  figures = [
    costs.sum(cost => cost.bytes_saved + cost.bytes_restored),
    costs.sum(cost => cost.bytes_saved),
    costs.sum(cost => cost.bytes_restored),
    costs.sum(cost => cost.bytes_zeroed),
    costs.sum(cost => cost.traps),
    costs.sum(cost => cost.fetches),
    memory,
  ]

  figures.map(figure => figure.with_commas()).join(" ")
}
