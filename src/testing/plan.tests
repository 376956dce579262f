// Draws random workloads. A Plan is one as the slow model takes it, and `source` writes it out for
// the program.
import random

// A made-up value that's narrower than 64 bits could be one that a script gives later, which the
// model can't foresee. So a narrow bank gets one kind of write or the other.
pub type Writes = given | made_up | both

pub data BankPlan { registers: Int, bits: Int, writes: Writes }

pub fn BankPlan.size(self) -> Int { @registers * @bits / 8 }

pub data Registers { bank: Int, first: Int, last: Int, spelling: Text }

// Each is named for its line in a workload, but for `exit`, which the model adds to every script.
pub type Step =
  | read(Registers)
  | write(Registers, Int?)
  | release(bank: Int)
  | work(Int)
  | yield
  | move(Int)
  | repeat(Int, List<Step>)
  | exit

pub data TaskPlan { on: Int?, steps: List<Step>, limit: Int? = none }

pub data PricePlan { what: Text, bank: Int?, cycles: Int, per: Int? }

// The settings start as README.md's defaults, and `settings` has the lines that change them.
pub data Plan {
  settings: Text = "",
  cores: Int = 1,
  quantum: Int = 100,
  at_least: Int = 2,
  of_last: Int = 3,
  banks: List<BankPlan> = [],
  tasks: List<TaskPlan> = [],
  prices: List<PricePlan> = [],
  may_release: Bool = false,
}

pub fn random_plan(seed: u32) -> Plan {
  var rng = random.new(seed), plan = Plan {}
  if rng.chance(0.8) {
    plan.cores = rng.between(1, 4)
    plan.settings.add("cores {plan.cores}\n")
  }

  if rng.chance(0.8) {
    plan.quantum = rng.between(1, 6)
    plan.settings.add("quantum {plan.quantum}\n")
  }

  // A long window only matters to a task with more stints than that.
  is_long = rng.chance(0.2)
  if is_long or rng.chance(0.8) {
    plan.of_last = if is_long { min(rng.between(5, 80), 64) } else { rng.between(1, 4) }
    plan.at_least = rng.between(0, plan.of_last)
    plan.settings.add("habit {plan.at_least} of {plan.of_last}\n")
  }

  plan.banks = List.filled_by(rng.between(0, 4), _ => random_bank(edit rng))
  plan.may_release = not plan.banks.is_empty() and rng.chance(0.5)
  for _ in 0..rng.between(1, if is_long { 3 } else { 6 }) {
    on: Int? = if rng.chance(0.5) { rng.below(plan.cores) } else { none }

    // The phases give a task time to form habits, and then to lose them.
    phases = List.filled_by(rng.between(1, 2), _ => if is_long {
      Step.repeat(rng.between(1, 80), random_steps(edit rng, plan, depth: 0) + [Step.yield])
    } else {
      Step.repeat(rng.between(1, 6), random_steps(edit rng, plan, depth: 2))
    })

    plan.tasks.push(TaskPlan { on, steps: if rng.chance(0.05) { [] } else { phases } })
  }

  plan
}

// Most prices are small, so that policies often tie, and waits often fall right on a limit.
pub fn random_priced_plan(seed: u32) -> Plan {
  var plan = random_plan(seed), rng = random.new(~seed)
  for what in ["save", "restore", "zero", "trap", "fetch"] {
    for bank in -1..plan.banks.size {
      if not rng.chance(if bank < 0 { 0.6 } else { 0.2 }) { continue }
      plan.prices.push(PricePlan {
        what,
        bank: if bank < 0 { none } else { bank },
        cycles: if rng.chance(0.03) { 1_000_000_000 } else { rng.below(5) },
        per: if what is "trap" | "fetch" { none } else { [1, 7, 8, 64, 1000][rng.below(5)] },
      })
    }
  }

  rng.shuffle(edit plan.prices)
  for edit task in plan.tasks {
    if not plan.prices.is_empty() and rng.chance(0.4) {
      task.limit = rng.below([10, 50, 1000][rng.below(3)])
    }
  }

  plan
}

fn random_bank(edit rng: random.Rng) -> BankPlan {
  bits = [8, 24, 64, 72, 512][rng.below(5)]
  writes: Writes = if bits >= 64 { :both } else if rng.chance(0.5) { :given } else { :made_up }
  BankPlan { registers: rng.between(1, 5), bits, writes }
}

fn random_steps(edit rng: random.Rng, plan: Plan, depth: Int) -> List<Step> {
  List.filled_by(rng.between(1, 2 + 3 * max(depth, 1)), _ => random_step(edit rng, plan, depth))
}

fn random_step(edit rng: random.Rng, plan: Plan, depth: Int) -> Step {
  if plan.may_release and rng.chance(0.15) { return :release(rng.below(plan.banks.size)) }
  match rng.between(if plan.banks.is_empty() { 4 } else { 0 }, 7) {
    0 | 1 => :read(random_registers(edit rng, plan))
    2 | 3 => {
      registers = random_registers(edit rng, plan)
      writes = plan.banks[registers.bank].writes
      is_given = writes is :given or (writes is :both and rng.chance(0.6))
      :write(registers, if is_given { rng.below(2) } else { none })
    }
    4 => :work(rng.between(1, if plan.quantum == 100 and depth == 2 { 150 } else { 9 }))
    5 => :yield
    6 if depth > 0 => :repeat(rng.between(1, 3), random_steps(edit rng, plan, depth - 1))
    else => :move(rng.below(plan.cores))
  }
}

fn random_registers(edit rng: random.Rng, plan: Plan) -> Registers {
  bank = rng.below(plan.banks.size)
  highest = plan.banks[bank].registers - 1
  first = rng.between(0, highest)
  last = rng.between(first, highest)
  match rng.below(4) {
    0 => Registers { bank, first: 0, last: highest, spelling: "b{bank} all" }
    1 => Registers { bank, first, last, spelling: "b{bank} {first}-{last}" }
    else => Registers { bank, first, last: first, spelling: "b{bank} {first}" }
  }
}

pub fn Plan.source(self) -> Text {
  var text = @settings
  for index, bank in @banks { text.add("bank b{index} {bank.registers} x {bank.bits}\n") }
  for index, task in @tasks {
    placing = task.on.map(core => " on {core}") else ""
    text.add("task t{index}{placing}\n{script(task.steps)}end\n")
    if task.limit is some(cycles) { text.add("limit t{index} {cycles}\n") }
  }

  for price in @prices {
    per = price.per.map(bytes => " per {bytes}") else ""
    target = price.bank.map(bank => " for b{bank}") else ""
    text.add("price {price.what} {price.cycles}{per}{target}\n")
  }

  text
}

fn script(steps: [Step]) -> Text {
  var text = ""
  for step in steps {
    text.add(match step {
      :read(registers) => "read {registers.spelling}\n"
      :write(registers, none) => "write {registers.spelling}\n"
      :write(registers, some(value)) => "write {registers.spelling} {value}\n"
      :release(bank) => "release b{bank}\n"
      :work(ticks) => "work {ticks}\n"
      :yield => "yield\n"
      :move(core) => "move {core}\n"
      :repeat(times, body) => "repeat {times}\n{script(body)}end\n"
      :exit => panic("only the model adds an exit")
    })
  }

  text
}
