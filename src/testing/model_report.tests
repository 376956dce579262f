// Prints the report that the slow model expects. It shares no code with src/report.stet.
import ../cost { Cost }
import ./model { Charge, Model, Stint, run_model }
import ./plan { Plan }

// The report for these policies, with one space between columns.
pub fn model_report(plan: Plan, policies: [Str]) -> Text {
  models = policies.map(policy => run_model(plan, policy))
  switches = models[0].tasks.sum(task => task.stints.size)
  moves = models[0].tasks.sum(task => task.stints.count(stint => stint.moved))
  tasks = plan.tasks.size.with_noun("task", "tasks")
  cores = plan.cores.with_noun("core", "cores")
  events = "{switches.with_noun("switch", "switches")} and {moves.with_noun("move", "moves")}"
  reads = models[0].reads.with_noun("read", "reads")
  unpacked = plan.banks.sum(bank => bank.size()).with_commas()
  var text = """
    Ran {tasks} on {cores}, with {events}.
    Checked {reads} under each policy, and found no wrong value.
    Sizes are in bytes. Without packing, each task's memory would be {unpacked}.

    """

  headings = "moved saved restored zeroed traps fetches memory"
  text.add("\npolicy moved/switch {headings}\n")
  for model in models {
    costs = model.tasks.flat_map(task => task.banks.map(state => state.cost))
    moved = costs.sum(cost => cost.bytes_saved + cost.bytes_restored)
    text.add("{model.policy} {quotient(moved, switches)} {sums(costs, model.memory())}\n")
  }

  text.add("\nbank policy {headings}\n")
  for bank in 0..plan.banks.size {
    for model in models {
      costs = model.tasks.map(task => task.banks[bank].cost)
      text.add("b{bank} {model.policy} {sums(costs, model.memory_of_bank(bank))}\n")
    }
  }

  text.add("\ntask policy {headings}\n")
  for task in 0..plan.tasks.size {
    for model in models {
      costs = model.tasks[task].banks.map(state => state.cost)
      text.add("t{task} {model.policy} {sums(costs, model.tasks[task].memory())}\n")
    }
  }

  if plan.prices.is_empty() { text } else { text + priced_tables(plan, models, switches) }
}

fn priced_tables(plan: Plan, models: [Model], switches: Int) -> Text {
  var text = "\npolicy cycles/switch cycles switching trapping worst late\n"
  for model in models {
    stints = model.stints()
    average = quotient(stints.sum(stint => stint.wait()), switches)
    text.add("{model.policy} {average} {wait_sums(stints)}\n")
  }

  text.add("\nbank policy cycles switching trapping\n")
  for bank in 0..plan.banks.size {
    for model in models {
      charges =
        model.stints().flat_map(stint => stint.charges.filter(charge => charge.bank == bank))
      text.add("b{bank} {model.policy} {cycle_sums(charges)}\n")
    }
  }

  text.add("\ntask policy cycles switching trapping worst late\n")
  for task in 0..plan.tasks.size {
    for model in models {
      text.add("t{task} {model.policy} {wait_sums(model.tasks[task].stints)}\n")
    }
  }

  text + "\nBest policy: {best_of(models)}.\n"
}

fn best_of(models: [Model]) -> Text {
  var names = "none within the limits", fewest: Int? = none
  for model in models {
    if model.stints().any(stint => stint.is_late()) { continue }
    cycles = model.stints().sum(stint => stint.wait())
    if fewest == cycles {
      names.add(", {model.policy}")
    } else if fewest is none or (fewest is some(least) and cycles < least) {
      names = model.policy
      fewest = cycles
    }
  }

  names
}

fn cycle_sums(charges: [Charge]) -> Text {
  figures = [
    charges.sum(charge => charge.cycles),
    charges.filter(charge => not charge.is_trapping).sum(charge => charge.cycles),
    charges.filter(charge => charge.is_trapping).sum(charge => charge.cycles),
  ]

  figures.map(figure => figure.with_commas()).join(" ")
}

fn wait_sums(stints: [Stint]) -> Text {
  worst = stints.map(stint => stint.wait()).max() else panic("every task has a stint")
  late = stints.count(stint => stint.is_late())
  "{cycle_sums(stints.flat_map(stint => stint.charges))} {worst.with_commas()} {late.with_commas()}"
}

// Rounds by the second decimal place, as one would by hand.
fn quotient(amount: Int, switches: Int) -> Text {
  hundredths = amount * 100 / switches
  digits = (hundredths / 10 + Int(hundredths % 10 >= 5)).zero_pad(2)
  "{digits[..digits.size - 1]}.{digits[digits.size - 1..]}"
}

fn sums(costs: [Cost], memory: Int) -> Text {
  figures = [
    costs.sum(cost => cost.bytes_saved + cost.bytes_restored),
    costs.sum(cost => cost.bytes_saved),
    costs.sum(cost => cost.bytes_restored),
    costs.sum(cost => cost.bytes_zeroed),
    costs.sum(cost => cost.traps),
    costs.sum(cost => cost.fetches),
    memory,
  ]

  figures.map(figure => figure.with_commas()).join(" ")
}
