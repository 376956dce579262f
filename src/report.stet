// Lays out the policies' costs side by side: in all, for each bank and for each task.
import unicode { Align }
import ./cost { BankTotals, Cost }
import ./kernel { Kernel }
import ./ledger { Spent, Waits }
import ./machine { Bank, Task }
import ./memory
import ./scheduler { FinishedRun }
import ./verdict { best_policies }
import ./workload { Workload }

const cost_headings: List<Text> = [
  "moved", "saved", "restored", "zeroed", "traps", "fetches", "memory",
]

fn cost_cells(cost: Cost, memory_bytes: Int) -> List<Text> {
  [
    cost.bytes_moved(),
    cost.bytes_saved,
    cost.bytes_restored,
    cost.bytes_zeroed,
    cost.traps,
    cost.fetches,
    memory_bytes,
  ].map(number => number.with_commas())
}

const spent_headings: List<Text> = ["cycles", "switching", "trapping"]

fn spent_cells(spent: Spent) -> List<Text> {
  [spent.cycles(), spent.switching, spent.trapping].map(cycles => cycles.text().with_commas())
}

const wait_headings: List<Text> = spent_headings + ["worst", "late"]

fn wait_cells(waits: Waits) -> List<Text> {
  spent_cells(waits.spent) + [waits.worst.text().with_commas(), waits.late.with_commas()]
}

fn bank_costs(kernel: Kernel, bank: Bank) -> List<Text> {
  sums = BankTotals.of(kernel, bank)
  cost_cells(sums.cost, sums.memory)
}

fn task_costs(kernel: Kernel, task: Task) -> List<Text> {
  cost_cells(Cost.of_task(kernel, task), kernel.machine.memory(task))
}

fn bank_cycles(kernel: Kernel, bank: Bank) -> List<Text> { spent_cells(kernel.ledger.banks[bank]) }
fn task_waits(kernel: Kernel, task: Task) -> List<Text> { wait_cells(kernel.ledger.waits_of(task)) }

pub fn format(workload: Workload, runs: [FinishedRun]) -> Text {
  require not runs.is_empty()

  banks = workload.banks.map(bank => bank.name)
  tasks = workload.tasks.map(task => task.name)
  var sections: List<Text> = [
    introduction(workload, runs[0]),
    totals(runs),
    breakdown("bank", banks, cost_headings, runs, bank_costs),
    breakdown("task", tasks, cost_headings, runs, task_costs),
  ]

  if not workload.prices.is_empty() {
    sections.push(cycle_totals(runs))
    sections.push(breakdown("bank", banks, spent_headings, runs, bank_cycles))
    sections.push(breakdown("task", tasks, wait_headings, runs, task_waits))
    sections.push(verdict_line(runs))
  }

  sections.join("\n")
}

// These figures are the same under every policy.
fn introduction(workload: Workload, run: FinishedRun) -> Text {
  tasks = workload.tasks.size.with_noun("task", "tasks")
  cores = workload.cores.with_noun("core", "cores")
  switches = run.switches.with_noun("switch", "switches")
  unpacked = workload.banks.sum(bank => i128(bank.size_in_bytes())).text()
  """
    Ran {tasks} on {cores}, with {switches} and {run.moves.with_noun("move", "moves")}.
    Checked {run.reads.with_noun("read", "reads")} under each policy, and found no wrong value.
    Sizes are in bytes. Without packing, each task's memory would be {unpacked.with_commas()}.

    """
}

fn totals(runs: [FinishedRun]) -> Text {
  var rows: List<List<Text>> = [["policy", "moved/switch"] + cost_headings]
  for run in runs {
    cost = Cost.of_run(run.kernel)
    average = per_switch(cost.bytes_moved(), run.switches)
    cells = cost_cells(cost, memory.of_run(run.kernel.machine))
    rows.push([run.kernel.policy.name, average] + cells)
  }

  format_table(rows, label_columns: 1)
}

fn cycle_totals(runs: [FinishedRun]) -> Text {
  var rows: List<List<Text>> = [["policy", "cycles/switch"] + wait_headings]
  for run in runs {
    waits = run.kernel.ledger.total()
    average = per_switch(waits.spent.cycles(), run.switches)
    rows.push([run.kernel.policy.name, average] + wait_cells(waits))
  }

  format_table(rows, label_columns: 1)
}

fn verdict_line(runs: [FinishedRun]) -> Text {
  names = best_policies(runs).map(policy => policy.name)
  "Best policy: {if names.is_empty() { "none within the limits" } else { names.join(", ") }}.\n"
}

fn per_switch(amount: i128, switches: Int) -> Text {
  tenths = tenths_per_switch(amount, switches)
  "{tenths / 10}.{tenths % 10}"
}

// A float won't do here, since it holds some ties, such as 0.15, as slightly less than they are.
fn tenths_per_switch(amount: i128, switches: Int) -> i128 {
  require amount >= 0, switches >= 1

  // It's the nearest number of tenths, and a tie goes up.
  claim (2 * result - 1) * switches <= 20 * amount < (2 * result + 1) * switches

  (20 * amount + switches) / (2 * switches)
}

fn breakdown(
  heading: Str,
  names: [Text],
  headings: List<Text>,
  runs: [FinishedRun],
  cells_of: fn(Kernel, Size) -> List<Text>,
) -> Text {
  var rows: List<List<Text>> = [[heading, "policy"] + headings]
  for index, name in names {
    for run in runs {
      rows.push([name, run.kernel.policy.name] + cells_of(run.kernel, index))
    }
  }

  format_table(rows, label_columns: 2)
}

fn format_table(rows: [List<Text>], label_columns: Int) -> Text {
  alignments =
    List.filled_by(rows[0].size, column => if column < label_columns { Align.left } else { :right })
  unicode.format_table(rows, alignments)
}
