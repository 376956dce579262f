// Lays out the policies' costs side by side: in all, for each bank and for each task.
import unicode { Align }
import ./cost { Cost }
import ./kernel { Kernel }
import ./scheduler { FinishedRun }
import ./workload { Workload }

const cost_headings: List<Text> = [
  "moved", "saved", "restored", "zeroed", "traps", "fetches", "memory",
]

fn cost_cells(cost: Cost) -> List<Text> {
  [
    cost.bytes_moved(),
    cost.bytes_saved,
    cost.bytes_restored,
    cost.bytes_zeroed,
    cost.traps,
    cost.fetches,
    cost.memory,
  ].map(number => number.with_commas())
}

pub fn format(workload: Workload, runs: [FinishedRun]) -> Text {
  require not runs.is_empty()

  sections = [
    introduction(workload, runs[0]),
    totals(runs),
    breakdown("bank", workload.banks.map(bank => bank.name), runs, Cost.of_bank),
    breakdown("task", workload.tasks.map(task => task.name), runs, Cost.of_task),
  ]

  sections.join("\n")
}

// These figures are the same under every policy.
fn introduction(workload: Workload, run: FinishedRun) -> Text {
  tasks = workload.tasks.size.with_noun("task", "tasks")
  cores = workload.cores.with_noun("core", "cores")
  switches = run.switches.with_noun("switch", "switches")
  unpacked = workload.banks.sum(bank => bank.size_in_bytes())
  """
    Ran {tasks} on {cores}, with {switches} and {run.moves.with_noun("move", "moves")}.
    Checked {run.reads.with_noun("read", "reads")} under each policy, and found no wrong value.
    Sizes are in bytes. Without packing, each task's memory would be {unpacked.with_commas()}.

    """
}

fn totals(runs: [FinishedRun]) -> Text {
  var rows: List<List<Text>> = [["policy", "moved/switch"] + cost_headings]
  for run in runs {
    cost = Cost.of_run(run.kernel)
    tenths = tenths_per_switch(cost.bytes_moved(), run.switches)
    rows.push([run.kernel.policy.name, "{tenths / 10}.{tenths % 10}"] + cost_cells(cost))
  }

  format_table(rows, label_columns: 1)
}

// A float won't do here, since it holds some ties, such as 0.15, as slightly less than they are.
fn tenths_per_switch(bytes: Int, switches: Int) -> Int {
  require bytes >= 0, switches >= 1

  // It's the nearest number of tenths, and a tie goes up.
  claim (2 * result - 1) * switches <= 20 * bytes < (2 * result + 1) * switches

  (20 * bytes + switches) / (2 * switches)
}

fn breakdown(
  heading: Str,
  names: [Text],
  runs: [FinishedRun],
  cost_of: fn(Kernel, Size) -> Cost,
) -> Text {
  var rows: List<List<Text>> = [[heading, "policy"] + cost_headings]
  for index, name in names {
    for run in runs {
      rows.push([name, run.kernel.policy.name] + cost_cells(cost_of(run.kernel, index)))
    }
  }

  format_table(rows, label_columns: 2)
}

fn format_table(rows: [List<Text>], label_columns: Int) -> Text {
  alignments =
    List.filled_by(rows[0].size, column => if column < label_columns { Align.left } else { :right })
  unicode.format_table(rows, alignments)
}
