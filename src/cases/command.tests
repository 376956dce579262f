// What the cases in this folder share. Each runs a workload through the real main, and then names
// the figures that it's about. All the other figures are checked too, against a file in reports/.
import server/scenarios { CommandResult }
import ../main { run_bench }

const reports = embed "reports/"

pub type Report { pub readonly text: Text }

// Checks that the command prints exactly what's in reports/NAME.txt, and returns that.
pub fn expect_report(
  name: Str,
  input: Str,
  arguments: Str = "",
  files: [(Str, [u8])] = [],
) -> Report {
  (_, bytes) = reports.first_where(((file, _)) => file == "{name}.txt")
    else panic("there's no reports/{name}.txt")
  text = bytes.utf8_lossy()
  expect run_bench(arguments, input, files) == CommandResult { stdout: text }
  Report { text }
}

pub fn expect_refusal(input: Str, message: Str) {
  expect run_bench("", input) == CommandResult { exit_code: 2, stderr: "regbench: {message}\n" }
}

// A row is named by its labels: "lazy" for a total, or "vec lazy" for a bank or a task.
pub fn Report.cell(self, row: Str, column: Str) -> Text {
  labels = row.words().list()
  for section in @text.split_text("\n\n") {
    rows = section.lines().map(line => line.words().list())
    at = rows[0].find(column) else continue
    if rows.first_where(cells => cells.first_items(labels.size) == labels) is some(cells) {
      return cells[at]
    }
  }

  panic("the report has no '{column}' for '{row}'")
}

pub fn Report.figure(self, row: Str, column: Str) -> Int {
  @cell(row, column).replace(",", "").to_int() else panic("'{column}' isn't a whole number")
}

pub fn Report.verdict(self) -> Str { @text.lines().last() else panic("a report isn't empty") }
