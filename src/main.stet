// regbench [--policy NAME]... [FILE]
import cli
import io
import parallel
import system
import ./checker { WrongValue }
import ./parser
import ./policy { Policy }
import ./report
import ./scheduler { FinishedRun }
import ./workload { Workload }

// Simulates eager, lazy and adaptive saving of register banks, and reports what each costs.
data Options {
  file: cli.FileOrDash?,   // the workload, or else standard input
  policies: List<Policy>,  // run only this policy
}

Options is cli.Cli { file as "FILE", policies as "-p --policy" }

type Failure = wrong_value(Text) | bad_input(Text) | output_lost(Text)

fn read_workload(file: cli.FileOrDash?) -> Workload {
  bytes = io.reader_or_stdin(file?.path()).read_all() catch e { fail Failure.bad_input("{e}") }
  source = bytes.utf8() else fail Failure.bad_input("the workload isn't UTF-8 text")
  parser.parse(source) catch e { fail Failure.bad_input("line {e.line}: {e.message}") }
}

fn describe(wrong: WrongValue, policy: Policy, workload: Workload) -> Text {
  task = workload.tasks[wrong.task].name
  register = "{workload.banks[wrong.bank].name} {wrong.register}"
  "{policy.name}: task {task} read a wrong value from {register} on core {wrong.core}"
}

fn run(options: Options, run_policy: pure fn(Workload, Policy) -> FinishedRun fails WrongValue) {
  workload = read_workload(options.file)
  policies =
    Policy.all.filter(policy => options.policies.is_empty() or options.policies.has(policy))
  runs = parallel.map(policies, policy => {
    run_policy(workload, policy) catch e { fail Failure.wrong_value(describe(e, policy, workload)) }
  })

  io.with_stdout(print => print(report.format(workload, runs))) catch e {
    fail Failure.output_lost("the output is incomplete: {e}")
  }
}

fn report_error(exit_code: u8, message: Str) -> u8 {
  io.report(exit_code, "regbench: {system.unquoted_line(message)}")
}

// No workload can make a task read a wrong value, so a test passes in a faulty `run_policy`.
fn command(run_policy: pure fn(Workload, Policy) -> FinishedRun fails WrongValue) -> u8 {
  options = cli.read<Options>("regbench") catch e { return cli.report(e) }
  run(options, run_policy) catch failure {
    return match failure {
      :wrong_value(message) => report_error(1, message)
      :bad_input(message) => report_error(2, message)
      :output_lost(message) => report_error(3, message)
    }
  }

  0
}

fn main() -> u8 { command(scheduler.run) }
