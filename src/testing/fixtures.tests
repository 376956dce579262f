// Short ways for a test to get a workload or a kernel.
import ../kernel { Kernel }
import ../ledger { Ledger }
import ../machine { Machine }
import ../parser
import ../policy { Policy }
import ../workload { Workload }

// Reads a workload whose lines are separated by semicolons, as in "task a;yield;end".
pub fn workload_of(lines: Str) -> Workload { parser.parse(lines.replace(";", "\n")) }

// No task is switched in yet, and the scripts are left for the test to act out.
pub fn kernel_for(workload: Workload, policy: Policy) -> Kernel {
  bank_sizes = workload.banks.map(bank => bank.size_in_bytes())
  machine = Machine.new(bank_sizes, workload.cores, workload.tasks.size)
  Kernel.new(machine, policy, workload.habit, Ledger.new(workload))
}
