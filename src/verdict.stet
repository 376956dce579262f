// Chooses the best of the policies that were run.
import ./policy { Policy }
import ./scheduler { FinishedRun }

// Those with the fewest cycles among the runs that had no late stint, in the order of the runs.
pub fn best_policies(runs: [FinishedRun]) -> List<Policy> {
  runs.filter_map(run => if is_best(run, runs) { run.kernel.policy } else { none })
}

fn is_best(run: FinishedRun, runs: [FinishedRun]) -> Bool {
  own = run.kernel.ledger.total()
  own.late == 0 and runs.all(other => {
    rival = other.kernel.ledger.total()
    rival.late > 0 or own.spent.cycles() <= rival.spent.cycles()
  })
}
