// Chooses the best of the policies that were run.
import ./policy { Policy }
import ./scheduler { FinishedRun }

// Those with the fewest cycles among the runs that had no late stint, in the order of the runs.
pub fn best_policies(runs: [FinishedRun]) -> List<Policy> {
  claim every policy: Policy {
    result.has(policy)
      == any run in runs { run.kernel.policy == policy and deserves_naming(run, runs) }
  }

  // A policy that made a task wait beyond its limit is never called best.
  claim every policy in result {
    any run in runs {
      run.kernel.policy == policy and run.kernel.ledger.kept_every_limit()
    }
  }

  runs.filter_map(run => if is_best(run, runs) { run.kernel.policy } else { none })
}

spec fn deserves_naming(run: FinishedRun, runs: [FinishedRun]) -> Bool {
  run.kernel.ledger.kept_every_limit() and every other in runs {
    if other.kernel.ledger.kept_every_limit() {
      run.kernel.ledger.cycles() <= other.kernel.ledger.cycles()
    }
  }
}

fn is_best(run: FinishedRun, runs: [FinishedRun]) -> Bool {
  claim result == deserves_naming(run, runs)

  own = run.kernel.ledger.total()
  own.late == 0 and runs.all(other => {
    rival = other.kernel.ledger.total()
    rival.late > 0 or own.spent.cycles() <= rival.spent.cycles()
  })
}
