import ./cost { BankTotals }
import ./parser
import ./policy { Policy }
import ./scheduler
import ./testing/model { run_model }
import ./testing/plan { random_plan }

test "every memory agrees with the model" (seed: u32) {
  plan = random_plan(seed)
  workload = parser.parse(plan.source())
  for policy in Policy.all {
    model = run_model(plan, policy.name)
    kernel = scheduler.run(workload, policy).kernel
    machine = kernel.machine
    expect of_run(machine) == model.memory()
    for bank in 0..plan.banks.size {
      expect BankTotals.of(kernel, bank).memory == model.memory_of_bank(bank)
    }

    for task, expected in model.tasks {
      expect machine.memory(task) == expected.memory()
      for bank, state in expected.banks {
        expect share_of_bank(machine, task, bank)
          == if state.was_ever_saved { state.size } else { 0 }
      }
    }
  }
}
