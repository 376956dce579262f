import ./parser
import ./policy { Policy }
import ./scheduler
import ./testing/model { run_model }
import ./testing/plan { random_plan }

test "every memory agrees with the model" (seed: u32) {
  plan = random_plan(seed)
  workload = parser.parse(plan.source())
  for policy in Policy.all {
    model = run_model(plan, policy.name)
    machine = scheduler.run(workload, policy).kernel.machine
    expect of_run(machine) == model.memory()
    for bank in 0..plan.banks.size { expect of_bank(machine, bank) == model.memory_of_bank(bank) }
    for task, expected in model.tasks {
      expect machine.memory(task) == expected.memory()
      for bank, state in expected.banks {
        expect (machine.saves(task, bank) > 0) == state.was_ever_saved
      }
    }
  }
}
