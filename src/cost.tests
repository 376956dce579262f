import ./model { random_plan, run_model }
import ./parser
import ./policy { Policy }
import ./scheduler

test "every cost agrees with the model" (seed: u32) {
  plan = random_plan(seed)
  workload = parser.parse(plan.source())
  for policy in Policy.all {
    model = run_model(plan, policy.name)
    run = scheduler.run(workload, policy)
    expect run.reads == model.reads
    expect run.switches == model.tasks.sum(task => task.stints.size)
    expect run.moves == model.tasks.sum(task => task.stints.count(stint => stint.moved))
    for task, expected in model.tasks {
      expect run.kernel.machine.save_area_size(task)
        == expected.banks.sum(state => state.cost.memory)
      for bank, state in expected.banks {
        cost = Cost.of(run.kernel, task, bank)
        expect cost == state.cost
        if policy is :eager { expect cost.traps == 0 and cost.fetches == 0 }
      }
    }
  }
}
