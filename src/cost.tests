import ./parser
import ./policy { Policy }
import ./scheduler
import ./testing/fixtures { workload_of }
import ./testing/model { run_model }
import ./testing/plan { random_plan }

test "every cost agrees with the model" (seed: u32) {
  plan = random_plan(seed)
  workload = parser.parse(plan.source())
  for policy in Policy.all {
    model = run_model(plan, policy.name)
    run = scheduler.run(workload, policy)
    expect run.reads == model.reads
    expect run.switches == model.tasks.sum(task => task.stints.size)
    expect run.moves == model.tasks.sum(task => task.stints.count(stint => stint.moved))
    for task, expected in model.tasks {
      for bank, state in expected.banks {
        cost = Cost.of(run.kernel, task, bank)
        expect cost == state.cost
        if policy is :eager { expect cost.traps == 0 and cost.fetches == 0 }
      }
    }
  }
}

// Adaptive sees a habit of moving by the third stint, when the bank is still dirty on core 0.
test "a bank that was left behind several moves ago takes a fetch" {
  source = "cores 4;bank tile 8 x 8192;task a;write tile all;move 1;move 2;move 3;read tile 0;end"
  run = scheduler.run(workload_of(source), each(Policy.lazy, Policy.adaptive))
  cost = Cost.of_run(run.kernel)
  expect cost.bytes_saved == 8192 and cost.fetches == 1
}
