import ./parser
import ./policy { Policy }
import ./scheduler
import ./testing/fixtures { workload_of }
import ./testing/model { Charge, run_model }
import ./testing/plan { random_priced_plan }

const ann = 0
const bo = 1
const vec = 0
const tile = 1

// Vec has 100 bytes, and tile is the largest bank there can be.
fn ledger_with(lines: Str) -> Ledger {
  source = "bank vec 100 x 8;bank tile {1 << 48} x 8;task ann;end;task bo;end;{lines}"
  Ledger.new(workload_of(source))
}

fn price_of_saving_vec(lines: Str) -> i128 { ledger_with(lines).rates[vec].save }

test price_of_saving_vec {
  "price save 3 per 50"                               => 6
  "price save 3 per 49"                               => 9
  "price save 3 per 9223372036854775807"              => 3
  "price save 3 per 1;price save 0 per 1 for vec"     => 0
  "price save 7 per 100 for vec;price save 3 per 1"   => 7
  "price save 3 per 1 for tile;price restore 3 per 1" => 0
}

test "a trap and a fetch cost their price on top of what they cause" {
  var ledger = ledger_with(
    "price save 1 per 100;price restore 10 per 100;price zero 100 per 100;price trap 1000;price fetch 10000"
  )
  ledger.charge(bo, vec, :trapping, Effort { saves: 2, restores: 1, fetches: 1 })
  ledger.charge(bo, vec, :switching, Effort { zeroings: 1 })
  spent = Spent { switching: 100, trapping: 11_012 }
  expect ledger.banks == [spent, Spent {}]
  expect ledger.waits_of(ann) == Waits {} and ledger.waits_of(bo) == Waits { spent, worst: 11_112 }
}

test "a stint is late once, and only if it waits longer than its task's limit" {
  var ledger = ledger_with("price trap 10;limit ann 20")
  for traps in [2, 0, 4, 3, 1] {
    for task in [ann, bo] {
      for _ in 0..traps { ledger.charge(task, vec, :trapping, Effort {}) }
      ledger.end_stint(task)
    }
  }

  expect ledger.waits_of(ann) == Waits { spent: Spent { trapping: 100 }, worst: 40, late: 2 }
  expect ledger.waits_of(bo).late == 0
  expect ledger.total() == Waits { spent: Spent { trapping: 200 }, worst: 40, late: 2 }
}

test "the highest price of the largest bank is exact" {
  var ledger = ledger_with("price zero 1000000000 per 1;price trap 1")
  ledger.charge(ann, tile, :trapping, Effort { zeroings: 1 })
  expect ledger.total().spent.cycles().text() == "281474976710656000000001"
}

fn spent_on(charges: [Charge]) -> Spent {
  Spent {
    switching: charges.sum(charge => if charge.is_trapping { 0 } else { charge.cycles }),
    trapping: charges.sum(charge => if charge.is_trapping { charge.cycles } else { 0 }),
  }
}

test "every bank's cycles and every task's waits agree with the model" (seed: u32) {
  plan = random_priced_plan(seed)
  workload = parser.parse(plan.source())
  for policy in Policy.all {
    model = run_model(plan, policy.name)
    ledger = scheduler.run(workload, policy).kernel.ledger
    for task, expected in model.tasks {
      stints = expected.stints
      expect ledger.waits_of(task) == Waits {
        spent: spent_on(stints.flat_map(stint => stint.charges)),
        worst: stints.map(stint => stint.wait()).max() else 0,
        late: stints.count(stint => stint.is_late()),
      }
    }

    charges = model.stints().flat_map(stint => stint.charges)
    for bank, spent in ledger.banks {
      expect spent == spent_on(charges.filter(charge => charge.bank == bank))
    }
  }
}

// Ann stops twice with vec changed: first for Bo, and then to move, just before Cy takes the core.
test "the saves at a stint's end go to the next stint on the core, unless the task is moving" {
  source =
    "cores 2;bank vec 1 x 8;price save 7 per 1;task ann;write vec 0;yield;write vec 0;move 1;end;"
      + "task bo on 0;end;task cy on 0;yield;end"
  ledger = scheduler.run(workload_of(source), :eager).kernel.ledger
  expect [0, 1, 2].map(task => ledger.waits_of(task).spent.switching) == [7, 7, 0]
}
