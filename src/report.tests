import ./parser
import ./scheduler
import ./testing/fixtures { workload_of }

test tenths_per_switch {
  0, 1  => 0
  1, 3  => 3
  2, 3  => 7
  50, 8 => 63
  3, 20 => 2
  1, 21 => 0
}

test "3 bytes in 20 switches are printed as 0.2 each" {
  start = "write v 0;repeat 9;yield;end"
  source = "bank v 1 x 8;task a;{start};read v 0;end;task b;{start};end"
  run = scheduler.run(workload_of(source), :lazy)
  expect run.switches == 20
  expect totals([run]).lines()[1].words().list()[..3] == ["lazy", "0.2", "3"]
}

expect per_switch(100_000_000_000_000_000_001, 4) == "25000000000000000000.3"

// Lazy never loads a bank that nobody uses, so such a run takes no memory for it.
test "the unpacked size is exact even if it's more than an Int holds" {
  banks = List.filled_by(1 << 15, bank => "bank b{bank} {1 << 48} x 8\n").join("")
  workload = parser.parse(banks + "task a\nend")
  expect introduction(workload, scheduler.run(workload, :lazy))
    .contains("would be 9,223,372,036,854,775,808.")
}
