import ./parser
import ./scheduler

test tenths_per_switch {
  0, 1  => 0
  1, 3  => 3
  2, 3  => 7
  50, 8 => 63
  3, 20 => 2
  1, 21 => 0
}

// Lines are separated by semicolons here.
test "3 bytes in 20 switches are printed as 0.2 each" {
  start = "write v 0;repeat 9;yield;end"
  source = "bank v 1 x 8;task a;{start};read v 0;end;task b;{start};end"
  run = scheduler.run(parser.parse(source.replace(";", "\n")), :lazy)
  expect run.switches == 20
  expect totals([run]).lines()[1].words().list()[..3] == ["lazy", "0.2", "3"]
}

expect per_switch(100_000_000_000_000_000_001, 4) == "25000000000000000000.3"
