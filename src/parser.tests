import random
import ./testing/fixtures { workload_of }
import ./testing/plan { random_priced_plan }

test "every kind of line is read" {
  workload = parse("""
    # A comment
    cores 2
    quantum 7  # Another
    habit 3 of 5
    bank mask 8 x 16
    bank vec 4 x 128

    task ann on 1
      repeat 3
        write vec 1-2 0xffffffffffffffff
        write mask all
      end
      read vec 3
    end
    task bo
      release vec
      work 9
      yield
      move 0
    end
    """)

  expect workload.cores == 2 and workload.quantum == 7
  expect workload.habit == Habit { at_least: 3, of_last: 5 }
  expect workload.banks[1] == BankShape { name: "vec", registers: 4, register_bytes: 16 }
  expect workload.tasks.map(task => task.first_core) == [1, 1]
  expect workload.tasks[0].code == [
    :repeat(3),
    :write(Span { bank: 1, start: 16, end: 48 }, 0xffff_ffff_ffff_ffff),
    :write(Span { bank: 0, start: 0, end: 16 }, none),
    :end_repeat(1),
    :read(Span { bank: 1, start: 48, end: 64 }),
    :exit,
  ]
  expect workload.tasks[1].code == [:release(1), :work(9), :yield_core, :move_to(0), :exit]
}

expect parse("\u{feff}task a\r\n\twork 1\r\nend\r\n") == parse("task a\nwork 1\nend")

fn mistake(source: Str) -> Text {
  _ = workload_of(source) catch e { return "{e.line}: {e.message}" }
  "accepted"
}

test mistake {
  ""                                => "1: expected at least one task"
  "end"                             => "1: expected cores, quantum, habit, bank, task, price or limit"
  "bank v 4 64"                     => "1: expected 'bank NAME REGISTERS x BITS'"
  "bank v 4 x 12"                   => "1: a register's width has to be a multiple of 8 bits"
  "bank v 9223372036854775807 x 64" => "1: the bank is too large to address"
  "bank v 1 x 8;bank v 1 x 8"       => "2: 'bank v' is given twice"
  "cores 0"                         => "1: expected a number of cores from 1 to 281474976710656, but found '0'"
  "quantum 1;quantum 2"             => "2: 'quantum' is given twice"
  "habit 4 of 3"                    => "1: expected a number of stints from 0 to 3, but found '4'"
  "habit 4 of 65"                   => "1: expected a number of stints from 1 to 64, but found '65'"
  "task a;end;cores 2"              => "3: 'cores' has to come before the tasks"
  "task a;end;task a"               => "3: 'task a' is given twice"
  "task a on 1"                     => "1: expected a core from 0 to 0, but found '1'"
  "task a;yield"                    => "1: this has no 'end'"
  "task a;repeat 2;yield"           => "2: this has no 'end'"
  "task a;repeat 2;end"             => "3: there's nothing to repeat"
}

fn step_mistake(step: Str) -> Text { mistake("bank v 4 x 8;task a;{step};end") }

test step_mistake {
  "write v 3 255" => "accepted"
  "write v 3 256" => "3: expected an unsigned value of at most 8 bits, but found '256'"
  "write v 3 0x"  => "3: expected an unsigned value of at most 8 bits, but found '0x'"
  "read w 0"      => "3: no bank named 'w' is declared above"
  "read v 4"      => "3: expected a register from 0 to 3, but found '4'"
  "read v 2-1"    => "3: expected a register from 2 to 3, but found '1'"
  "read v"        => "3: expected 'read BANK REGISTERS'"
  "release"       => "3: expected 'release BANK'"
  "release v 0-3" => "3: expected 'release BANK'"
  "release v all" => "3: expected 'release BANK'"
  "release w"     => "3: no bank named 'w' is declared above"
  "move 1"        => "3: expected a core from 0 to 0, but found '1'"
  "work 0"        => "3: expected a number from 1 to 9223372036854775807, but found '0'"
  "task b"        => "3: expected read, write, release, work, yield, move, repeat or end"
}

test "prices are read, in general and for one bank" {
  workload = parse("""
    price save 2 per 64
    bank vec 1 x 8
    bank for 1 x 8
    price trap 900 for for
    task a
    end
    price trap 0
    price zero 1000000000 per 1 for vec
    """)

  expect workload.prices.size == 4
  expect workload.prices.get((:save, none)) == Price { cycles: 2, per: 64 }
  expect workload.prices.get((:trap, 1)) == Price { cycles: 900, per: none }
  expect workload.prices.get((:trap, none)) == Price { cycles: 0, per: none }
  expect workload.prices.get((:zero, 0)) == Price { cycles: 1_000_000_000, per: 1 }
}

fn price_mistake(lines: Str) -> Text { mistake("bank v 4 x 8;{lines};bank w 1 x 8;task a;end") }

test price_mistake {
  "price trap 5 for v;price trap 5;price fetch 5" => "accepted"
  "price"                                         => "2: expected save, restore, zero, trap or fetch after 'price'"
  "price load 1"                                  => "2: expected save, restore, zero, trap or fetch after 'price'"
  "price save 2"                                  => "2: expected 'price save CYCLES per BYTES [for BANK]'"
  "price zero 2 for v"                            => "2: expected 'price zero CYCLES per BYTES [for BANK]'"
  "price restore 2 for v per 8"                   => "2: expected 'price restore CYCLES per BYTES [for BANK]'"
  "price trap 2 per 8"                            => "2: expected 'price trap CYCLES [for BANK]'"
  "price fetch 2 for"                             => "2: expected 'price fetch CYCLES [for BANK]'"
  "price fetch for v"                             => "2: expected 'price fetch CYCLES [for BANK]'"
  "price trap -1"                                 => "2: expected a number of cycles from 0 to 1000000000, but found '-1'"
  "price trap 1000000001"                         => "2: expected a number of cycles from 0 to 1000000000, but found '1000000001'"
  "price save 1 per 0"                            => "2: expected a number from 1 to 9223372036854775807, but found '0'"
  "price trap 1 for w"                            => "2: no bank named 'w' is declared above"
  "price save 1 per 2;price save 1 per 3"         => "3: 'price save' is given twice"
  "price trap 5 for v;price trap 6 for v"         => "3: 'price trap for v' is given twice"
  "task b;price trap 1;end"                       => "3: expected read, write, release, work, yield, move, repeat or end"
}

test "a limit is read, even before the first price" {
  workload = parse("task a\nend\ntask b\nend\nlimit b 0\nprice trap 0")
  expect workload.tasks[0].limit is none and workload.tasks[1].limit == 0
}

fn limit_mistake(lines: Str) -> Text { mistake("task a;end;task b;end;{lines}") }

test limit_mistake {
  "price trap 1;limit a 1000000000"   => "accepted"
  "price trap 1;limit a 1000000001"   => "6: expected a number of cycles from 0 to 1000000000, but found '1000000001'"
  "price trap 1;limit a"              => "6: expected 'limit TASK CYCLES'"
  "price trap 1;limit c 1;task c;end" => "6: no task named 'c' is declared above"
  "price trap 1;limit a 1;limit a 1"  => "7: 'limit a' is given twice"
  "price trap 1;task c;limit c 1;end" => "7: expected read, write, release, work, yield, move, repeat or end"
  "limit b 10;limit a 10"             => "5: a limit needs at least one price"
}

// The vertical tab and the no-break space don't separate words, so they aren't white space.
const scraps: List<Text> = ["", " ", " ", "\t", "\u{c}", "\u{b}", "\u{a0}", "#", "0", "é"]

fn random_scraps(edit rng: random.Rng) -> Text {
  List.filled_by(rng.below(3), _ => scraps[rng.below(scraps.size)]).join("")
}

// The workload, or the line that's refused.
fn outcome(lines: [Text]) -> (Workload?, Int?) {
  workload = parse(lines.join("\n") + "\n") catch e { return (none, e.line) }
  (workload, none)
}

test "a # anywhere either begins a comment between words or is refused by its line" (seed: u32) {
  var rng = random.new(seed)
  plain = random_priced_plan(seed).source().lines().map(line => "{line}")
  for _ in 0..20 {
    index = rng.below(plain.size)
    line = plain[index]
    at = [0, line.size, rng.below(line.size)][rng.below(3)]
    var lines = copy plain
    lines[index] = "{line[..at]}{random_scraps(edit rng)}#{random_scraps(edit rng)}{line[at..]}"

    words = lines[index].words().list()
    first = words.find_where(word => word.has('#')) else panic("a # was put in")
    if words[first] == "#" or words[0].starts_with("#") {
      var uncommented = copy plain
      uncommented[index] = words[..first].join(" ")
      expect outcome(lines) == outcome(uncommented)
    } else {
      expect outcome(lines) == (none, index + 1)
    }
  }
}
