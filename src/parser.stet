// Reads a workload file. README.md describes the format.
import ./machine { Bank, Core, Task }
import ./policy { Habit, max_window }
import ./workload {
  BankShape, Count, Cycles, Instruction, Operation, Price, Script, Span, Workload, max_cycles,
}

// No list can be longer than this, however much memory there is.
const max_addressable = 1 << 48

pub data Mistake { line: Int, message: Text }

// A mistake whose line isn't known yet.
type Problem { message: Text }

fn problem(take message: Text) -> Problem { Problem { message } }

type OpenTask { line: Int, script: Script, repeats: List<OpenRepeat> = [] }
type OpenRepeat { line: Int, body_start: Size }

type Parser {
  workload: Workload = Workload {},
  declared: Set<Text> = Set(),
  banks_by_name: Map<Text, Bank> = Map(),
  tasks_by_name: Map<Text, Task> = Map(),
  open_task: OpenTask? = none,
  first_limit_line: Int? = none,
}

pub fn parse(source: Str) -> Workload {
  var parser = Parser {}
  lines = source.trim_prefix("\u{feff}").lines()
  for index, text in lines {
    line = index + 1
    {
      words = without_comment(text).words().list()
      if not words.is_empty() { parser.add_line(words, line) }
    } catch e {
      fail Mistake { line, message: e.message }
    }
  }

  if parser.first_limit_line is some(line) and parser.workload.prices.is_empty() {
    fail Mistake { line, message: "a limit needs at least one price" }
  }

  if parser.open_task is some(task) {
    fail Mistake { line: task.repeats.last()?.line else task.line, message: "this has no 'end'" }
  }

  if parser.workload.tasks.is_empty() {
    fail Mistake { line: lines.size + 1, message: "expected at least one task" }
  }

  parser.workload
}

// A `#` that touches a word, as in `#0` or `enc#1`, was probably meant as part of the line.
fn without_comment(text: Str) -> Str {
  (code, some(comment)) = text.cut('#') else return text
  if code.trim().is_empty() { return code }
  if code[code.size - 1].is_space() and (comment.is_empty() or comment[0].is_space()) {
    return code
  }

  fail problem(
    "unless it begins the line, the first '#' needs white space before it, "
      + "and white space or the line's end after it"
  )
}

fn Parser.add_line(edit self, words: [Str], line: Int) {
  edit task = @open_task else return @add_declaration(words, line)
  match words {
    ["repeat", times] => {
      task.script.code.push(:repeat(parse_count(times)))
      task.repeats.push(OpenRepeat { line, body_start: task.script.code.size })
    }
    ["end"] => if task.repeats.pop() is some(repeat) {
      // An empty loop would take no ticks, so no quantum could end it.
      if repeat.body_start == task.script.code.size { fail problem("there's nothing to repeat") }
      task.script.code.push(:end_repeat(repeat.body_start))
    } else {
      task.script.code.push(:exit)
      @workload.tasks.push(task.script)
      @open_task = none
    }
    else => task.script.code.push(parse_step(words, @workload, @banks_by_name))
  }
}

fn Parser.add_declaration(edit self, words: [Str], line: Int) {
  match words {
    ["cores", count] => {
      @declare("cores")
      if not @workload.tasks.is_empty() { fail problem("'cores' has to come before the tasks") }
      @workload.cores = parse_number(count, 1, max_addressable, "a number of cores")
    }
    ["quantum", ticks] => {
      @declare("quantum")
      @workload.quantum = parse_count(ticks)
    }
    ["habit", at_least, "of", window] => {
      @declare("habit")
      of_last = parse_number(window, 1, max_window, "a number of stints")
      @workload.habit = Habit {
        at_least: parse_number(at_least, 0, of_last, "a number of stints"),
        of_last,
      }
    }
    ["bank", name, registers, "x", bits] => {
      @declare("bank {name}")
      @banks_by_name[name] = @workload.banks.size
      @workload.banks.push(parse_bank(name, registers, bits))
    }
    ["task", name] => @begin_task(name, @workload.tasks.size % @workload.cores, line)
    ["task", name, "on", core] => @begin_task(name, parse_core(core, @workload), line)
    ["price", name, ..] if Operation.from_name(name) is some(operation) =>
      @add_price(operation, words[2..])
    ["limit", name, cycles] => {
      task = @tasks_by_name.get(name) else fail problem("no task named '{name}' is declared above")
      @declare("limit {name}")
      @workload.tasks[task].limit = parse_cycles(cycles)
      if @first_limit_line is none { @first_limit_line = line }
    }
    else => fail problem("expected {declaration_form(words[0])}")
  }
}

table declaration_form(keyword: Str) -> Str {
  "cores"   => "'cores COUNT'"
  "quantum" => "'quantum TICKS'"
  "habit"   => "'habit COUNT of COUNT'"
  "bank"    => "'bank NAME REGISTERS x BITS'"
  "task"    => "'task NAME [on CORE]'"
  "price"   => "save, restore, zero, trap or fetch after 'price'"
  "limit"   => "'limit TASK CYCLES'"
  else      => "cores, quantum, habit, bank, task, price or limit"
}

fn Parser.declare(edit self, name: Str) {
  if not @declared.add(name) { fail problem("'{name}' is given twice") }
}

fn Parser.begin_task(edit self, name: Str, first_core: Core, line: Int) {
  @declare("task {name}")
  @tasks_by_name[name] = @workload.tasks.size
  @open_task = OpenTask { line, script: Script { name, first_core, code: [] } }
}

fn Parser.add_price(edit self, operation: Operation, words: [Str]) {
  if words.last_items(2) is ["for", name] {
    price = parse_price(operation, words[..words.size - 2])
    @declare("price {operation.name} for {name}")
    @workload.prices[(operation, find_bank(name, @banks_by_name))] = price
  } else {
    price = parse_price(operation, words)
    @declare("price {operation.name}")
    @workload.prices[(operation, none)] = price
  }
}

fn parse_price(operation: Operation, words: [Str]) -> Price {
  match words {
    [cycles, "per", bytes] if operation.is_priced_by_size => Price {
      cycles: parse_cycles(cycles),
      per: parse_count(bytes),
    }
    [cycles] if not operation.is_priced_by_size => Price { cycles: parse_cycles(cycles), per: none }
    else => {
      per = if operation.is_priced_by_size { " per BYTES" } else { "" }
      fail problem("expected 'price {operation.name} CYCLES{per} [for BANK]'")
    }
  }
}

fn find_bank(name: Str, banks_by_name: Map<Text, Bank>) -> Bank {
  banks_by_name.get(name) else fail problem("no bank named '{name}' is declared above")
}

fn parse_bank(name: Str, count: Str, width: Str) -> BankShape {
  registers = parse_count(count)
  bits = parse_count(width)
  if bits % 8 != 0 {
    fail problem("a register's width has to be a multiple of 8 bits")
  }

  register_bytes = bits / 8
  if register_bytes > max_addressable / registers {
    fail problem("the bank is too large to address")
  }

  BankShape { name, registers, register_bytes }
}

fn parse_step(words: [Str], workload: Workload, banks_by_name: Map<Text, Bank>) -> Instruction {
  match words {
    ["read", bank, registers] => :read(parse_span(bank, registers, workload, banks_by_name))
    ["write", bank, registers] => :write(parse_span(bank, registers, workload, banks_by_name), none)
    ["write", bank, registers, value] => {
      span = parse_span(bank, registers, workload, banks_by_name)
      :write(span, parse_value(value, workload.banks[span.bank]))
    }
    ["release", bank] => :release(find_bank(bank, banks_by_name))
    ["work", ticks] => :work(parse_count(ticks))
    ["yield"] => :yield_core
    ["move", core] => :move_to(parse_core(core, workload))
    else => fail problem("expected {step_form(words[0])}")
  }
}

table step_form(keyword: Str) -> Str {
  "read"    => "'read BANK REGISTERS'"
  "write"   => "'write BANK REGISTERS [VALUE]'"
  "release" => "'release BANK'"
  "work"    => "'work TICKS'"
  "yield"   => "nothing after 'yield'"
  "move"    => "'move CORE'"
  "repeat"  => "'repeat TIMES'"
  "end"     => "nothing after 'end'"
  else      => "read, write, release, work, yield, move, repeat or end"
}

// The registers are written as "3", "0-7" or "all".
fn parse_span(
  name: Str,
  registers: Str,
  workload: Workload,
  banks_by_name: Map<Text, Bank>,
) -> Span {
  bank = find_bank(name, banks_by_name)
  shape = workload.banks[bank]
  if registers == "all" { return Span { bank, start: 0, end: shape.size_in_bytes() } }

  (from, to) = registers.cut('-')
  first = parse_number(from, 0, shape.registers - 1, "a register")
  last = parse_number(to else from, first, shape.registers - 1, "a register")
  Span { bank, start: first * shape.register_bytes, end: (last + 1) * shape.register_bytes }
}

fn parse_value(word: Str, shape: BankShape) -> u64 {
  bits = min(shape.register_bytes, 8) * 8
  parsed = if word.strip_prefix("0x") is some(digits) { parse_hex(digits) } else { word.to_u64() }
  if parsed is some(value) and value.bit_width() <= bits { return value }
  fail problem("expected an unsigned value of at most {bits} bits, but found '{word}'")
}

// `parse_digits` returns an Int, which can't hold a value whose top bit is set.
fn parse_hex(digits: Str) -> u64? {
  if digits.is_empty() { return none }
  var value: u64 = 0
  for digit in digits.bytes {
    value = (try value.checked_mul(16)) | u64(try digit.to_digit(16))
  }

  value
}

fn parse_core(word: Str, workload: Workload) -> Core {
  parse_number(word, 0, workload.cores - 1, "a core")
}

fn parse_count(word: Str) -> Count { parse_number(word, 1, Int.max_value(), "a number") }

fn parse_cycles(word: Str) -> Cycles { parse_number(word, 0, max_cycles, "a number of cycles") }

fn parse_number(word: Str, low: Int, high: Int, what: Str) -> Int {
  if word.to_int() is some(number) and low <= number <= high { return number }
  fail problem("expected {what} from {low} to {high}, but found '{word}'")
}
