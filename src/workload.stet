// A processor and the tasks to run on it, as a workload file describes them.
import ./machine { Bank, Core }
import ./policy { Habit }

pub type Count = Int where it >= 1

pub const max_cycles = 1_000_000_000
pub type Cycles = Int where 0 <= it <= max_cycles

pub data Workload {
  cores: Size = 1,
  quantum: Count = 100,  // the most ticks in a task's turn
  habit: Habit = Habit {},
  banks: List<BankShape> = [],
  tasks: List<Script> = [],
  prices: Map<(Operation, Bank?), Price> = Map(),  // A general price has no bank.
}

pub table Operation | is_priced_by_size: Bool {
  save              | true
  restore           | true
  zero              | true
  trap              | false
  fetch             | false
}

// So many cycles for every `per` bytes, or else whatever the size.
pub data Price { cycles: Cycles, per: Count? }

pub data BankShape { name: Text, registers: Size, register_bytes: Size }

pub fn BankShape.size_in_bytes(self) -> Size { @registers * @register_bytes }

pub data Script {
  name: Text,
  first_core: Core,
  code: List<Instruction>,
  limit: Cycles? = none,  // the longest that one stint may wait
}

pub spec fn Script.writes_to(self, bank: Int) -> Bool {
  any instruction in @code { instruction is :write(span, _) and span.bank == bank }
}

// Some neighboring registers, as a range of their bank's bytes.
pub data Span { bank: Bank, start: Size, end: Size }

// Loops are flat, so no depth of nesting can overflow the stack.
pub type Instruction =
  | read(Span)
  | write(Span, value: u64?)  // with no value, the bench makes up new ones
  | release(Bank)
  | work(ticks: Count)
  | yield_core
  | move_to(Core)
  | repeat(times: Count)
  | end_repeat(body_start: Size)
  | exit
