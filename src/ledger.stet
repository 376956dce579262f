// Prices the kernel's work in cycles, and books each cycle to a bank and to the task that waits.
//
// It only keeps running totals, so its size doesn't depend on the number of stints. Cycles are
// i128s, since at the highest price a run that moves 10 GB already overflows an Int.
import ./machine { Bank, Effort, Task }
import ./workload { Cycles, Operation, Workload }

pub type Cause = switching | trapping

// What each operation on one bank costs.
pub data Rates { save: Rate, restore: Rate, zero: Rate, trap: Rate, fetch: Rate }
pub type Rate = i128 where it >= 0

pub data Spent { switching: i128 = 0, trapping: i128 = 0 }

// `worst` is the longest wait of any one stint, and `late` is a count of stints.
pub data Waits { spent: Spent = Spent {}, worst: i128 = 0, late: Int = 0 }

// `wait` is that of the task's current stint so far, or of its next if it has stopped.
type Account {
  limit: Cycles?,
  wait: i128 = 0,
  waits: Waits = Waits {},
  earlier: ProofOnly<List<i128>> = proof_only([]),  // the wait of each stint that has ended
}
  claim @waits.spent.switching + @waits.spent.trapping == @earlier.sum() + @wait
  claim @wait <= @waits.worst and every wait in @earlier { wait <= @waits.worst }
  claim @wait == @waits.worst or any wait in @earlier { wait == @waits.worst }
  claim @waits.late == @earlier.count(wait => is_late(wait, @limit)) + Int(is_late(@wait, @limit))
  claim @wait >= 0 and (@waits.late > 0) == is_late(@waits.worst, @limit)

spec fn is_late(wait: Int, limit: Cycles?) -> Bool { limit is some(most) and wait > most }

pub type Ledger {
  is_priced: Bool,
  pub readonly rates: List<Rates>,  // by bank
  pub readonly banks: List<Spent>,
  accounts: List<Account>,  // by task
}
  // Every cycle is booked to one bank and to one task.
  claim @banks.sum(spent => spent.switching) == @accounts.sum(task => task.waits.spent.switching)
  claim @banks.sum(spent => spent.trapping) == @accounts.sum(task => task.waits.spent.trapping)
  claim @rates.size == @banks.size
  claim @is_priced or every rates in @rates {
    rates == Rates { save: 0, restore: 0, zero: 0, trap: 0, fetch: 0 }
  }
  claim every method { @has_terms_of(old self) }

pub spec fn Ledger.has_terms_of(self, other: Ledger) -> Bool {
  @rates == other.rates
    and @accounts.size == other.accounts.size
    and every task, account in @accounts { account.limit == other.accounts[task].limit }
}

// The rates and limits are those that the workload gives.
pub spec fn Ledger.follows(self, workload: Workload) -> Bool {
  @rates.size == workload.banks.size
    and @accounts.size == workload.tasks.size
    and (every task, script in workload.tasks { @accounts[task].limit == script.limit })
    and every bank, rates in @rates {
      rates.save == listed_price(workload, :save, bank)
        and rates.restore == listed_price(workload, :restore, bank)
        and rates.zero == listed_price(workload, :zero, bank)
        and rates.trap == listed_price(workload, :trap, bank)
        and rates.fetch == listed_price(workload, :fetch, bank)
    }
}

spec fn listed_price(workload: Workload, operation: Operation, bank: Bank) -> Int {
  has_own = workload.prices.has((operation, bank))
  price = workload.prices.get((operation, if has_own { some(bank) } else { none })) else return 0
  per = price.per else return price.cycles
  size = workload.banks[bank].registers * workload.banks[bank].register_bytes
  price.cycles * (size / per + Int(size % per > 0))
}

pub spec fn Ledger.cycles_of(self, bank: Int) -> Int {
  @banks[bank].switching + @banks[bank].trapping
}

pub spec fn Ledger.cycles(self) -> Int { @banks.sum(spent => spent.switching + spent.trapping) }

// No stint of any task has waited longer than that task's limit.
pub spec fn Ledger.kept_every_limit(self) -> Bool {
  every account in @accounts {
    not is_late(account.wait, account.limit)
      and every wait in account.earlier { not is_late(wait, account.limit) }
  }
}

pub fn Ledger.new(workload: Workload) -> Ledger {
  claim result.follows(workload) and every spent in result.banks { spent == Spent {} }

  Ledger {
    is_priced: not workload.prices.is_empty(),
    rates: List.filled_by(workload.banks.size, bank => Rates {
      save: rate(workload, :save, bank),
      restore: rate(workload, :restore, bank),
      zero: rate(workload, :zero, bank),
      trap: rate(workload, :trap, bank),
      fetch: rate(workload, :fetch, bank),
    }),
    banks: List.filled(workload.banks.size, Spent {}),
    accounts: workload.tasks.map(script => Account { limit: script.limit }),
  }
}

fn rate(workload: Workload, operation: Operation, bank: Bank) -> Rate {
  require bank < workload.banks.size
  claim result == listed_price(workload, operation, bank)

  price =
    workload.prices.get((operation, bank)) else workload.prices.get((operation, none)) else return 0
  per = price.per else return price.cycles
  i128(price.cycles) * workload.banks[bank].size_in_bytes().ceil_div(per)
}

// Books the effort to the bank and to the waiting task. If it's for a trap, so is the trap's price.
pub inline fn Ledger.charge(edit self, waiter: Task, bank: Bank, cause: Cause, effort: Effort) {
  claim every b, rates in @rates {
    @cycles_of(b)
      == (old self).cycles_of(b)
        + if b != bank {
          0
        } else {
          rates.save * effort.saves
            + rates.restore * effort.restores
            + rates.zero * effort.zeroings
            + rates.fetch * effort.fetches
            + rates.trap * Int(cause is :trapping)
        }
  }

  // With small banks, adding up zeros would make a run that has no prices a third slower.
  if not @is_priced { return }

  rates = @rates[bank]
  cycles = rates.save * effort.saves
    + rates.restore * effort.restores
    + rates.zero * effort.zeroings
    + rates.fetch * effort.fetches
    + if cause is :trapping { rates.trap } else { 0 }

  @banks[bank].add(cause, cycles)
  @accounts[waiter].add(cause, cycles)
}

// Whatever the task waits for after this belongs to its next stint.
pub fn Ledger.end_stint(edit self, task: Task) {
  edit account = @accounts[task]
  account.earlier = proof_only(account.earlier + [account.wait])
  account.wait = 0
}

pub fn Ledger.waits_of(self, task: Task) -> Waits { @accounts[task].waits }

pub fn Ledger.total(self) -> Waits {
  claim result.spent.switching == @accounts.sum(task => task.waits.spent.switching)
  claim result.spent.trapping == @accounts.sum(task => task.waits.spent.trapping)
  claim result.spent.switching + result.spent.trapping == @cycles()
  claim result.late == @accounts.sum(task => task.waits.late)
  claim result.late >= 0 and (result.late == 0) == @kept_every_limit()
  claim every task in @accounts { task.waits.worst <= result.worst }
  claim result.worst == 0 or any task in @accounts { task.waits.worst == result.worst }

  var total = Waits {}
  for account in @accounts {
    total.spent.switching += account.waits.spent.switching
    total.spent.trapping += account.waits.spent.trapping
    total.worst = max(total.worst, account.waits.worst)
    total.late += account.waits.late
  }

  total
}

// A stint is counted as late at the moment that its wait passes the limit.
fn Account.add(edit self, cause: Cause, cycles: i128) {
  proved require cycles >= 0

  if @limit is some(limit) and @wait <= limit < @wait + cycles { @waits.late += 1 }
  @wait += cycles
  @waits.worst = max(@waits.worst, @wait)
  @waits.spent.add(cause, cycles)
}

fn Spent.add(edit self, cause: Cause, cycles: i128) {
  match cause {
    :switching => @switching += cycles
    :trapping => @trapping += cycles
  }
}

pub fn Spent.cycles(self) -> i128 { @switching + @trapping }
