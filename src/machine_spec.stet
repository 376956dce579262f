// The terms that the claims about a Machine are written in. None of this is compiled, and it's kept
// apart from the code that it checks, so that one slip can't change both.
part of machine

// ## What the machine holds

pub spec fn Machine.has_shape_of(self, other: Machine) -> Bool {
  @core_count() == other.core_count()
    and @task_count() == other.task_count()
    and @bank_sizes == other.bank_sizes
}

pub spec fn Machine.core_of(self, task: Int, bank: Int) -> Core? { @placements[task][bank].core }

// A byte of a task's bank, wherever that bank is now.
pub spec fn Machine.value(self, task: Int, bank: Int, at: Int) -> u8 {
  if @placements[task][bank].core is some(core) {
    @registers[core][bank].bytes[at]
  } else {
    @areas[task].byte(bank, at)
  }
}

// The room that a bank takes in the task's save area.
pub spec fn Machine.room(self, task: Int, bank: Int) -> Int {
  if @areas[task].holds(bank) { @bank_sizes[bank] } else { 0 }
}

// Every value and count is 0, and no bank is on a core.
pub spec fn Machine.is_unused(self) -> Bool {
  every task in 0..@task_count() {
    @memory(task) == 0 and every bank, size in @bank_sizes {
      not @is_dirty(task, bank)
        and @core_of(task, bank) is none
        and @saves(task, bank) == 0
        and not @is_saved(task, bank)
        and @loads(task, bank) == Loads { restores: 0, zeroings: 0, fetches: 0 }
        and every at in 0..size { @value(task, bank, at) == 0 }
    }
  }
}

// None of the task's banks is on a core or in its save area.
pub spec fn Machine.keeps_nothing_of(self, task: Int) -> Bool {
  every bank in 0..@bank_sizes.size {
    @core_of(task, bank) is none and not @areas[task].holds(bank)
  }
}

// ## What a call did to the values

// No task's values differ from those it had before.
pub spec fn Machine.keeps_values_of(self, before: Machine) -> Bool {
  every t in 0..@task_count() {
    every b, size in @bank_sizes {
      every at in 0..size { @value(t, b, at) == before.value(t, b, at) }
    }
  }
}

// The task has these bytes at `start` in this bank, and every other value is as it was before.
pub spec fn Machine.has_written(
  self,
  before: Machine,
  task: Int,
  bank: Int,
  start: Int,
  bytes: [u8],
) -> Bool {
  every t in 0..@task_count() {
    every b, size in @bank_sizes {
      every at in 0..size {
        @value(t, b, at)
          == if t == task and b == bank and start <= at < start + bytes.size {
            bytes[at - start]
          } else {
            before.value(t, b, at)
          }
      }
    }
  }
}

// The bank is as if the task had never touched it, with nothing to save and nothing to restore. No
// other bank's values or place have changed, and no count has.
pub spec fn Machine.has_released(self, before: Machine, task: Task, bank: Bank) -> Bool {
  @has_shape_of(before)
    and not @is_dirty(task, bank)
    and not @is_saved(task, bank)
    and @saves(task, bank) == before.saves(task, bank)
    and @loads(task, bank) == before.loads(task, bank)
    and @left_all_but(before, task, bank)
    and every t in 0..@task_count() {
      every b, size in @bank_sizes {
        every at in 0..size {
          @value(t, b, at) == if t == task and b == bank { 0 } else { before.value(t, b, at) }
        }
      }
    }
}

// Nothing was saved or turned dirty, and every other task has the values it had before.
pub spec fn Machine.only_discarded(self, before: Machine, task: Int) -> Bool {
  @has_shape_of(before) and every t in 0..@task_count() {
    every b, size in @bank_sizes {
      @saves(t, b) == before.saves(t, b)
        and (before.is_dirty(t, b) or not @is_dirty(t, b))
        and every at in 0..size { t == task or @value(t, b, at) == before.value(t, b, at) }
    }
  }
}

// What holds of any amount of saving and loading.
pub spec fn Machine.only_moved_state(self, before: Machine) -> Bool {
  @has_shape_of(before) and @keeps_values_of(before) and @saved_only_dirty_banks(before)
}

// ## What a call did to the save areas

// The save areas hold the banks that they held before and those saved since, and no others.
pub spec fn Machine.kept_every_save(self, before: Machine) -> Bool {
  @has_shape_of(before) and every t in 0..@task_count() {
    @area_size(t) >= before.area_size(t) and every b in 0..@bank_sizes.size {
      @saves(t, b) >= before.saves(t, b)
        and @is_saved(t, b) == (before.is_saved(t, b) or @saves(t, b) > before.saves(t, b))
    }
  }
}

pub spec fn Machine.tracked_every_peak(self, before: Machine) -> Bool {
  @has_shape_of(before)
    and every t in 0..@task_count() { @memory(t) == max(before.memory(t), @area_size(t)) }
}

// The bank was left alone, or else it was dirty, has been saved once, and is now clean.
pub spec fn Machine.saved_only_if_dirty(self, before: Machine, task: Task, bank: Bank) -> Bool {
  if @saves(task, bank) == before.saves(task, bank) {
    @is_dirty(task, bank) == before.is_dirty(task, bank)
  } else {
    @saves(task, bank) == before.saves(task, bank) + 1
      and before.is_dirty(task, bank)
      and not @is_dirty(task, bank)
  }
}

pub spec fn Machine.saved_only_dirty_banks(self, before: Machine) -> Bool {
  every t in 0..@task_count() {
    every b in 0..@bank_sizes.size { @saved_only_if_dirty(before, t, b) }
  }
}

// ## Which banks a call left alone

// The bank hasn't been moved, saved or loaded, and hasn't turned dirty or clean.
pub spec fn Machine.left_alone(self, before: Machine, task: Task, bank: Bank) -> Bool {
  @placements[task][bank] == before.placements[task][bank]
    and @saves(task, bank) == before.saves(task, bank)
    and @is_saved(task, bank) == before.is_saved(task, bank)
}

pub spec fn Machine.left_all_but(self, before: Machine, task: Task, bank: Bank) -> Bool {
  every t in 0..@task_count() {
    every b in 0..@bank_sizes.size { (t == task and b == bank) or @left_alone(before, t, b) }
  }
}

// Besides this task's bank, the only one that's disturbed is the one that was in its way.
pub spec fn Machine.only_displaced(
  self,
  before: Machine,
  core: Core,
  task: Task,
  bank: Bank,
) -> Bool {
  every t in 0..@task_count() {
    every b in 0..@bank_sizes.size {
      (t == task and b == bank)
        or if b == bank and before.core_of(t, b) == core {
          @core_of(t, b) is none and @loads(t, b) == before.loads(t, b)
        } else {
          @left_alone(before, t, b)
        }
    }
  }
}

// ## What a call counted

// A bank that has arrived on a core was restored if the save area holds it, and otherwise zeroed.
// It was also fetched if it was dirty where it came from.
pub spec fn Machine.counted_load(self, before: Machine, task: Task, bank: Bank) -> Bool {
  has_arrived = @core_of(task, bank) is some(core) and before.core_of(task, bank) != core
  now = @loads(task, bank)
  was = before.loads(task, bank)
  now.restores == was.restores + Int(has_arrived and @is_saved(task, bank))
    and now.zeroings == was.zeroings + Int(has_arrived and not @is_saved(task, bank))
    and now.fetches == was.fetches + Int(has_arrived and before.is_dirty(task, bank))
}

pub spec fn Machine.counted_every_load(self, before: Machine) -> Bool {
  @has_shape_of(before) and every t in 0..@task_count() {
    every b in 0..@bank_sizes.size { @counted_load(before, t, b) }
  }
}

// While this core was at work, each save that another core had to make was counted as a fetch, and
// nothing else was.
pub spec fn Machine.counted_every_fetch(self, before: Machine, core: Core) -> Bool {
  every t in 0..@task_count() {
    every b in 0..@bank_sizes.size {
      @loads(t, b).fetches - before.loads(t, b).fetches
        == if before.core_of(t, b) == core { 0 } else { @saves(t, b) - before.saves(t, b) }
    }
  }
}

pub type Counter = saves | restores | zeroings | fetches

spec fn Machine.count(self, task: Int, bank: Int, counter: Counter) -> Int {
  match counter {
    :saves => @areas[task].save_count(bank)
    :restores => @placements[task][bank].loads.restores
    :zeroings => @placements[task][bank].loads.zeroings
    :fetches => @placements[task][bank].loads.fetches
  }
}

spec fn Effort.count(self, counter: Counter) -> Int {
  match counter {
    :saves => @saves
    :restores => @restores
    :zeroings => @zeroings
    :fetches => @fetches
  }
}

// How often this bank has been saved, restored, zeroed or fetched, for all the tasks together.
pub spec fn Machine.total(self, bank: Bank, counter: Counter) -> Int {
  range_list(0, @task_count()).sum(task => @count(task, bank, counter))
}

// This bank's totals have grown by the effort, and no other's have changed.
pub spec fn Machine.took(self, before: Machine, bank: Bank, effort: Effort) -> Bool {
  @has_shape_of(before) and every b in 0..@bank_sizes.size {
    every counter: Counter {
      @total(b, counter)
        == before.total(b, counter) + if b == bank { effort.count(counter) } else { 0 }
    }
  }
}

// No bank's totals have changed.
pub spec fn Machine.took_nothing(self, before: Machine) -> Bool {
  @has_shape_of(before) and every b in 0..@bank_sizes.size {
    every counter: Counter { @total(b, counter) == before.total(b, counter) }
  }
}

// If only one task's counts for a bank have changed, that bank's totals have changed by as much.
proof fn totals_follow(now: Machine, before: Machine, task: Task, bank: Bank) {
  require now.has_shape_of(before) and task < now.task_count() and bank < now.bank_sizes.size
  require every t in 0..now.task_count() {
    t == task
      or (now.saves(t, bank) == before.saves(t, bank)
        and now.loads(t, bank) == before.loads(t, bank))
  }

  claim every counter: Counter {
    now.total(bank, counter) - before.total(bank, counter)
      == now.count(task, bank, counter) - before.count(task, bank, counter)
  } by {
    sum_differs_at(
      range_list(0, now.task_count()),
      task,
      t => now.count(t, bank, counter),
      t => before.count(t, bank, counter),
    )
  }
}
