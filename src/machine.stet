// Every core's register banks and every task's save area, and the ways that state moves among them.
//
// The rules are proved here, for any order of calls. So a policy, which only chooses when to call
// `save` and `load`, can make a run slower but can't make it wrong.
import ./save_area { SaveArea }

// Each is numbered from 0.
pub type Core = Size
pub type Task = Size
pub type Bank = Size

// One bank on one core.
type Registers { bytes: List<u8> = [], owner: Task? = none }

// How one task's bank has got onto cores. Its saves are counted by the save area.
pub data Loads {
  restores: Int = 0,  // from the save area
  zeroings: Int = 0,  // as zeros, since the save area didn't hold it
  fetches: Int = 0,   // after another core had been interrupted to save it
}

// What one `save` or `load` took, whichever tasks' values it moved. It's all for the same bank.
pub data Effort { saves: Size = 0, restores: Size = 0, zeroings: Size = 0, fetches: Size = 0 }

// Where one task's bank is. It's on at most one core, and is dirty if it has changed there since it
// was last saved.
type Placement { core: Core? = none, is_dirty: Bool = false, loads: Loads = Loads {} }

pub type Machine {
  pub readonly bank_sizes: List<Size>,
  registers: List<List<Registers>>,   // by core, and then by bank
  placements: List<List<Placement>>,  // by task, and then by bank
  areas: List<SaveArea>,              // by task

  // By bank, the buffers that moving tasks have left behind. Freeing each and allocating another
  // would make a run that's full of moves a quarter slower.
  spares: List<List<List<u8>>>,
}
  claim @areas.size == @placements.size
  claim every row in @registers { row.size == @bank_sizes.size }
  claim every row in @placements { row.size == @bank_sizes.size }
  claim every area in @areas {
    area.bank_count() == @bank_sizes.size
      and every bank, size in @bank_sizes { area.bank_size(bank) == size }
  }

  claim @spares.size == @bank_sizes.size and every bank, buffers in @spares {
    every buffer in buffers { buffer.size == @bank_sizes[bank] }
  }

  // A core only has bytes for the banks that it holds for a task.
  claim every row in @registers {
    every bank, held in row {
      held.bytes.size == if held.owner is none { 0 } else { @bank_sizes[bank] }
    }
  }

  // Cores and tasks agree about who has what.
  claim every core, row in @registers {
    every bank, held in row {
      if held.owner is some(task) {
        task < @placements.size and @placements[task][bank].core == core
      }
    }
  }
  claim every task, row in @placements {
    every bank, placement in row {
      if placement.core is some(core) {
        core < @registers.size and @registers[core][bank].owner == task
      } else {
        not placement.is_dirty
      }
    }
  }

  // A clean bank can be dropped, because the save area has the same bytes.
  claim every task, row in @placements {
    every bank, placement in row {
      if placement.core is some(core) and not placement.is_dirty {
        every at in 0..@bank_sizes[bank] {
          @registers[core][bank].bytes[at] == @areas[task].byte(bank, at)
        }
      }
    }
  }

  // No bank gets onto a core without being counted, and nothing else is counted.
  claim every pub method { @counted_every_load(old self) }
  claim every pub method except [load] { SaveArea.restore never called }

  // Only a save gives a bank room, and only a release or an exit takes it away.
  claim every pub method except [release, exit] { @kept_every_save(old self) }

  // A task's memory starts at 0, and only ever grows to what its save area takes. So it's the least
  // that would have held that area all along.
  claim every pub method { @tracked_every_peak(old self) }

pub fn Machine.core_count(self) -> Size { @registers.size }
pub fn Machine.task_count(self) -> Size { @placements.size }

pub fn Machine.has(self, core: Core, task: Task, bank: Bank) -> Bool {
  core < @core_count() and task < @task_count() and bank < @bank_sizes.size
}

pub spec fn Machine.has_shape_of(self, other: Machine) -> Bool {
  @core_count() == other.core_count()
    and @task_count() == other.task_count()
    and @bank_sizes == other.bank_sizes
}

pub spec fn Machine.core_of(self, task: Int, bank: Int) -> Core? { @placements[task][bank].core }

// A byte of a task's bank, wherever that bank is now.
pub spec fn Machine.value(self, task: Int, bank: Int, at: Int) -> u8 {
  if @placements[task][bank].core is some(core) {
    @registers[core][bank].bytes[at]
  } else {
    @areas[task].byte(bank, at)
  }
}

// No task's values differ from those it had before.
pub spec fn Machine.keeps_values_of(self, before: Machine) -> Bool {
  every t in 0..@task_count() {
    every b, size in @bank_sizes {
      every at in 0..size { @value(t, b, at) == before.value(t, b, at) }
    }
  }
}

// The task has these bytes at `start` in this bank, and every other value is as it was before.
pub spec fn Machine.has_written(
  self,
  before: Machine,
  task: Int,
  bank: Int,
  start: Int,
  bytes: [u8],
) -> Bool {
  every t in 0..@task_count() {
    every b, size in @bank_sizes {
      every at in 0..size {
        @value(t, b, at)
          == if t == task and b == bank and start <= at < start + bytes.size {
            bytes[at - start]
          } else {
            before.value(t, b, at)
          }
      }
    }
  }
}

// The bank is as if the task had never touched it, with nothing to save and nothing to restore. No
// other bank's values or place have changed, and no count has.
pub spec fn Machine.has_released(self, before: Machine, task: Task, bank: Bank) -> Bool {
  @has_shape_of(before)
    and not @is_dirty(task, bank)
    and not @is_saved(task, bank)
    and @saves(task, bank) == before.saves(task, bank)
    and @loads(task, bank) == before.loads(task, bank)
    and @left_all_but(before, task, bank)
    and every t in 0..@task_count() {
      every b, size in @bank_sizes {
        every at in 0..size {
          @value(t, b, at) == if t == task and b == bank { 0 } else { before.value(t, b, at) }
        }
      }
    }
}

// The save areas hold the banks that they held before and those saved since, and no others.
pub spec fn Machine.kept_every_save(self, before: Machine) -> Bool {
  @has_shape_of(before) and every t in 0..@task_count() {
    @area_size(t) >= before.area_size(t) and every b in 0..@bank_sizes.size {
      @saves(t, b) >= before.saves(t, b)
        and @is_saved(t, b) == (before.is_saved(t, b) or @saves(t, b) > before.saves(t, b))
    }
  }
}

pub spec fn Machine.tracked_every_peak(self, before: Machine) -> Bool {
  @has_shape_of(before)
    and every t in 0..@task_count() { @memory(t) == max(before.memory(t), @area_size(t)) }
}

// The bank was left alone, or else it was dirty, has been saved once, and is now clean.
pub spec fn Machine.saved_only_if_dirty(self, before: Machine, task: Task, bank: Bank) -> Bool {
  if @saves(task, bank) == before.saves(task, bank) {
    @is_dirty(task, bank) == before.is_dirty(task, bank)
  } else {
    @saves(task, bank) == before.saves(task, bank) + 1
      and before.is_dirty(task, bank)
      and not @is_dirty(task, bank)
  }
}

pub spec fn Machine.saved_only_dirty_banks(self, before: Machine) -> Bool {
  every t in 0..@task_count() {
    every b in 0..@bank_sizes.size { @saved_only_if_dirty(before, t, b) }
  }
}

// What holds of any amount of saving and loading.
pub spec fn Machine.only_moved_state(self, before: Machine) -> Bool {
  @has_shape_of(before) and @keeps_values_of(before) and @saved_only_dirty_banks(before)
}

// A bank that has arrived on a core was restored if the save area holds it, and otherwise zeroed.
// It was also fetched if it was dirty where it came from.
pub spec fn Machine.counted_load(self, before: Machine, task: Task, bank: Bank) -> Bool {
  has_arrived = @core_of(task, bank) is some(core) and before.core_of(task, bank) != core
  now = @loads(task, bank)
  was = before.loads(task, bank)
  now.restores == was.restores + Int(has_arrived and @is_saved(task, bank))
    and now.zeroings == was.zeroings + Int(has_arrived and not @is_saved(task, bank))
    and now.fetches == was.fetches + Int(has_arrived and before.is_dirty(task, bank))
}

pub spec fn Machine.counted_every_load(self, before: Machine) -> Bool {
  @has_shape_of(before) and every t in 0..@task_count() {
    every b in 0..@bank_sizes.size { @counted_load(before, t, b) }
  }
}

// While this core was at work, each save that another core had to make was counted as a fetch, and
// nothing else was.
pub spec fn Machine.counted_every_fetch(self, before: Machine, core: Core) -> Bool {
  every t in 0..@task_count() {
    every b in 0..@bank_sizes.size {
      @loads(t, b).fetches - before.loads(t, b).fetches
        == if before.core_of(t, b) == core { 0 } else { @saves(t, b) - before.saves(t, b) }
    }
  }
}

// How often this bank has been saved, restored, zeroed or fetched, for all the tasks together.
pub spec fn Machine.all_saves(self, bank: Bank) -> Int {
  range_list(0, @task_count()).sum(task => @areas[task].save_count(bank))
}

pub spec fn Machine.all_restores(self, bank: Bank) -> Int {
  range_list(0, @task_count()).sum(task => @placements[task][bank].loads.restores)
}

pub spec fn Machine.all_zeroings(self, bank: Bank) -> Int {
  range_list(0, @task_count()).sum(task => @placements[task][bank].loads.zeroings)
}

pub spec fn Machine.all_fetches(self, bank: Bank) -> Int {
  range_list(0, @task_count()).sum(task => @placements[task][bank].loads.fetches)
}

// This bank's counts have grown by the effort, and no other's have changed.
pub spec fn Machine.took(self, before: Machine, bank: Bank, effort: Effort) -> Bool {
  @has_shape_of(before) and every b in 0..@bank_sizes.size {
    added = if b == bank { effort } else { Effort {} }
    @all_saves(b) == before.all_saves(b) + added.saves
      and @all_restores(b) == before.all_restores(b) + added.restores
      and @all_zeroings(b) == before.all_zeroings(b) + added.zeroings
      and @all_fetches(b) == before.all_fetches(b) + added.fetches
  }
}

// The bank hasn't been moved, saved or loaded, and hasn't turned dirty or clean.
pub spec fn Machine.left_alone(self, before: Machine, task: Task, bank: Bank) -> Bool {
  @placements[task][bank] == before.placements[task][bank]
    and @saves(task, bank) == before.saves(task, bank)
    and @is_saved(task, bank) == before.is_saved(task, bank)
}

pub spec fn Machine.left_all_but(self, before: Machine, task: Task, bank: Bank) -> Bool {
  every t in 0..@task_count() {
    every b in 0..@bank_sizes.size { (t == task and b == bank) or @left_alone(before, t, b) }
  }
}

// Besides this task's bank, the only one that's disturbed is the one that was in its way.
pub spec fn Machine.only_displaced(
  self,
  before: Machine,
  core: Core,
  task: Task,
  bank: Bank,
) -> Bool {
  every t in 0..@task_count() {
    every b in 0..@bank_sizes.size {
      (t == task and b == bank)
        or if b == bank and before.core_of(t, b) == core {
          @core_of(t, b) is none and @loads(t, b) == before.loads(t, b)
        } else {
          @left_alone(before, t, b)
        }
    }
  }
}

// If only one task's counts for a bank have changed, that bank's totals have changed by as much.
proof fn totals_follow(now: Machine, before: Machine, task: Task, bank: Bank) {
  require now.has_shape_of(before) and task < now.task_count() and bank < now.bank_sizes.size
  require every t in 0..now.task_count() {
    t == task
      or (now.saves(t, bank) == before.saves(t, bank)
        and now.loads(t, bank) == before.loads(t, bank))
  }

  spec is_now = now.placements[task][bank].loads
  spec was = before.placements[task][bank].loads
  claim now.all_saves(bank) - before.all_saves(bank)
    == now.saves(task, bank) - before.saves(task, bank)
  claim now.all_restores(bank) - before.all_restores(bank) == is_now.restores - was.restores
  claim now.all_zeroings(bank) - before.all_zeroings(bank) == is_now.zeroings - was.zeroings
  claim now.all_fetches(bank) - before.all_fetches(bank) == is_now.fetches - was.fetches

  tasks = range_list(0, now.task_count())
  sum_differs_at(
    tasks,
    task,
    t => now.areas[t].save_count(bank),
    t => before.areas[t].save_count(bank),
  )
  sum_differs_at(
    tasks,
    task,
    t => now.placements[t][bank].loads.restores,
    t => before.placements[t][bank].loads.restores,
  )
  sum_differs_at(
    tasks,
    task,
    t => now.placements[t][bank].loads.zeroings,
    t => before.placements[t][bank].loads.zeroings,
  )
  sum_differs_at(
    tasks,
    task,
    t => now.placements[t][bank].loads.fetches,
    t => before.placements[t][bank].loads.fetches,
  )
}

// Every value and count is 0, and no bank is on a core.
pub spec fn Machine.is_unused(self) -> Bool {
  every task in 0..@task_count() {
    @memory(task) == 0 and every bank, size in @bank_sizes {
      not @is_dirty(task, bank)
        and @core_of(task, bank) is none
        and @saves(task, bank) == 0
        and not @is_saved(task, bank)
        and @loads(task, bank) == Loads { restores: 0, zeroings: 0, fetches: 0 }
        and every at in 0..size { @value(task, bank, at) == 0 }
    }
  }
}

pub fn Machine.new(bank_sizes: [Size], cores: Size, tasks: Size) -> Machine {
  claim result.bank_sizes == bank_sizes
    and result.core_count() == cores
    and result.task_count() == tasks
  claim result.is_unused()

  Machine {
    bank_sizes,
    registers: List.filled(cores, List.filled(bank_sizes.size, Registers {})),
    placements: List.filled(tasks, List.filled(bank_sizes.size, Placement {})),
    areas: List.filled(tasks, SaveArea.new(bank_sizes)),
    spares: List.filled(bank_sizes.size, []),
  }
}

pub fn Machine.is_loaded(self, core: Core, task: Task, bank: Bank) -> Bool {
  @registers[core][bank].owner == task
}

pub fn Machine.is_dirty(self, task: Task, bank: Bank) -> Bool { @placements[task][bank].is_dirty }
pub fn Machine.is_saved(self, task: Task, bank: Bank) -> Bool { @areas[task].holds(bank) }
pub fn Machine.saves(self, task: Task, bank: Bank) -> Int { @areas[task].saves(bank) }
pub fn Machine.loads(self, task: Task, bank: Bank) -> Loads { @placements[task][bank].loads }

// The room that a bank takes in the task's save area.
pub spec fn Machine.room(self, task: Int, bank: Int) -> Int {
  if @areas[task].holds(bank) { @bank_sizes[bank] } else { 0 }
}

pub fn Machine.area_size(self, task: Task) -> Size {
  claim result == range_list(0, @bank_sizes.size).sum(bank => @room(task, bank))

  @areas[task].size_in_bytes()
}

// The most room that the task's save area has taken at once.
pub fn Machine.memory(self, task: Task) -> Size { @areas[task].peak }

// What an instruction on this core sees.
pub fn Machine.read(self, core: Core, bank: Bank) -> [u8] { @registers[core][bank].bytes }

// Saves the task's bank if it's dirty. It stays on its core.
pub fn Machine.save(edit self, task: Task, bank: Bank) -> Effort {
  proved require task < @task_count() and bank < @bank_sizes.size
  claim @only_moved_state(old self)
  claim @took(old self, bank, result)
  claim not @is_dirty(task, bank) and @registers == old @registers
  claim @left_all_but(old self, task, bank)
    and @core_of(task, bank) == (old self).core_of(task, bank)

  edit placement = @placements[task][bank]
  if placement.is_dirty and placement.core is some(core) {
    @areas[task].store(bank, @registers[core][bank].bytes)
    placement.is_dirty = false
    proof totals_follow(self, old self, task, bank)
    return Effort { saves: 1 }
  }

  Effort {}
}

// Puts the task's bank on this core, unless it's there already.
pub fn Machine.load(edit self, core: Core, task: Task, bank: Bank) -> Effort {
  proved require @has(core, task, bank)
  claim @only_moved_state(old self) and @is_loaded(core, task, bank)
  claim @took(old self, bank, result)
  claim @counted_every_fetch(old self, core)
  claim SaveArea.restore.calls.size == Int((old self).core_of(task, bank) != core)
  claim @only_displaced(old self, core, task, bank)

  if @is_loaded(core, task, bank) { return Effort {} }
  var saves = 0
  if @registers[core][bank].owner is some(other) { saves += @save(other, bank).saves }
  is_fetch = @is_dirty(task, bank)
  if is_fetch { saves += @save(task, bank).saves }
  prove @only_moved_state(old self) and @kept_every_save(old self)
  prove @tracked_every_peak(old self) and @took(old self, bank, Effort { saves })
  Effort { ..@restore(core, task, bank, is_fetch), saves }
}

// Replaces whatever this core holds in the bank with the task's values. Neither may be dirty.
fn Machine.restore(edit self, core: Core, task: Task, bank: Bank, is_fetch: Bool) -> Effort {
  proved require @has(core, task, bank) and not @is_loaded(core, task, bank)
  proved require not @is_dirty(task, bank)
  proved require if @registers[core][bank].owner is some(other) { not @is_dirty(other, bank) }
  claim @only_moved_state(old self) and @is_loaded(core, task, bank)
  claim @took(old self, bank, result)
  claim @only_displaced(old self, core, task, bank) and @areas == old @areas

  in_the_way = @registers[core][bank].owner
  if in_the_way is some(other) { @placements[other][bank].core = none }

  // A copy on another core has to go even if it's clean, or the task would find it there, out of
  // date, when it moved back.
  if @placements[task][bank].core is some(previous) {
    left = replace(edit @registers[previous][bank], Registers {})
    if in_the_way is none { @registers[core][bank] = left } else { @spares[bank].push(left.bytes) }
  } else if in_the_way is none {
    @registers[core][bank].bytes = @spares[bank].pop() else List.filled(@bank_sizes[bank], u8(0))
  }

  edit held = @registers[core][bank]
  edit placement = @placements[task][bank]
  was_saved = @areas[task].restore(bank, edit held.bytes)
  held.owner = task
  placement.core = core
  if was_saved { placement.loads.restores += 1 } else { placement.loads.zeroings += 1 }
  if is_fetch { placement.loads.fetches += 1 }
  proof totals_follow(self, old self, task, bank)
  Effort { restores: Int(was_saved), zeroings: Int(not was_saved), fetches: Int(is_fetch) }
}

pub fn Machine.write(edit self, core: Core, task: Task, bank: Bank, start: Size, bytes: [u8]) {
  proved require @has(core, task, bank) and @is_loaded(core, task, bank)
  require start + bytes.size <= @bank_sizes[bank]
  claim @has_shape_of(old self) and @has_written(old self, task, bank, start, bytes)
  claim @took(old self, bank, Effort {})

  // Nothing is saved, and a bank only turns dirty if one of its bytes changes.
  claim every t in 0..@task_count() {
    every b in 0..@bank_sizes.size {
      @saves(t, b) == (old self).saves(t, b)
        and @is_dirty(t, b)
          == ((old self).is_dirty(t, b)
            or (t == task
              and b == bank
              and (old self).read(core, bank)[start..start + bytes.size] != bytes))
    }
  }

  edit target = @registers[core][bank].bytes[start..start + bytes.size]
  if target != bytes {
    target.copy_from(bytes)
    @placements[task][bank].is_dirty = true
  }
}

// Drops the task's values in this bank, wherever they are, without saving them.
pub fn Machine.release(edit self, core: Core, task: Task, bank: Bank) {
  proved require @has(core, task, bank)
  claim @has_released(old self, task, bank)
  claim @took(old self, bank, Effort {})

  // This core keeps the bank if it had it, and no other core does.
  claim if (old self).is_loaded(core, task, bank) {
    @core_of(task, bank) == core
  } else {
    @core_of(task, bank) is none
  }

  if @is_loaded(core, task, bank) {
    @registers[core][bank].bytes.fill(0)
    @placements[task][bank].is_dirty = false
  } else {
    @discard(task, bank)
  }

  @areas[task].release(bank)
}

// Drops all of the task's values, wherever they are, without saving them.
pub fn Machine.exit(edit self, task: Task) {
  proved require task < @task_count()
  claim @only_discarded(old self, task) and @keeps_nothing_of(task)
  claim @took(old self, 0, Effort {})  // No bank's counts have grown.
  claim every t in 0..@task_count() {
    every b in 0..@bank_sizes.size { t == task or @left_alone(old self, t, b) }
  }

  // A spare buffer could still have this task's values in it.
  claim every buffers in @spares { buffers.size == 0 }

  for bank in 0..@bank_sizes.size { @discard(task, bank) }
  for edit buffers in @spares { buffers.clear() }
  @areas[task].release_all()
}

// Takes the task's bank off whichever core has it, without saving it.
fn Machine.discard(edit self, task: Task, bank: Bank) {
  proved require task < @task_count() and bank < @bank_sizes.size
  claim @only_discarded(old self, task) and @left_all_but(old self, task, bank)
  claim @took(old self, bank, Effort {})
  claim @core_of(task, bank) is none and not @is_dirty(task, bank)

  edit placement = @placements[task][bank]
  placement.is_dirty = false
  if placement.core.take() is some(core) { @registers[core][bank] = Registers {} }
}

// None of the task's banks is on a core or in its save area.
pub spec fn Machine.keeps_nothing_of(self, task: Int) -> Bool {
  every bank in 0..@bank_sizes.size {
    @core_of(task, bank) is none and not @areas[task].holds(bank)
  }
}

// Nothing was saved or turned dirty, and every other task has the values it had before.
pub spec fn Machine.only_discarded(self, before: Machine, task: Int) -> Bool {
  @has_shape_of(before) and every t in 0..@task_count() {
    every b, size in @bank_sizes {
      @saves(t, b) == before.saves(t, b)
        and (before.is_dirty(t, b) or not @is_dirty(t, b))
        and every at in 0..size { t == task or @value(t, b, at) == before.value(t, b, at) }
    }
  }
}
