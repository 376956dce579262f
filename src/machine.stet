// Every core's register banks and every task's save area, and the ways that state moves among them.
//
// The rules are proved here, for any order of calls. So a policy, which only chooses when to call
// `save` and `load`, can make a run slower but can't make it wrong. The terms that the claims use
// are defined in machine_spec.stet.
import ./save_area { SaveArea }

part machine_spec

// Each is numbered from 0.
pub type Core = Size
pub type Task = Size
pub type Bank = Size

// One bank on one core.
type Registers { bytes: List<u8> = [], owner: Task? = none }

// How one task's bank has got onto cores. Its saves are counted by the save area.
pub data Loads {
  restores: Int = 0,  // from the save area
  zeroings: Int = 0,  // as zeros, since the save area didn't hold it
  fetches: Int = 0,   // after another core had been interrupted to save it
}

// What one `save` or `load` took, whichever tasks' values it moved. It's all for the same bank.
pub data Effort { saves: Size = 0, restores: Size = 0, zeroings: Size = 0, fetches: Size = 0 }

// Where one task's bank is. It's on at most one core, and is dirty if it has changed there since it
// was last saved.
type Placement { core: Core? = none, is_dirty: Bool = false, loads: Loads = Loads {} }

pub type Machine {
  pub readonly bank_sizes: List<Size>,
  registers: List<List<Registers>>,   // by core, and then by bank
  placements: List<List<Placement>>,  // by task, and then by bank
  areas: List<SaveArea>,              // by task

  // By bank, the buffers that moving tasks have left behind. Freeing each and allocating another
  // would make a run that's full of moves a quarter slower.
  spares: List<List<List<u8>>>,
}
  claim @areas.size == @placements.size
  claim every row in @registers { row.size == @bank_sizes.size }
  claim every row in @placements { row.size == @bank_sizes.size }
  claim every area in @areas {
    area.bank_count() == @bank_sizes.size
      and every bank, size in @bank_sizes { area.bank_size(bank) == size }
  }

  claim @spares.size == @bank_sizes.size and every bank, buffers in @spares {
    every buffer in buffers { buffer.size == @bank_sizes[bank] }
  }

  // A core only has bytes for the banks that it holds for a task.
  claim every row in @registers {
    every bank, held in row {
      held.bytes.size == if held.owner is none { 0 } else { @bank_sizes[bank] }
    }
  }

  // Cores and tasks agree about who has what.
  claim every core, row in @registers {
    every bank, held in row {
      if held.owner is some(task) {
        task < @placements.size and @placements[task][bank].core == core
      }
    }
  }
  claim every task, row in @placements {
    every bank, placement in row {
      if placement.core is some(core) {
        core < @registers.size and @registers[core][bank].owner == task
      } else {
        not placement.is_dirty
      }
    }
  }

  // A clean bank can be dropped, because the save area has the same bytes.
  claim every task, row in @placements {
    every bank, placement in row {
      if placement.core is some(core) and not placement.is_dirty {
        every at in 0..@bank_sizes[bank] {
          @registers[core][bank].bytes[at] == @areas[task].byte(bank, at)
        }
      }
    }
  }

  // No bank gets onto a core without being counted, and nothing else is counted.
  claim every pub method { @counted_every_load(old self) }
  claim every pub method except [load] { SaveArea.restore never called }

  // Only a save gives a bank room, and only a release or an exit takes it away.
  claim every pub method except [release, exit] { @kept_every_save(old self) }

  // A task's memory starts at 0, and only ever grows to what its save area takes. So it's the least
  // that would have held that area all along.
  claim every pub method { @tracked_every_peak(old self) }

pub fn Machine.new(bank_sizes: [Size], cores: Size, tasks: Size) -> Machine {
  claim result.bank_sizes == bank_sizes
    and result.core_count() == cores
    and result.task_count() == tasks
  claim result.is_unused()

  Machine {
    bank_sizes,
    registers: List.filled(cores, List.filled(bank_sizes.size, Registers {})),
    placements: List.filled(tasks, List.filled(bank_sizes.size, Placement {})),
    areas: List.filled(tasks, SaveArea.new(bank_sizes)),
    spares: List.filled(bank_sizes.size, []),
  }
}

pub fn Machine.core_count(self) -> Size { @registers.size }
pub fn Machine.task_count(self) -> Size { @placements.size }

pub fn Machine.has(self, core: Core, task: Task, bank: Bank) -> Bool {
  core < @core_count() and task < @task_count() and bank < @bank_sizes.size
}

pub fn Machine.is_loaded(self, core: Core, task: Task, bank: Bank) -> Bool {
  @registers[core][bank].owner == task
}

pub fn Machine.is_dirty(self, task: Task, bank: Bank) -> Bool { @placements[task][bank].is_dirty }
pub fn Machine.is_saved(self, task: Task, bank: Bank) -> Bool { @areas[task].holds(bank) }
pub fn Machine.saves(self, task: Task, bank: Bank) -> Int { @areas[task].saves(bank) }
pub fn Machine.loads(self, task: Task, bank: Bank) -> Loads { @placements[task][bank].loads }

pub fn Machine.area_size(self, task: Task) -> Size {
  claim result == range_list(0, @bank_sizes.size).sum(bank => @room(task, bank))

  @areas[task].size_in_bytes()
}

// The most room that the task's save area has taken at once.
pub fn Machine.memory(self, task: Task) -> Size { @areas[task].peak }

// What an instruction on this core sees.
pub fn Machine.read(self, core: Core, bank: Bank) -> [u8] { @registers[core][bank].bytes }

// Saves the task's bank if it's dirty. It stays on its core.
pub fn Machine.save(edit self, task: Task, bank: Bank) -> Effort {
  proved require task < @task_count() and bank < @bank_sizes.size
  claim @only_moved_state(old self)
  claim @took(old self, bank, result)
  claim not @is_dirty(task, bank) and @registers == old @registers
  claim @left_all_but(old self, task, bank)
    and @core_of(task, bank) == (old self).core_of(task, bank)

  edit placement = @placements[task][bank]
  if placement.is_dirty and placement.core is some(core) {
    @areas[task].store(bank, @registers[core][bank].bytes)
    placement.is_dirty = false
    proof totals_follow(self, old self, task, bank)
    return Effort { saves: 1 }
  }

  Effort {}
}

// Puts the task's bank on this core, unless it's there already.
pub fn Machine.load(edit self, core: Core, task: Task, bank: Bank) -> Effort {
  proved require @has(core, task, bank)
  claim @only_moved_state(old self) and @is_loaded(core, task, bank)
  claim @took(old self, bank, result)
  claim @counted_every_fetch(old self, core)
  claim SaveArea.restore.calls.size == Int((old self).core_of(task, bank) != core)
  claim @only_displaced(old self, core, task, bank)

  if @is_loaded(core, task, bank) { return Effort {} }
  var saves = 0
  if @registers[core][bank].owner is some(other) { saves += @save(other, bank).saves }
  is_fetch = @is_dirty(task, bank)
  if is_fetch { saves += @save(task, bank).saves }
  prove @only_moved_state(old self) and @kept_every_save(old self)
  prove @tracked_every_peak(old self) and @took(old self, bank, Effort { saves })

  // The saves have moved and loaded nothing.
  prove every t in 0..@task_count() {
    every b in 0..@bank_sizes.size {
      @core_of(t, b) == (old self).core_of(t, b) and @loads(t, b) == (old self).loads(t, b)
    }
  }

  Effort { ..@restore_or_zero(core, task, bank, is_fetch), saves }
}

// Replaces whatever this core holds in the bank with the task's values. Neither may be dirty.
// It's inline because that's measurably faster in a run that's full of switches.
inline fn Machine.restore_or_zero(
  edit self,
  core: Core,
  task: Task,
  bank: Bank,
  is_fetch: Bool,
) -> Effort {
  proved require @has(core, task, bank) and not @is_loaded(core, task, bank)
  proved require not @is_dirty(task, bank)
  proved require if @registers[core][bank].owner is some(other) { not @is_dirty(other, bank) }
  claim @only_moved_state(old self) and @is_loaded(core, task, bank)
  claim @took(old self, bank, result)
  claim @only_displaced(old self, core, task, bank) and @areas == old @areas
  spec was = (old self).loads(task, bank)
  claim @loads(task, bank).restores == was.restores + Int(@is_saved(task, bank))
    and @loads(task, bank).zeroings == was.zeroings + Int(not @is_saved(task, bank))
    and @loads(task, bank).fetches == was.fetches + Int(is_fetch)

  if @registers[core][bank].owner is some(other) {
    // The task takes over the other's buffer, so it doesn't need the one that it left elsewhere.
    @keep_as_spare(task, bank)
    @placements[other][bank].core = none
  } else {
    buffer = @find_buffer(task, bank)
    @registers[core][bank].bytes = buffer
  }

  edit held = @registers[core][bank]
  edit placement = @placements[task][bank]
  held.owner = task
  placement.core = core
  was_saved = @areas[task].restore(bank, edit held.bytes)
  placement.loads.count(was_saved, is_fetch)
  proof totals_follow(self, old self, task, bank)
  Effort { restores: Int(was_saved), zeroings: Int(not was_saved), fetches: Int(is_fetch) }
}

fn Loads.count(edit self, was_saved: Bool, is_fetch: Bool) {
  if was_saved { @restores += 1 } else { @zeroings += 1 }
  if is_fetch { @fetches += 1 }
}

// A buffer for a core that has none: the one that the task left on another core, or else a spare,
// or else a new one. It may have anyone's old values in it.
fn Machine.find_buffer(edit self, task: Task, bank: Bank) -> List<u8> {
  proved require task < @task_count() and bank < @bank_sizes.size and not @is_dirty(task, bank)

  if @placements[task][bank].core is some(core) { return @unload(core, task, bank) }
  @spares[bank].pop() else List.filled(@bank_sizes[bank], u8(0))
}

// The core that the task has left will have no buffer, so its next load can use this one.
fn Machine.keep_as_spare(edit self, task: Task, bank: Bank) {
  proved require task < @task_count() and bank < @bank_sizes.size and not @is_dirty(task, bank)

  if @placements[task][bank].core is some(core) { @spares[bank].push(@unload(core, task, bank)) }
}

// Takes the task's clean bank off the core that it has left, and returns the buffer. If the copy
// stayed, the task would find it there, out of date, when it moved back.
fn Machine.unload(edit self, core: Core, task: Task, bank: Bank) -> List<u8> {
  proved require @has(core, task, bank) and @is_loaded(core, task, bank)
  proved require not @is_dirty(task, bank)

  @placements[task][bank].core = none
  replace(edit @registers[core][bank], Registers {}).bytes
}

pub fn Machine.write(edit self, core: Core, task: Task, bank: Bank, start: Size, bytes: [u8]) {
  proved require @has(core, task, bank) and @is_loaded(core, task, bank)
  require start + bytes.size <= @bank_sizes[bank]
  claim @has_shape_of(old self) and @has_written(old self, task, bank, start, bytes)
  claim @took_nothing(old self)

  // Nothing is saved, and a bank only turns dirty if one of its bytes changes.
  claim every t in 0..@task_count() {
    every b in 0..@bank_sizes.size {
      @saves(t, b) == (old self).saves(t, b)
        and @is_dirty(t, b)
          == ((old self).is_dirty(t, b)
            or (t == task
              and b == bank
              and (old self).read(core, bank)[start..start + bytes.size] != bytes))
    }
  }

  edit target = @registers[core][bank].bytes[start..start + bytes.size]
  if target != bytes {
    target.copy_from(bytes)
    @placements[task][bank].is_dirty = true
  }
}

// Drops the task's values in this bank, wherever they are, without saving them.
pub fn Machine.release(edit self, core: Core, task: Task, bank: Bank) {
  proved require @has(core, task, bank)
  claim @has_released(old self, task, bank)
  claim @took_nothing(old self)

  // This core keeps the bank if it had it, and no other core does.
  claim if (old self).is_loaded(core, task, bank) {
    @core_of(task, bank) == core
  } else {
    @core_of(task, bank) is none
  }

  if @is_loaded(core, task, bank) {
    @registers[core][bank].bytes.fill(0)
    @placements[task][bank].is_dirty = false
  } else {
    @discard(task, bank)
  }

  @areas[task].release(bank)
}

// Drops all of the task's values, wherever they are, without saving them.
pub fn Machine.exit(edit self, task: Task) {
  proved require task < @task_count()
  claim @only_discarded(old self, task) and @keeps_nothing_of(task)
  claim @took_nothing(old self)
  claim every t in 0..@task_count() {
    every b in 0..@bank_sizes.size { t == task or @left_alone(old self, t, b) }
  }

  // A spare buffer could still have this task's values in it.
  claim every buffers in @spares { buffers.size == 0 }

  for bank in 0..@bank_sizes.size { @discard(task, bank) }
  for edit buffers in @spares { buffers.clear() }
  @areas[task].release_all()
}

// Takes the task's bank off whichever core has it, without saving it. The buffer is freed, and not
// kept as a spare. No move is under way, so there may be no load to use it again, and once a task
// has exited, none of its values may be kept.
fn Machine.discard(edit self, task: Task, bank: Bank) {
  proved require task < @task_count() and bank < @bank_sizes.size
  claim @only_discarded(old self, task) and @left_all_but(old self, task, bank)
  claim @took_nothing(old self)
  claim @core_of(task, bank) is none and not @is_dirty(task, bank)

  edit placement = @placements[task][bank]
  placement.is_dirty = false
  if placement.core.take() is some(core) { @registers[core][bank] = Registers {} }
}
