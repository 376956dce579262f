// When a kernel moves a bank before anyone has asked for it. Whatever a policy doesn't do at a task
// switch is done in a trap, when the bank is next used.

pub type Policy = eager | lazy | adaptive

// Whether something happened in each of a task's latest stints, with the newest in bit 0. A stint
// lasts from when a task is switched in until it's switched out.
pub type History { bits: u64 }

pub const max_window = 64
pub type Window = Int where 1 <= it <= max_window

// Something is a habit if it happened in at least so many of a task's latest stints.
pub data Habit { at_least: Size = 2, of_last: Window = 3 }

pub fn History.new() -> History { History { bits: 0 } }
pub fn History.begin_stint(edit self) { @bits = @bits <<% 1 }
pub fn History.mark(edit self) { @bits |= 1 }

fn History.shows(self, habit: Habit) -> Bool {
  (@bits <<% (max_window - habit.of_last)).count_ones() >= habit.at_least
}

// Whether to do at a switch what could wait for a trap. For a load, the history is of the task's
// use of that bank. For a save, it's of the task's moves, since saving early only spares a fetch.
pub fn Policy.acts_early(self, history: History, habit: Habit) -> Bool {
  match self {
    :eager => true
    :lazy => false
    :adaptive => history.shows(habit)
  }
}
