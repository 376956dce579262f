// The bytes that a write puts in its registers: the script's value, or else made-up ones.
import random

// A byte of some registers that are `width` bytes wide, and have the value in each 64-bit lane.
pub spec fn lane_byte(value: u64, width: Int, at: Int) -> u8 {
  if width > 0 and at >= 0 { value.le_bytes()[at % width % 8] } else { 0 }
}

pub fn fill_registers(edit bytes: [u8], width: Size, value: u64) {
  claim every at, byte in bytes { byte == lane_byte(value, width, at) }

  for start in 0..bytes.size by width {
    invariant start % width == 0
    invariant every at in 0..start { bytes[at] == lane_byte(value, width, at) }

    fill_lanes(edit bytes[start..start + width], value, step: 0)
  }
}

// The values that one task makes up, for its writes that give none.
pub type Sequence { rng: random.Rng }

// Every task's starts from the same seed. Its number would be no good as one, since that depends on
// the tasks above it, and nor would its name, since renaming a task mustn't change a figure.
pub fn Sequence.new() -> Sequence { Sequence { rng: random.new(0) } }

// This write is always a change, even in a narrow register. The next may not be: if the script
// gives the value that happened to be made up here, it changes nothing, and may spare a save.
pub fn Sequence.make_up(edit self, edit bytes: [u8]) {
  claim bytes[0] != (old bytes)[0]

  first_byte = bytes[0]
  fill_lanes(edit bytes, @rng.next(), step: 1)
  if bytes[0] == first_byte { bytes[0] = ~first_byte }
}

// Fills little-endian 64-bit lanes with `first`, `first + step` and so on. The last may be cut
// short.
fn fill_lanes(edit bytes: [u8], first: u64, step: u64) {
  claim if step == 0 {
    every at, byte in bytes { byte == first.le_bytes()[at % 8] }
  }

  var lane = first
  whole_lanes = bytes.size / 8
  for index in 0..whole_lanes {
    invariant if step == 0 {
      lane == first and every at in 0..index * 8 { bytes[at] == first.le_bytes()[at % 8] }
    }

    bytes.store_le64(index * 8, lane)
    lane = lane +% step
  }

  edit rest = bytes[whole_lanes * 8..]
  rest.copy_from(lane.le_bytes()[..rest.size])
}
