const ann = 0
const bo = 1
const vec = 0

// Two cores and two tasks. Ann has written to the only bank on core 0, and hasn't been saved.
fn after_ann_writes() -> Machine {
  var machine = Machine.new([2], cores: 2, tasks: 2)
  _ = machine.load(0, ann, vec)
  machine.write(0, ann, vec, 0, [1, 2])
  machine
}

test "a task that takes over a bank sees zeros, and its owner gets it back whole" {
  var machine = after_ann_writes()
  _ = machine.load(0, bo, vec)
  expect machine.read(0, vec) == [0, 0]
  _ = machine.load(0, ann, vec)
  expect machine.read(0, vec) == [1, 2]
  expect machine.loads(ann, vec) == Loads { zeroings: 1, restores: 1 }
  expect machine.area_size(ann) == 2 and machine.area_size(bo) == 0
}

test "a dirty bank is fetched from another core, and a clean one needn't be" {
  var machine = after_ann_writes()
  _ = machine.load(1, ann, vec)
  expect machine.read(1, vec) == [1, 2]
  _ = machine.load(0, ann, vec)
  expect machine.loads(ann, vec) == Loads { zeroings: 1, restores: 2, fetches: 1 }
}

test "a task that moves back doesn't find its old copy" {
  var machine = after_ann_writes()
  _ = machine.load(1, ann, vec)
  machine.write(1, ann, vec, 1, [9])
  _ = machine.save(ann, vec)
  _ = machine.load(0, ann, vec)
  expect machine.read(0, vec) == [1, 9]
}

test "a bank is only saved again once a write has changed it" {
  var machine = after_ann_writes()
  _ = machine.save(ann, vec)
  _ = machine.save(ann, vec)
  machine.write(0, ann, vec, 0, [1, 2])
  _ = machine.save(ann, vec)
  expect machine.saves(ann, vec) == 1
  machine.write(0, ann, vec, 0, [1, 3])
  _ = machine.save(ann, vec)
  expect machine.saves(ann, vec) == 2
}

test "a finished task's values are neither saved nor seen" {
  var machine = after_ann_writes()
  machine.exit(ann)
  _ = machine.load(0, bo, vec)
  expect machine.read(0, vec) == [0, 0] and machine.saves(ann, vec) == 0
}

test "a save and a load say what they took" {
  var machine = after_ann_writes()
  expect machine.load(0, ann, vec) == Effort {}
  expect machine.load(1, bo, vec) == Effort { zeroings: 1 }
  machine.write(1, bo, vec, 0, [3, 4])

  // Bo's bank is in the way, and Ann's is dirty on the other core.
  expect machine.load(1, ann, vec) == Effort { saves: 2, restores: 1, fetches: 1 }
  expect machine.save(ann, vec) == Effort {}
  machine.write(1, ann, vec, 0, [5, 6])
  expect machine.save(ann, vec) == Effort { saves: 1 }
}

test "a bank that's released on its own core stays there, as clean zeros" {
  var machine = after_ann_writes()
  if each(false, true) { _ = machine.save(ann, vec) }
  machine.release(0, ann, vec)
  expect machine.is_loaded(0, ann, vec) and machine.read(0, vec) == [0, 0]
  expect machine.save(ann, vec) == Effort {} and machine.area_size(ann) == 0
  expect machine.load(1, ann, vec) == Effort { zeroings: 1 }
}

test "a bank that's released from another core is on neither, and isn't fetched" {
  var machine = after_ann_writes()
  if each(false, true) { _ = machine.save(ann, vec) }
  _ = machine.load(1, bo, vec)
  machine.write(1, bo, vec, 0, [3, 4])
  machine.release(1, ann, vec)
  expect machine.is_loaded(1, bo, vec) and machine.read(1, vec) == [3, 4]
  expect machine.area_size(ann) == 0
  expect machine.load(0, ann, vec) == Effort { zeroings: 1 }
  expect machine.read(0, vec) == [0, 0]
}

test "a released bank is saved and restored again once a write has changed it" {
  var machine = after_ann_writes()
  _ = machine.save(ann, vec)
  machine.release(0, ann, vec)
  machine.write(0, ann, vec, 0, [0, 0])
  expect machine.save(ann, vec) == Effort {}
  machine.write(0, ann, vec, 0, [1])
  expect machine.load(1, ann, vec) == Effort { saves: 1, restores: 1, fetches: 1 }
  expect machine.read(1, vec) == [1, 0] and machine.area_size(ann) == 2
}

test "a core keeps no bytes before a task comes, or once its bank has followed it elsewhere" {
  var machine = after_ann_writes()
  expect machine.read(1, vec).is_empty()
  _ = machine.load(1, ann, vec)
  expect machine.read(0, vec).is_empty()
}
