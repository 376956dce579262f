test "a bank that was never saved takes no room, and comes back as zeros" {
  area = SaveArea.new([2, 1000])
  var registers: List<u8> = [7, 7]
  expect not area.restore(0, edit registers)
  expect registers == [0, 0] and area.size_in_bytes() == 0
}

test "banks are packed in the order of their first saves, and keep their places" {
  var area = SaveArea.new([2, 1000, 3])
  area.store(2, [1, 2, 3])
  area.store(0, [4, 5])
  area.store(2, [6, 7, 8])
  expect area.bytes == [6, 7, 8, 4, 5]
  expect area.saves(0) == 1 and area.saves(1) == 0 and area.saves(2) == 2

  var registers: List<u8> = [0, 0]
  expect area.restore(0, edit registers)
  expect registers == [4, 5]
}

test "a released bank gives up its room, and gets new room at the end" {
  var area = SaveArea.new([2, 1, 3])
  area.store(1, [1])
  area.store(2, [2, 3, 4])
  area.store(0, [5, 6])
  area.release(2)
  area.release(2)
  expect area.bytes == [1, 5, 6] and area.saves(2) == 1

  var registers: List<u8> = [7, 7, 7]
  expect not area.restore(2, edit registers)
  expect registers == [0, 0, 0]

  area.store(2, [7, 8, 9])
  area.store(0, [10, 11])
  area.store(1, [12])
  expect area.bytes == [12, 10, 11, 7, 8, 9] and area.saves(2) == 2
}

test "the peak is the most room that was taken at once" {
  var area = SaveArea.new([3, 2, 2])
  area.store(0, [1, 2, 3])
  area.release(0)
  area.store(1, [4, 5])
  expect area.size_in_bytes() == 2 and area.peak == 3
  area.store(2, [6, 7])
  area.store(2, [8, 9])
  expect area.peak == 4
}
