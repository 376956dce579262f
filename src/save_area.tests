test "a bank that was never saved takes no room, and comes back as zeros" {
  area = SaveArea.new([2, 1000])
  var registers: List<u8> = [7, 7]
  expect not area.restore(0, edit registers)
  expect registers == [0, 0] and area.size_in_bytes() == 0
}

test "banks are packed in the order of their first saves, and keep their places" {
  var area = SaveArea.new([2, 1000, 3])
  area.store(2, [1, 2, 3])
  area.store(0, [4, 5])
  area.store(2, [6, 7, 8])
  expect area.bytes == [6, 7, 8, 4, 5]
  expect area.saves(0) == 1 and area.saves(1) == 0 and area.saves(2) == 2

  var registers: List<u8> = [0, 0]
  expect area.restore(0, edit registers)
  expect registers == [4, 5]
}
