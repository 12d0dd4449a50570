test "a full satellite is passed over until a slot is released" {
  var table = SlotTable(satellites: 2, terminals: 3, slots_per_satellite: 2)
  table.occupy(0, 1)
  expect table.first_with_room([1, 0]) == 1

  table.occupy(2, 1)
  expect table.first_with_room([1, 0]) == 0
  expect table.first_with_room([1]) is none
  expect table.links == [1, none, 1] and table.occupied == [0, 2]

  table.release(0)
  expect table.first_with_room([1, 0]) == 1
  expect table.links == [none, none, 1] and table.occupied == [0, 1]
}

test "a terminal without a slot has nothing to release" {
  var table = SlotTable(satellites: 1, terminals: 2, slots_per_satellite: 1)
  table.occupy(0, 0)
  table.release(1)
  expect table.links == [0, none] and table.occupied == [1]
}

test "a move takes the first free slot and frees the old one, or else changes nothing" {
  var table = SlotTable(satellites: 3, terminals: 2, slots_per_satellite: 1)
  expect table.move(0, [1, 0]) == 1
  expect table.move(1, [1, 2, 0]) == 2
  expect table.move(0, [2]) is none
  expect table.links == [1, 2] and table.occupied == [0, 1, 1]

  expect table.move(0, [2, 0]) == 0
  expect table.links == [0, 2] and table.occupied == [1, 0, 1]
}

expect SlotTable(satellites: 1, terminals: 1, slots_per_satellite: 0).first_with_room([0]) is none
expect SlotTable(satellites: 1, terminals: 1, slots_per_satellite: 1).first_with_room([]) is none
