import ./test_caves { cave_of, cell, hall }

test "the border is rock, even in a cave that's hollow everywhere" {
  cave = Cave(_ => true)
  expect cave.carries.count(carry => carry != rock) == (width - 2) * (grid.height - 2)
}

test "a bird has room only where all of it is clear of rock" {
  cave = cave_of([hall])
  expect cave.has_room(cell(24, 24)) and cave.has_room(cell(236, 236))
  expect not cave.has_room(cell(23, 100)) and not cave.has_room(cell(100, 237))
  expect not cave.has_room(0)
}
