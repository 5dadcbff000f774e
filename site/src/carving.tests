test "a bird can fly to the nest, which is far off, but air can't reach the sealed chamber" {
  layout = carve(each(1..=12))
  flights = distances_from(layout.start, cell => layout.cave.has_room(cell))
  expect (flights[layout.nest] else 0) > 250

  sealed = grid.cell_at(layout.sealed_chamber)
  drafts = distances_from(sealed, cell => layout.cave.is_open(cell))
  expect drafts.count(distance => distance is not none) > 500
  expect drafts[layout.start] is none
}

test "a seed always gives the same cave, and another seed a different one" {
  expect carve(1).cave == carve(1).cave
  expect carve(1).cave != carve(2).cave
}
