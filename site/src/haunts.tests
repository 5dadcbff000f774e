import shading { vec2 }
import ./carving { Sketch }
import ./moths { Moths }
import ./test_caves { Box, cell, hall }

test "every moth flutters in air that the bird can fly to" {
  layout = carving.carve(each(1..=8))
  flights = search.distances_from(layout.start, at => layout.cave.has_room(at))
  moths = Moths(layout)
  expect moths.count() == 14
  for moth in moths.free {
    expect flights[grid.cell_at(moth.haunt)] is not none
    expect grid.cells_around(moth.haunt, flutter).all(at => layout.cave.is_open(at))
  }
}

// ## Moths beyond the nest

// Whether the bird can fly to each moth without touching rock or coming within 12 cells of the
// nest.
fn can_all_be_fetched(layout: Layout) -> Bool {
  flights = search.distances_from(layout.start, at => {
    layout.cave.has_room(at) and (grid.middle_of(at) - grid.middle_of(layout.nest)).length() > 12
  })

  Moths(layout).free.all(moth => flights[grid.cell_at(moth.haunt)] is not none)
}

test "where the nest blocks the way to part of its chamber, all 14 moths can still be fetched" {
  set_time_limit(2m)
  layout = carving.carve(each(36, 95, 219, 594, 725, 1277, 1394))
  expect Set.of(Moths(layout).free.map(moth => grid.cell_at(moth.haunt))).size == 14
  expect Moths(layout).count() == 14 and can_all_be_fetched(layout)
}

test "the moths that could always be fetched live where they always have" {
  set_time_limit(2m)
  homes = Moths(carving.carve(219)).free.map(moth => grid.cell_at(moth.haunt))
  expect homes[..6] + homes[8..] == [
    cell(156, 43), cell(190, 73), cell(287, 50), cell(302, 82), cell(386, 71), cell(400, 53),
    cell(164, 155), cell(155, 189), cell(276, 200), cell(259, 217), cell(374, 164), cell(367, 176),
  ]

  // In each of caves 1 to 17, this is the sum of their cells, which notices any move.
  expect List.filled_by(
    17,
    k => Moths(carving.carve(k + 1)).free.sum(moth => Int(grid.cell_at(moth.haunt))),
  )
    == [
      823328, 707459, 861830, 776838, 760206, 871740, 850379, 750781, 896676, 744332, 872802,
      769890, 744344, 804937, 815666, 814619, 804407,
    ]
}

test "the two moths of cave 219 that were out of reach have these homes instead" {
  homes = Moths(carving.carve(219)).free.map(moth => moth.haunt)
  expect homes[6..8] == [vec2(70.5, 206.5), vec2(67.5, 207.5)]
}

test "a chamber has no moths if its only door is by the nest" {
  rooms = [
    Box { ..hall, right: 150 },
    Box { left: 140, top: 123, right: 200, bottom: 138 },
    Box { ..hall, left: 190 },
  ]
  sketch = Sketch { ..test_caves.sketch_of(rooms), chambers: [vec2(215, 130)] }
  expect Moths(Layout(sketch)).count() == 2
  expect Moths(Layout(Sketch { ..sketch, nest: cell(170, 130) })).count() == 0
}
