import shading { vec2 }
import ./grid { Cell }

const detour: List<Vec2> = [
  vec2(0, 0), vec2(0, 10), vec2(10, 10), vec2(20, 10), vec2(20, 0), vec2(30, 0), vec2(40, 0),
]

test "where there's no risk, a route needs no bends, even if it goes nowhere" {
  expect bends(detour, _ => 0).is_empty()
  expect bends([vec2(5, 5), vec2(5, 5)], _ => 0).is_empty()
}

test "a route keeps just the bends that take it round a risk" {
  expect bends(detour, at => if 8 < at.x < 12 and at.y < 8 { 9 } else { 0 }) == [vec2(10, 10)]
}

test "a risk that's the same everywhere is least on the straight way" {
  expect bends(detour, _ => 90).is_empty()
}

test "dots are measured back from each leg's end" {
  expect dots([vec2(0, 0), vec2(5, 0), vec2(5, 4)], 2)
    == [vec2(5, 4), vec2(5, 2), vec2(5, 0), vec2(3, 0), vec2(1, 0)]
  expect dots([], 2).is_empty()
}

test "dots leave no piece of a route out, however long it is" (cells: List<Cell>, tenths: u8) {
  (route, gap) = (cells.map(grid.middle_of), 1 + F32(tenths) / 10)
  (first, last) = (route.first() else return, route.last() else return)
  all = dots(route, gap) + [first]
  expect all[0] == last and route.all(place => all.has(place))
  for k in 1..all.size { expect (all[k] - all[k - 1]).length() < gap + 0.001 }
}
