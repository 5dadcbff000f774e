import shading { vec2 }

const detour: List<Vec2> = [
  vec2(0, 0), vec2(0, 10), vec2(10, 10), vec2(20, 10), vec2(20, 0), vec2(30, 0), vec2(40, 0),
]

test "where there's no risk, a route needs no bends, even if it goes nowhere" {
  expect bends(detour, _ => 0).is_empty()
  expect bends([vec2(5, 5), vec2(5, 5)], _ => 0).is_empty()
}

test "a route keeps just the bends that take it round a risk" {
  expect bends(detour, at => if 8 < at.x < 12 and at.y < 8 { 9 } else { 0 }) == [vec2(10, 10)]
}

test "a risk that's the same everywhere is least on the straight way" {
  expect bends(detour, _ => 90).is_empty()
}
