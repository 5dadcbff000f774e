import shading { vec2 }
import ./test_caves { Box, cave_of, cell, echoes_in, hall }

fn chart_of(room: Box) -> Chart {
  var chart = Chart()
  for echo in echoes_in(cave_of([room])) { chart.paint(echo, 0) }
  chart
}

test "an arc curves around the bird, at the distance of the wall that answered" {
  [arc] = chart_of(Box { ..hall, right: 160 }).arcs else panic("one wall gives one arc")
  expect (arc.center - vec2(130.5, 130.5)).length() < 0.01
  expect (arc.middle() - vec2(160, 130.5)).length() < 1
  expect arc.sideways(vec2(159, 138)) < 1 and arc.sideways(vec2(155, 146)) > 1
}

test "only the way to the wall is marked as clear" {
  clearness = chart_of(Box { ..hall, right: 160 }).clearness
  expect clearness[cell(145, 130)] > 0.3
  expect clearness[cell(162, 130)] == 0 and clearness[cell(115, 130)] == 0
  expect clearness[cell(130, 150)] == 0
}

test "a ghost clears nothing, since it didn't come straight back" {
  chart = chart_of(Box { ..hall, left: 120, right: 148 })
  expect chart.arcs.any(arc => arc.is_ghost and arc.middle().x > 155)
  expect chart.clearness[cell(152, 130)] == 0
}

fn square_of_arc_to(x: F32, y: F32) -> Square {
  arc = Arc.of(echo_from(138), 0)
  Arc { ..arc, center: vec2(x - 32, y), direction: vec2(1, 0), radius: 32 }.square()
}

// There are 16 rows of 28 squares.
test square_of_arc_to {
  0, 0         => 0
  15.9, 15.9   => 0
  16, 15.9     => 1
  15.9, 16     => 28
  138, 130.5   => 232
  447.9, 255.9 => 447
  -20, 40      => 56
  470, 40      => 83
  40, -20      => 2
  40, 300      => 422
  -0.5, -0.5   => 0
  448, 256     => 447
}

// The echo from a lone flat wall, to the east of a bird at (130, 130). Those from 138 and 142 land
// in one square, and the one from 175 in another. The further the wall, the fainter its echo.
fn echo_from(wall: Int) -> Echo { echoes_in(cave_of([Box { ..hall, right: wall }]))[0] }

fn paint_from(edit chart: Chart, wall: Int, copies: Int) {
  echo = echo_from(wall)
  for _ in 0..copies { chart.paint(echo, 0) }
}

fn arcs_from(chart: Chart, wall: Int) -> List<Arc> {
  chart.arcs.filter(arc => (arc.middle().x - F32(wall)).abs() < 2)
}

test "a map that's full of one loud wall still takes a faint one" {
  var chart = Chart()
  paint_from(edit chart, 138, copies: 4000)
  paint_from(edit chart, 175, copies: 100)
  expect [138, 175].map(wall => arcs_from(chart, wall).size) == [3900, 100]
}

test "a full map forgets the faintest arc of its most crowded square" {
  var chart = Chart()
  paint_from(edit chart, 138, copies: 2099)
  paint_from(edit chart, 142, copies: 1)
  paint_from(edit chart, 175, copies: 1900)
  expect arcs_from(chart, 142).size == 1
  paint_from(edit chart, 175, copies: 1)
  expect [138, 142, 175].map(wall => arcs_from(chart, wall).size) == [2099, 0, 1901]
}

test "of squares that are equally crowded, the faintest arc goes, and of those the earliest" {
  var chart = Chart()
  paint_from(edit chart, 138, copies: 2000)
  faint = echo_from(175)
  for time in 1..=2000 { chart.paint(faint, F32(time)) }

  paint_from(edit chart, 138, copies: 1)
  expect arcs_from(chart, 175).size == 1999
  expect arcs_from(chart, 175).map(arc => arc.painted_at).min() == 2

  paint_from(edit chart, 138, copies: 1)
  expect [138, 175].map(wall => arcs_from(chart, wall).size) == [2001, 1999]
}

test "a full map keeps its faintest arc, if that's alone in its square" {
  var chart = Chart()
  paint_from(edit chart, 138, copies: 7)
  paint_from(edit chart, 175, copies: 1)
  paint_from(edit chart, 138, copies: 3993)
  expect [138, 175].map(wall => arcs_from(chart, wall).size) == [3999, 1]
}
