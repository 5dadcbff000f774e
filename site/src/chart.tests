import shading { vec2 }
import ./test_caves { Box, cave_of, cell, echoes_in, hall }

fn chart_of(room: Box) -> Chart {
  var chart = Chart()
  for echo in echoes_in(cave_of([room])) { chart.paint(echo, 0) }
  chart
}

test "an arc curves around the bird, at the distance of the wall that answered" {
  [arc] = chart_of(Box { ..hall, right: 160 }).arcs else panic("one wall gives one arc")
  expect (arc.center - vec2(130.5, 130.5)).length() < 0.01
  expect (arc.middle() - vec2(160, 130.5)).length() < 1
  expect arc.sideways(vec2(159, 138)) < 1 and arc.sideways(vec2(155, 146)) > 1
}

test "only the way to the wall is marked as clear" {
  clearness = chart_of(Box { ..hall, right: 160 }).clearness
  expect clearness[cell(145, 130)] > 0.3
  expect clearness[cell(162, 130)] == 0 and clearness[cell(115, 130)] == 0
  expect clearness[cell(130, 150)] == 0
}

test "a ghost clears nothing, since it didn't come straight back" {
  chart = chart_of(Box { ..hall, left: 120, right: 148 })
  expect chart.arcs.any(arc => arc.is_ghost and arc.middle().x > 155)
  expect chart.clearness[cell(152, 130)] == 0
}

test "a full map forgets its faintest arc" {
  loud = echoes_in(cave_of([Box { ..hall, right: 138 }]))[0]
  faint = echoes_in(cave_of([Box { ..hall, right: 175 }]))[0]
  var chart = Chart()
  for k in 0..most_arcs {
    chart.paint(if k == 7 { faint } else { loud }, 0)
  }

  expect chart.arcs.any(arc => arc.radius > 40)
  chart.paint(loud, 0)
  expect chart.arcs.size == most_arcs and chart.arcs.all(arc => arc.radius < 10)
}
