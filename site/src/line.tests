import shading { vec2 }
import ./grid { Cell }
import ./test_caves { wall_east_of }

const start: Vec2 = vec2(102, 102)
const goal: Vec2 = vec2(202, 102)

fn unflown() -> Trail { Trail(grid.cell_at(start)) }

test "with nothing on the map, the line has no bends, wherever it goes" (from: Cell, to: Cell) {
  expect bends(Beliefs(), Chart(), unflown(), grid.middle_of(from), grid.middle_of(to)).is_empty()
}

test "it bends for a wall that the bird has heard, but not for a ghost" {
  is_ghost = each(true, false)
  var believed = Beliefs()
  believed.heed(wall_east_of(start, is_ghost))
  expect bends(believed, Chart(), unflown(), start, goal).is_empty() == is_ghost
}

test "it bends for rock that the bird has brushed against, unless that's behind" {
  var believed = Beliefs()
  believed.bruise(start + vec2(20, 0), vec2(1, 0))
  expect bends(believed, Chart(), unflown(), start, goal).any(bend => (bend.y - start.y).abs() >= 8)
  expect bends(believed, Chart(), unflown(), start + vec2(40, 0), goal).is_empty()
}

test "it winds through a maze that fills the grid, and crosses none of its walls" {
  set_time_limit(2m)

  // The walls are 32 cells apart, and are open at the top and the bottom in turn.
  var believed = Beliefs()
  for wall in 1..14 {
    for y in 0..224 by 2 {
      for _ in 0..3 {
        believed.bruise(vec2(F32(wall * 32), F32(y + wall % 2 * 32)), Vec2.zero())
      }
    }
  }

  (from, to) = (vec2(5, 250), vec2(443, 250))
  dots = route.dots([from] + bends(believed, Chart(), unflown(), from, to) + [to], 1)
  expect dots.size > 2500
  for dot in dots {
    wall = (dot.x / 32).round().to_int() else never
    if 0 < wall < 14 and (dot.x - F32(wall * 32)).abs() < 4 {
      expect if wall % 2 == 1 { dot.y < 28 } else { dot.y > 226 }
    }
  }
}

// The places, a cell apart, of a flight that turns a corner between `start` and `goal`.
fn flight_by(corner: Vec2) -> List<Vec2> { route.dots([start, corner, goal], 1) + [start] }

fn trail_of(flight: [Vec2]) -> Trail {
  var flown = unflown()
  for place in flight { flown.add(grid.cell_at(place)) }
  flown
}

type Signs = List<(u8, i8)> where it.size <= 12

test "nothing that the bird has heard or touched turns it off air that has been flown through" (
  signs: Signs,
) {
  var believed = Beliefs()
  for (along, aside) in signs {
    at = start + vec2(F32(along % 100), F32(aside % 12))
    believed.heed(wall_east_of(at - vec2(14, 0), false))
    believed.bruise(at, Vec2.zero())
  }

  expect bends(believed, Chart(), trail_of(flight_by(start.mix(goal, 0.5))), start, goal).is_empty()
}

test "where all else seems rock, it keeps to the middle of the trail, even round a corner" {
  set_time_limit(2m)
  var believed = Beliefs()
  for x in 80..230 by 6 {
    for y in 80..190 by 6 { believed.bruise(vec2(F32(x), F32(y)), Vec2.zero()) }
  }

  flight = flight_by(vec2(F32(each(110, 131, 152, 173)), F32(each(141, 156))))
  for dot in route.dots(
    [start] + bends(believed, Chart(), trail_of(flight), start, goal) + [goal],
    1,
  ) {
    expect flight.any(place => (place - dot).length() < 3.5)
  }
}
