import shading { direction }
import ./bird { Bird }
import ./cave { Cave }
import ./grid { Cell }
import ./search
import ./world { step_seconds, steps_per_second }
import ./carving

const start: Vec2 = vec2(102, 102)
const goal: Vec2 = vec2(202, 102)

fn unflown() -> Trail { Trail(grid.cell_at(start)) }

fn wall_ahead(is_ghost: Bool) -> Arc {
  Arc {
    center: start,
    direction: vec2(1, 0),
    radius: 14,
    half_angle: 0.6,
    strength: 1,
    is_ghost,
    painted_at: 0,
  }
}

test "with nothing on its map, it heads straight for the goal" {
  expect Pilot().steer(Chart(), start, goal) == start + vec2(12, 0)
  expect Pilot().steer(Chart(), goal - vec2(5, 0), goal) == goal
}

test "it steers around a wall that it has heard, but not around a ghost" {
  is_ghost = each(true, false)
  var pilot = Pilot()
  pilot.heed(wall_ahead(is_ghost))
  expect (pilot.steer(Chart(), start, goal).y == start.y) == is_ghost
}

test "it steers around rock that it has brushed against" {
  var pilot = Pilot()
  pilot.bump(start + vec2(6, 0), vec2(1, 0))
  expect (pilot.steer(Chart(), start, goal).y - start.y).abs() >= 8
}

test "with nothing on its map, its way has no bends, wherever it goes" (from: Cell, to: Cell) {
  expect Pilot().bends(Chart(), unflown(), grid.middle_of(from), grid.middle_of(to)).is_empty()
}

test "its way bends for a wall that it has heard, but not for a ghost" {
  is_ghost = each(true, false)
  var pilot = Pilot()
  pilot.heed(wall_ahead(is_ghost))
  expect pilot.bends(Chart(), unflown(), start, goal).is_empty() == is_ghost
}

test "its way bends for rock that it has brushed against, unless that's behind it" {
  var pilot = Pilot()
  pilot.bump(start + vec2(20, 0), vec2(1, 0))
  expect pilot.bends(Chart(), unflown(), start, goal).any(bend => (bend.y - start.y).abs() >= 8)
  expect pilot.bends(Chart(), unflown(), start + vec2(40, 0), goal).is_empty()
}

test "its way winds through a maze that fills the grid, and crosses none of its walls" {
  set_time_limit(2m)

  // The walls are 32 cells apart, and are open at the top and the bottom in turn.
  var pilot = Pilot()
  for wall in 1..14 {
    for y in 0..224 by 2 {
      for _ in 0..3 {
        pilot.bump(vec2(F32(wall * 32), F32(y + wall % 2 * 32)), Vec2.zero())
      }
    }
  }

  (from, to) = (vec2(5, 250), vec2(443, 250))
  dots = route.dots([from] + pilot.bends(Chart(), unflown(), from, to) + [to], 1)
  expect dots.size > 2500
  for dot in dots {
    wall = (dot.x / 32).round().to_int() else never
    if 0 < wall < 14 and (dot.x - F32(wall * 32)).abs() < 4 {
      expect if wall % 2 == 1 { dot.y < 28 } else { dot.y > 226 }
    }
  }
}

// The places, a cell apart, of a flight that turns a corner between `start` and `goal`.
fn flight_by(corner: Vec2) -> List<Vec2> { route.dots([start, corner, goal], 1) + [start] }

fn trail_of(flight: [Vec2]) -> Trail {
  var flown = unflown()
  for place in flight { flown.add(grid.cell_at(place)) }
  flown
}

type Signs = List<(u8, i8)> where it.size <= 12

test "nothing that it has heard or touched turns its way off air that it has flown through" (
  signs: Signs,
) {
  var pilot = Pilot()
  for (along, aside) in signs {
    at = start + vec2(F32(along % 100), F32(aside % 12))
    pilot.heed(Arc { ..wall_ahead(false), center: at - vec2(14, 0) })
    pilot.bump(at, Vec2.zero())
  }

  expect pilot.bends(Chart(), trail_of(flight_by(start.mix(goal, 0.5))), start, goal).is_empty()
}

test "where all else seems rock, its way keeps to the middle of its trail, even round a corner" {
  set_time_limit(2m)
  var pilot = Pilot()
  for x in 80..230 by 6 {
    for y in 80..190 by 6 { pilot.bump(vec2(F32(x), F32(y)), Vec2.zero()) }
  }

  flight = flight_by(vec2(F32(each(110, 131, 152, 173)), F32(each(141, 156))))
  for dot in route.dots([start] + pilot.bends(Chart(), trail_of(flight), start, goal) + [goal], 1) {
    expect flight.any(place => (place - dot).length() < 3.5)
  }
}

// It flies by touch alone, and thinks again three times a second, as it does in a world.
fn arrives(cave: Cave, from: Cell, to: Vec2) -> Bool {
  chart = Chart()
  var bird = Bird(from), pilot = Pilot(), aim = to
  for step in 0..60 * steps_per_second {
    if (bird.place - to).length() < 5 { return true }
    if step % 40 == 0 { aim = pilot.steer(chart, bird.place, to) }
    if bird.fly(cave, aim, step_seconds) is some(toward_rock) {
      pilot.bump(bird.place, toward_rock)
    }
  }

  false
}

test "from any nook of a carved cave, it finds its way to open air on every side" {
  set_time_limit(4m)
  layout = carving.carve(each(1..=40))
  distances = search.distances_from(layout.start, at => layout.cave.has_room(at))
  for nook, distance in distances {
    far = distance else continue
    if grid.sides.count(side => distances[nook + side] is none) < 3 { continue }

    for eighth in 0..8 {
      to = grid.middle_of(nook) + direction(F32(eighth) * 0.7854) * 20

      // The nest and the moths are well clear of the rock. A long way round is left to whole
      // flights.
      further = distances[grid.cell_at(to)] else continue
      if layout.depths[grid.cell_at(to)] > -5 or (further - far).abs() > 45 { continue }
      expect arrives(layout.cave, nook, to)
    }
  }
}
