import shading { vec2 }
import ./bird { Bird }
import ./carving
import ./cave { Cave }
import ./grid { Cell }
import ./search
import ./test_caves { wall_east_of }
import ./world { step_seconds, steps_per_second }

const start: Vec2 = vec2(102, 102)
const goal: Vec2 = vec2(202, 102)

test "with nothing on its map, it heads straight for the goal" {
  expect Pilot().steer(Chart(), start, goal) == start + vec2(12, 0)
  expect Pilot().steer(Chart(), goal - vec2(5, 0), goal) == goal
}

test "it steers around a wall that it has heard, but not around a ghost" {
  is_ghost = each(true, false)
  var pilot = Pilot()
  pilot.beliefs.heed(wall_east_of(start, is_ghost))
  expect (pilot.steer(Chart(), start, goal).y == start.y) == is_ghost
}

test "it steers around rock that it has brushed against" {
  var pilot = Pilot()
  pilot.bump(start + vec2(6, 0), vec2(1, 0))
  expect (pilot.steer(Chart(), start, goal).y - start.y).abs() >= 8
}

// It flies by touch alone, and thinks again three times a second, as it does in a world.
fn arrives(cave: Cave, from: Cell, to: Vec2) -> Bool {
  chart = Chart()
  var bird = Bird(from), pilot = Pilot(), aim = to
  for step in 0..60 * steps_per_second {
    if (bird.place - to).length() < 5 { return true }
    if step % 40 == 0 { aim = pilot.steer(chart, bird.place, to) }
    if bird.fly(cave, aim, step_seconds) is some(toward_rock) {
      pilot.bump(bird.place, toward_rock)
    }
  }

  false
}

test "from any nook of a carved cave, it finds its way to open air on every side" {
  set_time_limit(4m)
  layout = carving.carve(each(1..=40))
  distances = search.distances_from(layout.start, at => layout.cave.has_room(at))
  for nook, distance in distances {
    far = distance else continue
    if grid.sides.count(side => distances[nook + side] is none) < 3 { continue }

    for eighth in 0..8 {
      to = grid.middle_of(nook) + direction(F32(eighth) * 0.7854) * 20

      // The nest and the moths are well clear of the rock. A long way round is left to whole
      // flights.
      further = distances[grid.cell_at(to)] else continue
      if layout.depths[grid.cell_at(to)] > -5 or (further - far).abs() > 45 { continue }
      expect arrives(layout.cave, nook, to)
    }
  }
}
