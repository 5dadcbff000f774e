import ./carving
import ./search
import ./test_caves { Box, cave_of, cell, hall }
import ./world

// Returns whether it touched rock on the way.
fn fly_for(edit bird: Bird, cave: Cave, goal: Vec2, seconds: Int) -> Bool {
  var has_touched = false
  for _ in 0..seconds * 60 {
    if bird.fly(cave, goal, 1.0 / 60.0) is not none { has_touched = true }
  }

  has_touched
}

test "in the open, it flies to its goal, faces that way, and stops" {
  var bird = Bird(cell(100, 100))
  expect not fly_for(edit bird, cave_of([hall]), vec2(100.5, 160.5), 8)
  expect bird.perch == cell(100, 160)
  expect bird.velocity.length() < 0.1 and bird.facing.y > 0.99
}

test "it slides along a wall that it meets at a slant" {
  var bird = Bird(cell(30, 100))
  expect fly_for(edit bird, cave_of([hall]), vec2(10, 180), 8)
  expect bird.place.x >= 24 and bird.place.y > 170
}

test "it never gets through a thin wall" (x: u8, y: u8) {
  cave = cave_of([Box { ..hall, right: 60 }, Box { ..hall, left: 61 }])
  var bird = Bird(cell(50, 100))
  _ = fly_for(edit bird, cave, vec2(F32(x), F32(y)), 4)
  expect bird.place.x < 56 and bird.perch == grid.cell_at(bird.place)
}

test "it doesn't jump a thin wall even in one long moment" {
  cave = cave_of([Box { ..hall, right: 60 }, Box { ..hall, left: 61 }])
  var bird = Bird(cell(55, 100))

  // That would take it 21 cells, to where there's room again.
  _ = bird.fly(cave, vec2(200, 100.5), 0.5)
  expect bird.place.x < 56
}

test "it glances around a round pillar that's in its way" {
  pillar = vec2(120, F32(each(94, 97, 99, 103)))
  cave = Cave(at => hall.has(at) and (grid.middle_of(at) - pillar).length() > 6)
  var bird = Bird(cell(100, 100))
  expect fly_for(edit bird, cave, vec2(150.5, 100.5), 10)
  expect bird.perch == cell(150, 100)
}

test "it can be flown back out of a gap that's too narrow for it" {
  cave = carving.carve(13).cave
  var bird = Bird(cell(250, 62))

  // The gap is between a pillar and the wall.
  expect fly_for(edit bird, cave, vec2(251.5, 90), 3)
  expect bird.perch == cell(250, 71)
  _ = fly_for(edit bird, cave, vec2(250.5, 62.5), 4)
  expect bird.perch == cell(250, 62)
}

// ## Wherever it gets to, it can get back from

// Steers it as the arrow keys do, for one step of the world.
fn push(edit bird: Bird, cave: Cave, way: Vec2) {
  _ = bird.fly(cave, bird.place + way.normalize_or_zero() * 9, world.step_seconds)
}

// Steers along the shortest way back, and says whether that gets it eight cells nearer.
fn gets_back(edit bird: Bird, cave: Cave, distances: [Int?]) -> Bool {
  far = distances[bird.perch] else return false
  for _ in 0..3 * world.steps_per_second {
    if (distances[bird.perch] else far) <= max(far - 8, 0) { return true }
    next =
      grid.sides.map(side => bird.perch + side).min_by(at => distances[at] else far + 99) else never
    push(edit bird, cave, grid.middle_of(next) - bird.place)
  }

  false
}

test "however it's pressed into any nook of a carved cave, it can be steered out again" {
  set_time_limit(4m)
  layout = carving.carve(each(1..=32))
  distances = search.distances_from(layout.start, at => layout.cave.has_room(at))
  for nook, distance in distances {
    if distance is none or grid.sides.count(side => distances[nook + side] is none) < 3 { continue }
    for eighth in 0..8 {
      var bird = Bird(nook)
      for _ in 0..60 {
        push(edit bird, layout.cave, direction(F32(eighth) * 0.7854))
      }

      expect gets_back(edit bird, layout.cave, distances)
    }
  }
}
