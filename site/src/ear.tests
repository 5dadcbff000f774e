import random
import shading { direction }
import ./bird { top_speed }
import ./cave { Cave }
import ./chart { Arc }
import ./grid
import ./test_caves { Box, cave_of, cell, echoes_in, hall }
import ./world { step_seconds }

fn is_near(echo: Echo, x: F32, y: F32) -> Bool { (echo.spot - shading.vec2(x, y)).length() < 2 }

test "with no wall in earshot, there's no echo" { expect echoes_in(cave_of([hall])).is_empty() }

test "a wall gives one echo, from its nearest point" {
  gap = each(6, 8, 15, 30, 45)
  echoes = echoes_in(cave_of([Box { ..hall, right: 130 + gap }]))
  expect echoes.size == 1
  expect is_near(echoes[0], F32(130 + gap), 130.5) and not echoes[0].is_double
}

test "two walls at the same distance are told apart" {
  echoes = echoes_in(cave_of([Box { ..hall, top: 101, bottom: 160 }]))
  expect echoes.size == 2
  expect echoes.any(echo => is_near(echo, 130.5, 101))
  expect echoes.any(echo => is_near(echo, 130.5, 160))
}

test "a bird that flies on after its click still puts the wall in its place" {
  drift = each(shading.vec2(0.15, 0), shading.vec2(-0.15, 0), shading.vec2(0, 0.15))
  echoes = echoes_in(cave_of([Box { ..hall, right: 160 }]), drift: drift)
  expect not echoes.is_empty()
  expect echoes.all(echo => (echo.spot.x - 160).abs() < 2)
}

test "in a corridor, a ripple that bounces off both walls makes ghosts inside the rock" {
  echoes = echoes_in(cave_of([Box { ..hall, left: 120, right: 148 }]))
  expect echoes.filter(echo => not echo.is_double).size == 2

  // It has gone twice the corridor's width, so it seems to come from 28 cells away.
  expect echoes.any(echo => echo.is_double and is_near(echo, 158.5, 130.5))
  expect echoes.any(echo => echo.is_double and is_near(echo, 102.5, 130.5))
}

// ## Flat walls at any angle

// It's `gap` cells from where the bird clicks, toward `angle`.
data Wall { gap: F32, angle: F32 }

// It's negative on the bird's side.
fn Wall.beyond(self, place: Vec2) -> F32 {
  (place - grid.middle_of(cell(130, 130))).dot(direction(@angle)) - @gap
}

fn Wall.arcs(self, drift: Vec2 = Vec2.zero()) -> List<Arc> {
  echoes_in(Cave(at => @beyond(grid.middle_of(at)) < 0), drift: drift).map(echo => Arc.of(echo, 0))
}

fn Wall.miss(self, arc: Arc) -> F32 { @beyond(arc.middle()).abs() }

// A slanted wall is a staircase of cells, whose steps send back faint echoes after the first.
fn expect_painted(wall: Wall, arcs: [Arc], within: F32) {
  expect not arcs.is_empty()
  first = arcs[0]
  expect not first.is_ghost and wall.miss(first) < within
  for later in arcs[1..] {
    expect later.strength < first.strength
    expect wall.miss(later) < 2 or (later.strength < 0.5 and wall.miss(later) < 9)
  }
}

fn between(edit rng: random.Rng, low: F32, high: F32) -> F32 {
  low + F32(rng.float()) * (high - low)
}

// How far a bird at full speed goes in a tick.
fn flight(heading: F32) -> Vec2 { direction(heading) * top_speed * step_seconds }

test "a wall that follows the grid gives one arc within a cell of it, however the bird flies" {
  set_time_limit(120s)
  wall = Wall { gap: each(23.5, 36.5), angle: F32(each(0..4)) * 1.5708 }
  arcs = wall.arcs(drift: flight(F32(each(0..6)) * 1.047))
  expect arcs.size == 1
  expect not arcs[0].is_ghost and wall.miss(arcs[0]) < 1
}

test "a slanted wall's first arc is within two cells of it, and few arcs are further off" {
  set_time_limit(4m)
  var rng = random.new(1), arc_count = 0, stray_count = 0
  for _ in 0..100 {
    wall = Wall { gap: between(edit rng, 6, 45), angle: between(edit rng, 0, 6.283) }
    arcs = wall.arcs()
    expect_painted(wall, arcs, within: 2)
    arc_count += arcs.size
    stray_count += arcs.count(arc => wall.miss(arc) >= 2)
  }

  expect stray_count * 7 < arc_count
}

test "in flight, a slanted wall's first arc is within two and a half cells of it" {
  set_time_limit(4m)
  var rng = random.new(2)
  for _ in 0..60 {
    (angle, drift) = (between(edit rng, 0, 6.283), flight(between(edit rng, 0, 6.283)))

    // The bird stays clear of the wall, and within earshot of it.
    nearest = 6 + max(drift.dot(direction(angle)) * listening_ticks, 0)
    wall = Wall { gap: between(edit rng, nearest, 37), angle }
    expect_painted(wall, wall.arcs(drift: drift), within: 2.5)
  }
}

test "a slanted wall can also leave a faint gold arc that's short of it" {
  wall = Wall { gap: 17.856, angle: 1.746 }
  arcs = wall.arcs()
  expect_painted(wall, arcs, within: 0.5)
  stray = arcs.first_where(arc => wall.miss(arc) >= 2) else panic("README.md tells of this arc")
  expect not stray.is_ghost and stray.strength < 0.25 and -2.5 < wall.beyond(stray.middle()) < -2.3
}

// Of 1,500 walls, these had the worst first arc, the loudest stray and the furthest ones.
test "the worst slanted walls that were found keep within the same limits" {
  wall = each(
    Wall { gap: 41.653, angle: 3.939 },
    Wall { gap: 9.531, angle: 1.761 },
    Wall { gap: 31.996, angle: 1.36 },
    Wall { gap: 31.944, angle: 2.99 },
  )
  expect_painted(wall, wall.arcs(), within: 2)
}

test "in flight, a slanted wall can leave a faint arc that's ten cells off" {
  wall = Wall { gap: 27.81, angle: 1.374 }
  stray = wall.arcs(drift: flight(5.22)).max_by(arc => wall.miss(arc)) else never
  expect wall.miss(stray).round() == 10 and stray.strength.to_fixed(2) == "0.15"
}
