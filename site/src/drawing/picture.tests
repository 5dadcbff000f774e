// The page draws each thing where a twin of its game says that it is.
import shading { vec2 }
import test_tabs { becomes_true, css, wait }
import ../game { Settings }
import ../grid
import ../test_games { frame, guided, left_alone, play }
import ../test_pages { figures, open_cave, trace_of }
import ../test_pictures { hue_at, hues_at, look, look_after }

with test_tabs

test "the first screen has the bird, its ripple and an arrow to the nest, but no rock" {
  set_time_limit(8m)
  tab = open_cave()
  var twin = Game(1)
  look_after(tab, edit twin, left_alone, frames: 10)
  bird = twin.world.bird.place
  expect hue_at(tab, 400.0, 250.0) == :white

  // The crest has gone about 15 cells, so the air at 30 is still.
  for way in [vec2(1, 0), vec2(0, 1)] {
    expect List
      .filled_by(8, k => 11 + F32(k))
      .any(far => hues_at(tab, twin, bird + way * far).has(:cyan))
    expect hues_at(tab, twin, bird + way * 30)[0] == :dark
  }

  to_nest = twin.world.nest() - bird
  arrow = bird + to_nest * (twin.view().size.y * 0.34 / to_nest.y.abs())
  expect hues_at(tab, twin, arrow).has(:red)
  expect hues_at(tab, twin, bird * 2 - arrow)[0] == :dark
}

test "a surplus of air glows cyan and a lack of it doesn't, and the bird faces its way" {
  set_time_limit(8m)
  tab = open_cave()
  var twin = Game(1)
  look_after(tab, edit twin, left_alone, frames: 8)

  // A ripple moves quickly, so the twin has to catch up to the very tick that the trace has
  // reached.
  ticks = trace_of(tab).size
  while twin.world.ear.readings.size < ticks { twin.advance(1.0 / 60.0, left_alone) }
  bird = twin.world.bird
  eastward = List.filled_by(20, k => bird.perch + 8 + k)
  crest = eastward.max_by(cell => twin.world.air.pressure(cell)) else never
  trough = eastward.min_by(cell => twin.world.air.pressure(cell)) else never
  expect hues_at(tab, twin, grid.middle_of(crest))[0] == :cyan
  expect hues_at(tab, twin, grid.middle_of(trough))[0] != :cyan

  // Its tail is longer than its head.
  expect hues_at(tab, twin, bird.place - bird.facing * 2.7)[0] == :white
  expect hues_at(tab, twin, bird.place + bird.facing * 2.9)[0] != :white
}

test "echoes leave gold arcs, violet ghosts and blue air, and the map outlasts a lost GPU" {
  set_time_limit(8m)
  tab = open_cave()
  var twin = Game(1)
  tab.press("f")
  look_after(tab, edit twin, guided, frames: 240)
  wall =
    twin.world.chart.arcs.filter(arc => not arc.is_ghost).max_by(arc => arc.strength) else never
  ghost = twin.world.chart.arcs.filter(arc => arc.is_ghost).max_by(arc => arc.strength) else never
  expect hues_at(tab, twin, wall.middle()).has(:gold)
  expect hues_at(tab, twin, ghost.middle()).has(:violet)
  expect hues_at(tab, twin, wall.center.mix(wall.middle(), 0.65))[0] == :blue
  expect hues_at(tab, twin, wall.middle() + wall.direction * 25)[0] == :dark

  // The arc bends toward the bird.
  aside = wall.direction.rotate(shading.direction(wall.half_angle * 0.6))
  expect hues_at(tab, twin, wall.center + aside * wall.radius).has(:gold)

  tab.lose_gpu(missing_for: 3s)
  wait(3s)
  expect tab.is_visible("This page needs WebGPU.")
  wait(3s)
  look(tab)
  expect hues_at(tab, twin, wall.middle()).has(:gold)
}

test "a moth shows once a ripple has reached it, and trails behind the bird once it's caught" {
  set_time_limit(8m)
  tab = open_cave()
  var twin = Game(1)
  look_after(tab, edit twin, left_alone, frames: 4)
  nearest = twin.world.moths.free.min_by(moth => (moth.place - twin.world.bird.place).length())
  expect hues_at(tab, twin, nearest?.place else never)[0] == :dark

  look_after(tab, edit twin, left_alone, frames: 66)
  lit = twin.world.moths.free.max_by(moth => moth.glow) else never
  expect hues_at(tab, twin, lit.place).has(:green)

  look_after(tab, edit twin, left_alone, frames: 290)
  expect figures(tab)[3] == "{twin.world.moths.caught.size} of 14 moths"
  expect hues_at(tab, twin, twin.world.moths.caught[0].place).has(:green)
}

test "the whole cave shows only the nest and the map, until the rock is shown" {
  set_time_limit(8m)
  tab = open_cave()
  var twin = Game(1)
  tab.press("m")
  look_after(tab, edit twin, Settings { shows_whole_cave: true }, frames: 100)
  layout = twin.world.layout
  (geode, far_chamber) = (layout.sealed_chamber, layout.chambers[2])
  rock = grid.middle_of(
    grid.cells_around(far_chamber, 50).first_where(cell => 1 < layout.depths[cell] < 2) else never
  )
  expect hues_at(tab, twin, twin.world.nest() + vec2(0, 5)).has(:gold)
  for place in [geode, far_chamber, rock] { expect hues_at(tab, twin, place)[0] == :dark }

  tab.press("r")
  wait(500ms)
  look(tab)
  expect hues_at(tab, twin, geode).has(:green)
  expect hues_at(tab, twin, rock)[0] == :gray
  expect hues_at(tab, twin, far_chamber)[0] == :blue
}

test "at home, daylight shows the sealed chamber, and the page says how the flight went" {
  set_time_limit(8m)
  tab = open_cave()
  tab.set_frame_rate(20)
  for _ in 1..6 {
    tab.press("n")
    wait(50ms)
  }

  var twin = Game(6)
  while twin.world.daylight() < 600 { play(edit twin, frame, left_alone) }
  homecoming = twin.world.homecoming else never
  expect becomes_true(60s, () => tab.is_visible("Fly on"))
  expect tab.texts(css("strong")) == [
    "Home, with {homecoming.moths} moths and {homecoming.percent_charted}% of the walls charted.",
  ]

  wait(5s)
  tab.set_frame_rate(60)
  wait(50ms)
  look(tab)
  expect hues_at(tab, twin, twin.world.layout.sealed_chamber).has(:green)

  tab.click("Fly on")
  wait(50ms)
  expect figures(tab)[0] == "Cave 7" and not tab.is_visible("Fly on")
}
