import shading { Vec2, vec2 }
import test_tabs { BrowserTab, TestColor, becomes_true, css, open_blank_tab, role, wait }
import ./carving
import ./game { Settings }
import ./grid
import ./test_caves { Box, sketch_of, without_sealed_chamber }
import ./test_games { frame, guided, left_alone, play }
import ./test_pages { Sketches, figures, open_cave, open_window, trace_of }
import ./test_pictures { hue_at, hues_at, look, look_after }

with test_tabs

test "the figures and the trace follow the first click" {
  set_time_limit(8m)
  tab = open_cave()
  expect figures(tab) == ["Cave 1", "1 click", "0 arcs", "0 of 14 moths"]
  expect tab.has_text(role(:status), "feeling its way home")

  var twin = Game(1)
  for _ in 0..70 { twin.advance(1.0 / 60.0, left_alone) }
  wait(1120ms)
  echoes = twin.world.ear.echoes
  expect figures(tab)[2] == "{echoes.size} arcs"
  expect tab.count(css("line.wall")) == echoes.count(echo => not echo.is_double) > 0
  expect tab.count(css("line.phantom")) == echoes.count(echo => echo.is_double) > 0
  expect trace_of(tab).size > 130
}

test "a browser with no GPU is told so" {
  tab = open_blank_tab()
  tab.visit("/")
  expect tab.is_visible("This page needs WebGPU.")
}

// ## The picture

test "the first screen has the bird, its ripple and an arrow to the nest, but no rock" {
  set_time_limit(8m)
  tab = open_cave()
  var twin = Game(1)
  look_after(tab, edit twin, left_alone, frames: 10)
  bird = twin.world.bird.place
  expect hue_at(tab, 400.0, 250.0) == :white

  // The crest has gone about 15 cells, so the air at 30 is still.
  for way in [vec2(1, 0), vec2(0, 1)] {
    expect List
      .filled_by(8, k => 11 + F32(k))
      .any(far => hues_at(tab, twin, bird + way * far).has(:cyan))
    expect hues_at(tab, twin, bird + way * 30)[0] == :dark
  }

  to_nest = twin.world.nest() - bird
  arrow = bird + to_nest * (twin.view().size.y * 0.34 / to_nest.y.abs())
  expect hues_at(tab, twin, arrow).has(:red)
  expect hues_at(tab, twin, bird * 2 - arrow)[0] == :dark
}

test "a surplus of air glows cyan and a lack of it doesn't, and the bird faces its way" {
  set_time_limit(8m)
  tab = open_cave()
  var twin = Game(1)
  look_after(tab, edit twin, left_alone, frames: 8)

  // A ripple moves quickly, so the twin has to catch up to the very tick that the trace has
  // reached.
  ticks = trace_of(tab).size
  while twin.world.ear.readings.size < ticks { twin.advance(1.0 / 60.0, left_alone) }
  bird = twin.world.bird
  eastward = List.filled_by(20, k => bird.perch + 8 + k)
  crest = eastward.max_by(cell => twin.world.air.pressure(cell)) else never
  trough = eastward.min_by(cell => twin.world.air.pressure(cell)) else never
  expect hues_at(tab, twin, grid.middle_of(crest))[0] == :cyan
  expect hues_at(tab, twin, grid.middle_of(trough))[0] != :cyan

  // Its tail is longer than its head.
  expect hues_at(tab, twin, bird.place - bird.facing * 2.7)[0] == :white
  expect hues_at(tab, twin, bird.place + bird.facing * 2.9)[0] != :white
}

test "echoes leave gold arcs, violet ghosts and blue air, and the map outlasts a lost GPU" {
  set_time_limit(8m)
  tab = open_cave()
  var twin = Game(1)
  tab.press("f")
  look_after(tab, edit twin, guided, frames: 240)
  wall =
    twin.world.chart.arcs.filter(arc => not arc.is_ghost).max_by(arc => arc.strength) else never
  ghost = twin.world.chart.arcs.filter(arc => arc.is_ghost).max_by(arc => arc.strength) else never
  expect hues_at(tab, twin, wall.middle()).has(:gold)
  expect hues_at(tab, twin, ghost.middle()).has(:violet)
  expect hues_at(tab, twin, wall.center.mix(wall.middle(), 0.65))[0] == :blue
  expect hues_at(tab, twin, wall.middle() + wall.direction * 25)[0] == :dark

  // The arc bends toward the bird.
  aside = wall.direction.rotate(shading.direction(wall.half_angle * 0.6))
  expect hues_at(tab, twin, wall.center + aside * wall.radius).has(:gold)

  tab.lose_gpu(missing_for: 3s)
  wait(3s)
  expect tab.is_visible("This page needs WebGPU.")
  wait(3s)
  look(tab)
  expect hues_at(tab, twin, wall.middle()).has(:gold)
}

test "a moth shows once a ripple has reached it, and trails behind the bird once it's caught" {
  set_time_limit(8m)
  tab = open_cave()
  var twin = Game(1)
  look_after(tab, edit twin, left_alone, frames: 4)
  nearest = twin.world.moths.free.min_by(moth => (moth.place - twin.world.bird.place).length())
  expect hues_at(tab, twin, nearest?.place else never)[0] == :dark

  look_after(tab, edit twin, left_alone, frames: 66)
  lit = twin.world.moths.free.max_by(moth => moth.glow) else never
  expect hues_at(tab, twin, lit.place).has(:green)

  look_after(tab, edit twin, left_alone, frames: 290)
  expect figures(tab)[3] == "{twin.world.moths.caught.size} of 14 moths"
  expect hues_at(tab, twin, twin.world.moths.caught[0].place).has(:green)
}

test "the whole cave shows only the nest and the map, until the rock is shown" {
  set_time_limit(8m)
  tab = open_cave()
  var twin = Game(1)
  tab.press("m")
  look_after(tab, edit twin, Settings { shows_whole_cave: true }, frames: 100)
  layout = twin.world.layout
  (geode, far_chamber) = (layout.sealed_chamber, layout.chambers[2])
  rock = grid.middle_of(
    grid.cells_around(far_chamber, 50).first_where(cell => 1 < layout.depths[cell] < 2) else never
  )
  expect hues_at(tab, twin, twin.world.nest() + vec2(0, 5)).has(:gold)
  for place in [geode, far_chamber, rock] { expect hues_at(tab, twin, place)[0] == :dark }

  tab.press("r")
  wait(500ms)
  look(tab)
  expect hues_at(tab, twin, geode).has(:green)
  expect hues_at(tab, twin, rock)[0] == :gray
  expect hues_at(tab, twin, far_chamber)[0] == :blue
}

test "at home, daylight shows the sealed chamber, and the page says how the flight went" {
  set_time_limit(8m)
  tab = open_cave()
  tab.set_frame_rate(20)
  for _ in 1..6 {
    tab.press("n")
    wait(50ms)
  }

  var twin = Game(6)
  while twin.world.daylight() < 600 { play(edit twin, frame, left_alone) }
  homecoming = twin.world.homecoming else never
  expect becomes_true(60s, () => tab.is_visible("Fly on"))
  expect tab.texts(css("strong")) == [
    "Home, with {homecoming.moths} moths and {homecoming.percent_charted}% of the walls charted.",
  ]

  wait(5s)
  tab.set_frame_rate(60)
  wait(50ms)
  look(tab)
  expect hues_at(tab, twin, twin.world.layout.sealed_chamber).has(:green)

  tab.click("Fly on")
  wait(50ms)
  expect figures(tab)[0] == "Cave 7" and not tab.is_visible("Fly on")
}

// ## What the picture mustn't give away

// Draws a frame in each tab, and compares the pixels in a box. It also expects the box to show
// something, since two blank pictures would agree.
fn differing_pixels(one: BrowserTab, other: BrowserTab, box: Box) -> Int {
  draw_both(one, other)
  (ours, theirs) = (pixels_in(one, box), pixels_in(other, box))
  expect ours.any(pixel => max(pixel.r, pixel.b) > 100)
  var count = 0
  for k, pixel in ours {
    if pixel != theirs[k] { count += 1 }
  }

  count
}

fn pixels_in(tab: BrowserTab, box: Box) -> List<TestColor> {
  var pixels = List<TestColor>()
  for y in box.top..box.bottom {
    for x in box.left..box.right { pixels.push(tab.color_at(css("canvas"), F64(x), F64(y))) }
  }

  pixels
}

// The two tabs really do have different caves, at this pixel.
fn expect_rock_to_differ(one: BrowserTab, other: BrowserTab, at: Vec2) {
  for tab in [one, other] { tab.press("r") }
  wait(500ms)
  draw_both(one, other)
  (x, y) = (F64(at.x), F64(at.y))
  expect one.color_at(css("canvas"), x, y) != other.color_at(css("canvas"), x, y)
}

fn draw_both(one: BrowserTab, other: BrowserTab) {
  for tab in [one, other] { tab.set_gpu_drawing(true) }
  wait(1s * 2 / 60)
  for tab in [one, other] { tab.set_gpu_drawing(false) }
}

test "in the dark, no pixel of the whole cave depends on its sealed chamber"
    with FirstCave = Sketches { waiting: [none, without_sealed_chamber(carving.carve(1))] } {
  set_time_limit(12m)
  (one, other) = (open_window(vec2(100, 100)), open_window(vec2(100, 100)))

  // Pulled back, the window is as wide as the grid, which lies across its middle.
  whole = Box { left: 0, top: 21, right: 100, bottom: 79 }
  wait(50ms)
  for tab in [one, other] { tab.press("m") }
  wait(3s)
  expect differing_pixels(one, other, whole) == 0

  sealed = (carving.carve(1).sealed_chamber - vec2(224, 128)) / 4.48 + 50
  expect_rock_to_differ(one, other, at: sealed)
}

// The bird starts in this room, 15 cells from its east wall.
const room = Box { left: 105, top: 100, right: 145, bottom: 190 }

// A window of 432 by 270 has two pixels to a cell, and this runs across it, through the bird.
const strip = Box { left: 0, top: 134, right: 432, bottom: 136 }

const next_door = Box { left: 146, top: 110, right: 170, bottom: 180 }

test "neither a ripple nor its arc shows a chamber that's one cell behind the wall"
    with FirstCave = Sketches { waiting: [sketch_of([room, next_door]), sketch_of([room])] } {
  set_time_limit(12m)
  (one, other) = (open_window(vec2(432, 270)), open_window(vec2(432, 270)))

  // The ripple is at the wall.
  wait(180ms)
  expect differing_pixels(one, other, strip) == 0

  wait(600ms)
  expect figures(one)[2] != "0 arcs"
  expect differing_pixels(one, other, strip) == 0

  expect_rock_to_differ(one, other, at: vec2(270, 135))
}

const tunnel = Box { left: 25, top: 120, right: 110, bottom: 141 }
const tunnel_end = Box { left: 25, top: 80, right: 50, bottom: 180 }

test "an open chamber doesn't show before a ripple has reached it"
    with FirstCave = Sketches {
      waiting: [sketch_of([room, tunnel, tunnel_end]), sketch_of([room, tunnel])],
    } {
  set_time_limit(12m)
  (one, other) = (open_window(vec2(160, 100)), open_window(vec2(160, 100)))

  // This has the bird, the tunnel's north wall, and the chamber's mouth.
  west = Box { left: 0, top: 34, right: 84, bottom: 52 }
  wait(550ms)
  expect figures(one)[2] != "0 arcs"
  expect differing_pixels(one, other, west) == 0

  expect_rock_to_differ(one, other, at: vec2(10, 35))
}
