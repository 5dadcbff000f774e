// The picture mustn't give away a chamber that no ripple has reached. Each test draws two caves
// that differ only by such a chamber, and compares their pixels.
import shading { Vec2, vec2 }
import test_tabs { BrowserTab, TestColor, css, wait }
import ../app { FirstCave }
import ../carving
import ../test_caves { Box, sketch_of, without_sealed_chamber }
import ../test_pages { Sketches, figures, open_window }

with test_tabs

// Draws a frame in each tab, and compares the pixels in a box. It also expects the box to show
// something, since two blank pictures would agree.
fn differing_pixels(one: BrowserTab, other: BrowserTab, box: Box) -> Int {
  draw_both(one, other)
  (ours, theirs) = (pixels_in(one, box), pixels_in(other, box))
  expect ours.any(pixel => max(pixel.r, pixel.b) > 100)
  var count = 0
  for k, pixel in ours {
    if pixel != theirs[k] { count += 1 }
  }

  count
}

fn pixels_in(tab: BrowserTab, box: Box) -> List<TestColor> {
  var pixels = List<TestColor>()
  for y in box.top..box.bottom {
    for x in box.left..box.right { pixels.push(tab.color_at(css("canvas"), F64(x), F64(y))) }
  }

  pixels
}

// The two tabs really do have different caves, at this pixel.
fn expect_rock_to_differ(one: BrowserTab, other: BrowserTab, at: Vec2) {
  for tab in [one, other] { tab.press("r") }
  wait(500ms)
  draw_both(one, other)
  (x, y) = (F64(at.x), F64(at.y))
  expect one.color_at(css("canvas"), x, y) != other.color_at(css("canvas"), x, y)
}

fn draw_both(one: BrowserTab, other: BrowserTab) {
  for tab in [one, other] { tab.set_gpu_drawing(true) }
  wait(1s * 2 / 60)
  for tab in [one, other] { tab.set_gpu_drawing(false) }
}

test "in the dark, no pixel of the whole cave depends on its sealed chamber"
    with FirstCave = Sketches { waiting: [none, without_sealed_chamber(carving.carve(1))] } {
  set_time_limit(12m)
  (one, other) = (open_window(vec2(100, 100)), open_window(vec2(100, 100)))

  // Pulled back, the window is as wide as the grid, which lies across its middle.
  whole = Box { left: 0, top: 21, right: 100, bottom: 79 }
  wait(50ms)
  for tab in [one, other] { tab.press("m") }
  wait(3s)
  expect differing_pixels(one, other, whole) == 0

  sealed = (carving.carve(1).sealed_chamber - vec2(224, 128)) / 4.48 + 50
  expect_rock_to_differ(one, other, at: sealed)
}

// The bird starts in this room, 15 cells from its east wall.
const room = Box { left: 105, top: 100, right: 145, bottom: 190 }

// A window of 432 by 270 has two pixels to a cell, and this runs across it, through the bird.
const strip = Box { left: 0, top: 134, right: 432, bottom: 136 }

const next_door = Box { left: 146, top: 110, right: 170, bottom: 180 }

test "neither a ripple nor its arc shows a chamber that's one cell behind the wall"
    with FirstCave = Sketches { waiting: [sketch_of([room, next_door]), sketch_of([room])] } {
  set_time_limit(12m)
  (one, other) = (open_window(vec2(432, 270)), open_window(vec2(432, 270)))

  // The ripple is at the wall.
  wait(180ms)
  expect differing_pixels(one, other, strip) == 0

  wait(600ms)
  expect figures(one)[2] != "0 arcs"
  expect differing_pixels(one, other, strip) == 0

  expect_rock_to_differ(one, other, at: vec2(270, 135))
}

const tunnel = Box { left: 25, top: 120, right: 110, bottom: 141 }
const tunnel_end = Box { left: 25, top: 80, right: 50, bottom: 180 }

test "an open chamber doesn't show before a ripple has reached it"
    with FirstCave = Sketches {
      waiting: [sketch_of([room, tunnel, tunnel_end]), sketch_of([room, tunnel])],
    } {
  set_time_limit(12m)
  (one, other) = (open_window(vec2(160, 100)), open_window(vec2(160, 100)))

  // This has the bird, the tunnel's north wall, and the chamber's mouth.
  west = Box { left: 0, top: 34, right: 84, bottom: 52 }
  wait(550ms)
  expect figures(one)[2] != "0 arcs"
  expect differing_pixels(one, other, west) == 0

  expect_rock_to_differ(one, other, at: vec2(10, 35))
}
