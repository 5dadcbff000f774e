// The words and buttons have to fit the window, and leave the bird and the nest's arrow in sight.
import shading { Vec2, vec2 }
import test_tabs { BrowserTab, css, wait }
import ./app { FirstCave }
import ./camera { Camera }
import ./carving { Sketch }
import ./game { Game }
import ./test_caves { Box, cell, hall, sketch_of }
import ./test_games { pulled_back }
import ./test_layouts { covers, expect_bird_clear, overlays, windows }
import ./test_pages {
  PlainRoom, Sketches, figures, hunt_in_room, open_cave, open_phone, phone_on_its_side, phones,
  resize, save_best, usual_window,
}
import ./test_pictures { hue_at, look, look_after, pixel_of }

with test_tabs

// ## Close to the bird

// The nest is this far from the bird, which is well out of the window.
fn nest_at(x: Int, y: Int) -> Sketch {
  Sketch { ..sketch_of([hall]), start: cell(230, 30), nest: cell(230 + x, 30 + y) }
}

// Looks for the red arrow, from the window's middle toward the nest, as far as the trace.
fn shows_arrow(tab: BrowserTab, window: Vec2, way: Vec2) -> Bool {
  trace_box = tab.bounding_box(css("figure"))
  look(tab)
  var at = window / 2
  while 0 < at.x and at.y < window.y and not covers(trace_box, at) {
    if hue_at(tab, F64(at.x), F64(at.y)) == :red { return true }
    at += way.normalize_or_zero() * 4
  }

  false
}

test "on a phone, the trace doesn't hide the arrow to a nest that's below"
    with FirstCave = Sketches { waiting: [nest_at(0, 200)] } {
  set_time_limit(8m)
  tab = open_cave(window: vec2(390, 664))
  expect shows_arrow(tab, vec2(390, 664), vec2(0, 1))
}

test "in a window of any usual shape, the words fit, and leave the bird and the nest's arrow clear"
    with FirstCave = Sketches { waiting: [nest_at(0, 200), nest_at(-200, 90)] } {
  set_time_limit(12m)
  for way in [vec2(0, 200), vec2(-200, 90)] {
    tab = open_cave()

    // A first visit has a caption of its own.
    for window in windows {
      resize(tab, window)
      expect_bird_clear(tab, window)
    }

    // The bird stays put, and its first ripple dies away, since that would tint the arrow.
    tab.press("f")
    wait(3s)
    for window in windows {
      resize(tab, window)
      expect_bird_clear(tab, window)
      expect shows_arrow(tab, window, way)
    }

    tab.close()
  }
}

test "in a window of any usual shape, a hunt's words and buttons fit, and leave the bird clear"
    with FirstCave = PlainRoom {} {
  set_time_limit(12m)
  tab = open_phone(window: usual_window)
  shapes = windows + phones
  for key in ["h", "f"] {
    tab.press(key)
    wait(100ms)
    for window in shapes {
      resize(tab, window)
      expect_bird_clear(tab, window)
    }
  }

  save_best(tab, 1, 14, 40, 10, 300)
  hunt_in_room(tab)
  for window in shapes {
    resize(tab, window)
    expect_bird_clear(tab, window)

    // The camera then pulls back. No carved cave has its nest further down than row 198.
    var camera = Camera(vec2(224, 198))
    camera.follow(vec2(224, 198), true, 1.5)
    view = camera.view(window.x / window.y)
    expect F64((198 - view.top_left.y) / view.size.y * window.y)
      < tab.bounding_box(css(".caption")).y
  }
}

// ## The whole cave

// No panel, word or button is within 15 cells of the bird, which leaves room for its wings and the
// first dots of its line. `twin` says where the page ought to have drawn it.
fn expect_bird_in_plain_sight(tab: BrowserTab, twin: Game, window: Vec2) {
  bird = pixel_of(twin, twin.world.bird.place, window)

  // It's white or red, but in a small window it's too thin to fill a pixel.
  expect tab.color_at(css("canvas"), F64(bird.x), F64(bird.y)).r > 110
  for box in overlays(tab) {
    expect not covers(box, bird, margin: F64(15 * window.y / twin.view().size.y))
  }
}

test "on a phone that's on its side, the whole cave shows the bird at cave 1's south wall" {
  set_time_limit(12m)
  window = phone_on_its_side
  tab = open_phone(window: window)
  tab.set_frame_rate(60)
  wait(50ms)
  for button in ["Hunt", "Whole cave", "Show the way"] { tab.tap(button) }
  var twin = Game(1)
  twin.start_hunt()
  twin.resize(window.x / window.y)
  look_after(tab, edit twin, pulled_back, frames: 120)

  tab.finger_down(css("canvas"), 230.0, 305.0)
  tab.finger_up()
  twin.point(vec2(230, 305) / window)
  look_after(tab, edit twin, pulled_back, frames: 360)
  expect twin.world.bird.place.y > 205 and figures(tab)[3] != "0 knocks"
  expect_bird_in_plain_sight(tab, twin, window)
}

const corners = [(8, 8), (439, 8), (8, 247), (439, 247)]

// One room fills all of the grid that a cave may use, and the bird starts as far into a corner as
// it can go.
fn corner_of_grid(k: Int) -> Sketch {
  Sketch {
    ..sketch_of([Box { left: 4, top: 4, right: 444, bottom: 252 }]),
    start: cell(corners[k].0, corners[k].1),
    nest: cell(224, 128),
  }
}

test "in a window of any usual shape, the whole cave shows the bird in its farthest corners"
    with FirstCave = Sketches {
      waiting: List.filled_by(corners.size, k => some(corner_of_grid(k))),
    } {
  set_time_limit(20m)
  for k in 0..corners.size {
    tab = open_phone(window: usual_window)
    tab.set_frame_rate(60)
    wait(50ms)

    // Two of the corners are tried in a hunt, and two in free play.
    for key in [if k is 0 | 3 { "f" } else { "h" }, "m", "w"] { tab.press(key) }
    var twin = Game(1, sketch: corner_of_grid(k))
    look_after(tab, edit twin, pulled_back, frames: 120)
    for window in windows + phones + [vec2(480, 320), vec2(960, 600)] {
      resize(tab, window)
      twin.resize(window.x / window.y)
      look_after(tab, edit twin, pulled_back, frames: 3)
      expect_bird_in_plain_sight(tab, twin, window)
    }

    tab.close()
  }
}
