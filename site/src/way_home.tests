// The line to the nest, as it's seen on the page.
import shading { Vec2, vec2 }
import test_tabs { BrowserTab, becomes_true, css, wait }
import ./app { FirstCave }
import ./carving { Sketch }
import ./game { Game }
import ./test_caves { Box, cell, hall, short_wall, sketch_of }
import ./test_games { guided, pulled_back }
import ./test_layouts { expect_bird_clear }
import ./test_pages {
  PlainRoom, east_of_middle, figures, hunt_in_room, is_on, open_cave, open_phone, phone_on_its_side,
  reload, upright_phone,
}
import ./test_pictures { hue_at, look, look_after, look_at_phone, pixel_of }

with test_tabs

const start: Vec2 = vec2(130.5, 130.5)
const nest: Vec2 = vec2(170.5, 130.5)

// Close to the bird, it has two pixels to a cell.
const window: Vec2 = vec2(432, 270)

data WalledRoom {}

WalledRoom is FirstCave {
  fn sketch(self) -> Sketch? {
    Sketch { ..sketch_of([hall], pillars: [short_wall]), nest: cell(170, 130) }
  }
}

// The page, and a twin of its game that says where the camera is.
fn open_hunt() -> (BrowserTab, Game) {
  tab = open_cave(window: window)
  tab.press("h")
  var twin = Game(1, sketch: FirstCave.sketch())
  twin.start_hunt()
  (tab, twin)
}

// The places that are white, from west to east, apart from the bird and the nest.
fn chalk(tab: BrowserTab, twin: Game) -> List<Vec2> {
  (first, last) = (pixel_of(twin, vec2(120, 94), window), pixel_of(twin, vec2(180, 150), window))
  var places = List<Vec2>()
  for x in first.x.to_int_clamped(0, 432)..last.x.to_int_clamped(0, 432) {
    for y in first.y.to_int_clamped(0, 270)..last.y.to_int_clamped(0, 270) {
      place = twin.view().top_left + (vec2(F32(x), F32(y)) + 0.5) / window * twin.view().size
      if (place - twin.world.bird.place).length() < 7 or (place - nest).length() < 7 { continue }
      if hue_at(tab, F64(x), F64(y)) == :white { places.push(place) }
    }
  }

  places
}

// They're in separate dots, of which none is missing from the bird to the nest. This returns the
// line's length.
fn expect_dotted_line(twin: Game, places: [Vec2]) -> ignorable F32 {
  pixel = twin.view().size.x / window.x
  var dots = List<Vec2>()
  for place in places {
    if dots.all(dot => (dot - place).length() > 4 * pixel) { dots.push(place) }
  }

  expect dots.size >= 2 and places.size <= dots.size * 8
  var at = twin.world.bird.place, length: F32 = 0, longest_gap = 7 + 11 * pixel
  while dots.min_by(dot => (dot - at).length()) is some(next) {
    expect (next - at).length() < longest_gap
    (at, length, longest_gap) = (next, length + (next - at).length(), 11 * pixel)
    dots.retain(dot => dot != at)
  }

  expect (nest - at).length() < 7 + 11 * pixel
  length + (nest - at).length()
}

test "W draws a straight, dotted line across an open room, costs nothing, and takes it away again"
    with FirstCave = PlainRoom {} {
  set_time_limit(8m)
  var (tab, twin) = open_hunt()
  look_after(tab, edit twin, guided, frames: 180)
  expect chalk(tab, twin).is_empty() and not is_on(tab, "Show the way")

  tab.press("w")
  look_after(tab, edit twin, guided, frames: 60)
  line = chalk(tab, twin)
  expect_dotted_line(twin, line)
  expect line.all(place => (place.y - start.y).abs() < 1)
  expect hue_at(tab, 216.0, 135.0) == :white and figures(tab)[1] == "11 clicks left"

  tab.press("w")
  look(tab)
  expect chalk(tab, twin).is_empty()
}

test "the line passes a wall that has been heard" with FirstCave = WalledRoom {} {
  set_time_limit(8m)
  var (tab, twin) = open_hunt()
  look_after(tab, edit twin, guided, frames: 120)

  // The wall's own arc may still be white hot.
  before = chalk(tab, twin)
  tab.press("w")
  look_after(tab, edit twin, guided, frames: 3)
  line = chalk(tab, twin).filter(place => not before.has(place))
  expect expect_dotted_line(twin, line) < 70
  expect line.all(place => short_wall.distance(place) > 4)
}

test "the line follows the bird, and is plain to see in the whole cave"
    with FirstCave = PlainRoom {} {
  set_time_limit(8m)
  var (tab, twin) = open_hunt()
  tab.press("w")
  tab.finger_down(css("canvas"), 216.0, 75.0)
  tab.finger_up()
  twin.point(vec2(216, 75) / window)
  look_after(tab, edit twin, guided, frames: 360)
  expect (twin.world.bird.place - vec2(130.5, 100.5)).length() < 0.1
  line = chalk(tab, twin)
  expect expect_dotted_line(twin, line) < 60
  expect line.all(place => (place - start).length() > 10)

  tab.press("m")
  look_after(tab, edit twin, pulled_back, frames: 100)
  expect twin.view().size.x > 448
  expect_dotted_line(twin, chalk(tab, twin))
}

test "a hunt with the line still counts, and the line is gone until the next one"
    with FirstCave = PlainRoom {} {
  set_time_limit(8m)
  var (tab, twin) = open_hunt()
  tab.press("w")
  hunt_in_room(tab)
  expect tab.texts(css(".caption p"))
    == ["0 moths, 1 click, 0 knocks, 2 seconds 0% of the walls charted. New best"]

  // Back at the start, there'd be room for a line. The camera has pulled back by then.
  twin.point(vec2(296, 135) / window)
  while twin.world.homecoming is none { twin.advance(1.0 / 60.0, guided) }
  look_after(tab, edit twin, guided, frames: 200)
  back = pixel_of(twin, start, window)
  tab.finger_down(css("canvas"), F64(back.x), F64(back.y))
  tab.finger_up()
  twin.point(back / window)
  look_after(tab, edit twin, guided, frames: 300)
  expect chalk(tab, twin).is_empty() and is_on(tab, "Show the way")

  tab.click("Hunt again")
  twin.start_hunt()
  look_after(tab, edit twin, guided, frames: 60)
  expect_dotted_line(twin, chalk(tab, twin))
}

test "left alone with the line on, the bird flies as it always has, and a reload turns it off" {
  set_time_limit(20m)
  tab = open_cave()
  tab.press("w")
  tab.set_frame_rate(20)
  wait(87650ms)
  expect not tab.is_visible("Fly on")

  // The last click's echoes go on arriving, so the arcs are counted in the frame when it gets home.
  tab.set_frame_rate(60)
  for _ in 0..12 {
    if not tab.is_visible("Fly on") { wait(1s / 60) }
  }

  expect tab.texts(css("strong")) == ["Home, with 12 moths and 61% of the walls charted."]
  expect figures(tab)[..3] == ["Cave 1", "71 clicks", "514 arcs"]

  tab.set_frame_rate(20)
  expect becomes_true(13s, () => figures(tab)[0] == "Cave 2")
  expect is_on(tab, "Show the way")
  reload(tab)
  expect not is_on(tab, "Show the way")
}

test "in the whole of cave 3, the line runs east along the tunnel that the bird has just flown" {
  set_time_limit(20m)
  tab = open_cave(window: vec2(960, 600))
  for key in ["f", "n", "n", "m", "w"] { tab.press(key) }
  tab.set_frame_rate(20)
  wait(2s)
  for (x, y, seconds) in [
    (375, 417, 11), (492, 425, 6), (589, 417, 5), (593, 206, 9), (707, 195, 6), (621, 198, 5),
  ] {
    tab.finger_down(css("canvas"), F64(x), F64(y))
    tab.finger_up()
    wait(1s * seconds)
  }

  tab.set_frame_rate(60)
  wait(50ms)
  look(tab)

  // The nest is at (803, 190). Each piece of the tunnel has a dot, and the chamber behind has none.
  for left in 640..780 by 20 {
    expect has_chalk(tab, Box { left, top: 180, right: left + 20, bottom: 210 })
  }

  expect not has_chalk(tab, Box { left: 580, top: 170, right: 604, bottom: 225 })
}

// A dot is three pixels wide here.
fn has_chalk(tab: BrowserTab, pixels: Box) -> Bool {
  for x in pixels.left..pixels.right by 2 {
    for y in pixels.top..pixels.bottom by 2 {
      if hue_at(tab, F64(x), F64(y)) == :white { return true }
    }
  }

  false
}

// Whether there's any white on the way to the plain room's nest, from 10 to 30 cells east of the
// bird.
fn shows_line(tab: BrowserTab, phone: Vec2) -> Bool {
  look_at_phone(tab)
  List
    .filled_by(80, k => east_of_middle(phone, 10 + F64(k) / 4))
    .any(((x, y)) => hue_at(tab, x, y) == :white)
}

test "touch alone begins a hunt, and turns the line on and off" with FirstCave = PlainRoom {} {
  set_time_limit(12m)
  phone = each(vec2(320, 480), upright_phone, phone_on_its_side)
  tab = open_phone(window: phone)
  tab.tap("Hunt")
  wait(3s)
  for is_shown in [true, false] {
    tab.tap("Show the way")
    expect is_on(tab, "Show the way") == is_shown and shows_line(tab, phone) == is_shown
    expect figures(tab)[1] == "11 clicks left"
    expect_bird_clear(tab, phone)
  }
}
