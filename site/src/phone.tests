// Hunting by touch, on a small screen.
import shading { Vec2, vec2 }
import test_tabs { BoundingBox, BrowserTab, css, wait }
import ./app { FirstCave }
import ./camera { Camera }
import ./carving { Sketch }
import ./game { Game }
import ./hud
import ./test_caves { Box, cell, sketch_of }
import ./test_games { pulled_back }
import ./test_layouts { covers, expect_bird_clear, expect_to_fit, overlays, windows }
import ./test_pages {
  PlainRoom, east_of_middle, figures, hunt_in_room, is_on, open_phone, phone_on_its_side, phones,
  press_east, resize, save_best, tools_that_are_on, upright_phone, usual_window,
}
import ./test_pictures { hue_at, look_after, look_at_phone, pixel_of, shows_goal }

with test_tabs

// Whether there's any white on the way to the plain room's nest, from 10 to 30 cells east of the
// bird.
fn shows_line(tab: BrowserTab, window: Vec2) -> Bool {
  look_at_phone(tab)
  List
    .filled_by(80, k => east_of_middle(window, 10 + F64(k) / 4))
    .any(((x, y)) => hue_at(tab, x, y) == :white)
}

test "touch alone begins a hunt, and turns the line on and off" with FirstCave = PlainRoom {} {
  set_time_limit(12m)
  window = each(vec2(320, 480), upright_phone, phone_on_its_side)
  tab = open_phone(window: window)
  tab.tap("Hunt")
  wait(3s)
  for is_shown in [true, false] {
    tab.tap("Show the way")
    expect is_on(tab, "Show the way") == is_shown and shows_line(tab, window) == is_shown
    expect figures(tab)[1] == "11 clicks left"
    expect_bird_clear(tab, window)
  }
}

test "in a window of any usual shape, a hunt's words and buttons fit, and leave the bird clear"
    with FirstCave = PlainRoom {} {
  set_time_limit(12m)
  tab = open_phone(window: usual_window)
  shapes = windows + phones
  for key in ["h", "f"] {
    tab.press(key)
    wait(100ms)
    for window in shapes {
      resize(tab, window)
      expect_bird_clear(tab, window)
    }
  }

  save_best(tab, 1, 14, 40, 10, 300)
  hunt_in_room(tab)
  for window in shapes {
    resize(tab, window)
    expect_bird_clear(tab, window)

    // The camera then pulls back. No carved cave has its nest further down than row 198.
    var camera = Camera(vec2(224, 198))
    camera.follow(vec2(224, 198), true, 1.5)
    view = camera.view(window.x / window.y)
    expect F64((198 - view.top_left.y) / view.size.y * window.y)
      < tab.bounding_box(css(".caption")).y
  }
}

// ## Zooming

// Puts two fingers down this far apart, on the middle of the target, and spreads them. They stay
// down, since a test's zoom ends when they lift.
fn spread(tab: BrowserTab, target: Str, from: F64, to: F64) {
  box = tab.bounding_box(target)
  (x, y) = (box.width / 2, box.height / 2)
  tab.finger_down(target, x - from / 2, y)
  tab.finger_down(target, x + from / 2, y, finger: 2)
  tab.finger_move(target, x - to / 2, y)
  tab.finger_move(target, x + to / 2, y, finger: 2)
  wait(100ms)
}

fn lift_both(tab: BrowserTab) {
  for finger in [1, 2] { tab.finger_up(finger: finger) }
  wait(100ms)
}

test "a pinch on the logbook or the help leaves every button in view, and one finger still scrolls" {
  set_time_limit(12m)
  window = upright_phone
  tab = open_phone(window: window)
  for cave in 1..=50 { save_best(tab, cave * 199, 14, 40, 10, 300) }
  tab.tap("Hunt")
  for (panel, text, piece) in [
    ("Logbook", ".bests", ".row-link"), ("Help", ".instructions", "h3"),
  ] {
    tab.tap(panel)
    wait(500ms)
    spread(tab, css(text), from: 100, to: 180)
    expect_to_fit(tab, "nav button, .clicker", window)
    lift_both(tab)

    before = tab.bounding_boxes(css(piece))[0]
    tab.finger_down(css(text), 150.0, 300.0)
    tab.finger_move(css(text), 150.0, 100.0)
    tab.finger_up()
    expect tab.bounding_boxes(css(piece))[0].y < before.y - 100

    tab.tap("Close")
    expect tab.count(css("nav button, .clicker")) == 10 and figures(tab)[0] == "Cave 1"
    expect_to_fit(tab, "nav button, .clicker", window)
  }
}

test "no pinch moves the page, whatever it begins on" {
  set_time_limit(12m)
  window = phones[each(0, 1)]
  tab = open_phone(window: window)
  save_best(tab, 7, 14, 40, 10, 300)
  page = tab.bounding_box(css("main"))
  for (key, parts) in [
    ("f", "main > *, button"),
    ("h", ".clicker"),
    ("l", "dialog > *, td, input"),
    ("?", "dialog > *"),
  ] {
    tab.press(key)
    wait(500ms)

    // Fingers are placed from the corner of what's in front. The last pinch is outside any dialog.
    front = css(if tab.count(css("dialog")) == 1 { "dialog" } else { "main" })
    corner = tab.bounding_box(front)
    for box in tab.bounding_boxes(css(parts)) + [BoundingBox { ..page, width: 12, height: 12 }] {
      (x, y) = (box.x + box.width / 2 - corner.x, box.y + box.height / 2 - corner.y)
      tab.finger_down(front, x - 4, y)
      tab.finger_down(front, x + 4, y, finger: 2)
      tab.finger_move(front, page.width - 2 - corner.x, 2 - corner.y, finger: 2)
      expect tab.bounding_box(css("main")) == page
      tab.cancel_touch()
    }

    tab.press("escape")
  }
}

// ## A second finger

fn hold_second_finger(tab: BrowserTab, button: Str) {
  box = tab.bounding_box(button)
  tab.finger_down(button, box.width / 2, box.height / 2, finger: 2)
}

fn tap_with_second_finger(tab: BrowserTab, button: Str) {
  hold_second_finger(tab, button)
  wait(100ms)
  tab.finger_up(finger: 2)
  wait(100ms)
}

test "while one finger steers, another works the buttons, and doesn't steer or click" {
  set_time_limit(12m)
  tab = open_phone()
  tab.tap("Hunt")
  wait(3s)
  tab.finger_down(css("canvas"), 195.0, 422.0)
  tools = ["Slow motion", "Show the way", "Whole cave"]
  for tool in tools { tap_with_second_finger(tab, tool) }
  expect tools.all(tool => is_on(tab, tool)) and figures(tab)[1] == "11 clicks left"

  expect not shows_goal(tab, 300.0, 480.0)
  tab.finger_move(css("canvas"), 300.0, 480.0)
  expect shows_goal(tab, 300.0, 480.0)

  tap_with_second_finger(tab, "Slow motion")
  expect not is_on(tab, "Slow motion") and shows_goal(tab, 300.0, 480.0)
  tap_with_second_finger(tab, "Logbook")
  tab.finger_up()
  wait(1s)
  expect tab.is_visible("Your best hunts")
}

test "with no finger on the cave, a tap, a click of the mouse and Enter each count once" {
  set_time_limit(12m)
  tab = open_phone()
  for way in ["tap", "mouse", "enter"] {
    for is_slow in [true, false] {
      match way {
        "tap" => tab.tap("Slow motion")
        "mouse" => tab.click("Slow motion")
        else => tab.press_in("Slow motion", "enter")
      }

      wait(500ms)
      expect is_on(tab, "Slow motion") == is_slow
    }
  }
}

fn tap_cave(tab: BrowserTab, keeps_finger_down: Bool) {
  tab.finger_down(css("canvas"), 195.0, 422.0)
  wait(50ms)
  if not keeps_finger_down { tab.finger_up() }
}

// What the buttons can change.
fn state_of(tab: BrowserTab) -> List<Text> {
  tools_that_are_on(tab)
    + figures(tab)[..1]
    + tab.texts(css("h2, .trouble, .caption, main:has(.clicker) li.air"))
}

// The names of the buttons that are in front.
fn buttons_in(tab: BrowserTab) -> List<Text> {
  front = if tab.count(css("dialog")) == 1 { "dialog" } else { "main" }
  tools = List.filled_by(tab.count(css("{front} nav button")), k => {
    tab.name_of(css("nav button:nth-child({k + 1})"))
  })

  tools + tab.texts(css("{front} button:not(nav button, .row-link)"))
}

// From a page that has just loaded, these buttons are tapped in turn while one finger stays down.
data Round { buttons: List<Text>, is_hunt: Bool = false, is_home: Bool = false }

const rounds: List<Round> = [
  Round {
    buttons: ["Try a hunt", "Click", "Show the way", "Slow motion", "Show the rock", "Hunt"],
  },
  Round { buttons: ["Let it fly", "Whole cave", "Next cave", "Help", "Close"], is_hunt: true },
  Round { buttons: ["Logbook", "Go", "Close", "Logbook", "Cave 7"] },
  Round { buttons: ["Try a hunt"], is_home: true },
  Round { buttons: ["Fly on"], is_home: true },
  Round { buttons: ["Hunt again"], is_hunt: true, is_home: true },
  Round { buttons: ["Fly on"], is_hunt: true, is_home: true },
]

test "every button does just the same for a second finger as for a finger that's alone"
    with FirstCave = PlainRoom {} {
  set_time_limit(20m)
  var seen = Set<Text>()
  for k, round in rounds {
    alone = open_phone(browser: "alone {k}")
    second = open_phone(browser: "second {k}")
    for tab in [alone, second] {
      save_best(tab, 7, 14, 40, 10, 300)
      tab.press(if round.is_hunt { "h" } else { "f" })
      if round.is_home { press_east(tab, 40) }
    }

    wait(if round.is_home { 3s } else { 500ms })
    tap_cave(alone, keeps_finger_down: false)
    tap_cave(second, keeps_finger_down: true)
    for button in round.buttons {
      for name in buttons_in(alone) { seen.add(name) }
      before = state_of(alone)
      for tab in [alone, second] { hold_second_finger(tab, button) }
      wait(400ms)
      for tab in [alone, second] { tab.finger_up(finger: 2) }
      wait(400ms)
      expect state_of(second) == state_of(alone) and state_of(alone) != before
    }

    second.finger_up()
    for tab in [alone, second] { tab.close() }
  }

  expect seen.all(name => rounds.any(round => round.buttons.has(name)))
}

test "the finger on the cave goes on steering after a tap on any button that opens nothing" {
  set_time_limit(12m)
  tab = open_phone()
  tap_cave(tab, keeps_finger_down: true)
  for k, command in hud.commands.filter(command => command.id is not (:click | :logbook | :help)) {
    tap_with_second_finger(tab, command.label)
    (x, y) = (60.0 + F64(k % 2) * 270, 250.0)
    expect not shows_goal(tab, x, y)
    tab.finger_move(css("canvas"), x, y)
    expect shows_goal(tab, x, y)
  }
}

test "“Let it fly” is on at a second finger's tap, and takes over once the first is lifted" {
  set_time_limit(12m)
  tab = open_phone()
  tab.tap("Hunt")
  tab.finger_down(css("canvas"), 60.0, 250.0)
  tap_with_second_finger(tab, "Let it fly")
  expect is_on(tab, "Let it fly") and not tab.is_visible("Click") and shows_goal(tab, 60.0, 250.0)
  tab.finger_up()
  expect not shows_goal(tab, 60.0, 250.0) and is_on(tab, "Let it fly")
}

test "a tap counts whichever finger came first, but a slide or a pinch presses nothing" {
  set_time_limit(12m)
  tab = open_phone()
  save_best(tab, 7, 14, 40, 10, 300)
  hold_second_finger(tab, "Slow motion")
  tap_cave(tab, keeps_finger_down: false)
  tab.finger_up(finger: 2)
  wait(500ms)
  expect is_on(tab, "Slow motion")

  tap_cave(tab, keeps_finger_down: true)
  hold_second_finger(tab, "Slow motion")
  tab.finger_move("Slow motion", 20.0, -60.0, finger: 2)
  lift_both(tab)
  expect is_on(tab, "Slow motion")

  // One of the pinching fingers stays still, on the cave's row.
  tab.tap("Logbook")
  wait(500ms)
  hold_second_finger(tab, "Cave 7")
  tab.finger_down("Cave 7", 100.0, 5.0)
  tab.finger_move("Cave 7", 180.0, 5.0)
  lift_both(tab)
  expect tab.is_visible("Your best hunts") and figures(tab)[0] == "Cave 1"
}

// ## The whole cave

// No panel, word or button is within 15 cells of the bird, which leaves room for its wings and the
// first dots of its line. `twin` says where the page ought to have drawn it.
fn expect_bird_in_plain_sight(tab: BrowserTab, twin: Game, window: Vec2) {
  bird = pixel_of(twin, twin.world.bird.place, window)

  // It's white or red, but in a small window it's too thin to fill a pixel.
  expect tab.color_at(css("canvas"), F64(bird.x), F64(bird.y)).r > 110
  for box in overlays(tab) {
    expect not covers(box, bird, margin: F64(15 * window.y / twin.view().size.y))
  }
}

test "on a phone that's on its side, the whole cave shows the bird at cave 1's south wall" {
  set_time_limit(12m)
  window = phone_on_its_side
  tab = open_phone(window: window)
  tab.set_frame_rate(60)
  wait(50ms)
  for button in ["Hunt", "Whole cave", "Show the way"] { tab.tap(button) }
  var twin = Game(1)
  twin.start_hunt()
  twin.resize(window.x / window.y)
  look_after(tab, edit twin, pulled_back, frames: 120)

  tab.finger_down(css("canvas"), 230.0, 305.0)
  tab.finger_up()
  twin.point(vec2(230, 305) / window)
  look_after(tab, edit twin, pulled_back, frames: 360)
  expect twin.world.bird.place.y > 205 and figures(tab)[3] != "0 knocks"
  expect_bird_in_plain_sight(tab, twin, window)
}

// One room fills all of the grid that a cave may use, and the bird starts as far into a corner as
// it can go. Each tab that's opened gets the next corner.
type Corners { opened: Int = 0 }

const corners = [(8, 8), (439, 8), (8, 247), (439, 247)]

fn corner_of_grid(k: Int) -> Sketch {
  Sketch {
    ..sketch_of([Box { left: 4, top: 4, right: 444, bottom: 252 }]),
    start: cell(corners[k].0, corners[k].1),
    nest: cell(224, 128),
  }
}

Corners is FirstCave {
  fn sketch(edit self) -> Sketch? {
    @opened += 1
    corner_of_grid(@opened - 1)
  }
}

test "in a window of any usual shape, the whole cave shows the bird in its farthest corners"
    with FirstCave = Corners {} {
  set_time_limit(20m)
  for k in 0..corners.size {
    tab = open_phone(window: usual_window)
    tab.set_frame_rate(60)
    wait(50ms)

    // Two of the corners are tried in a hunt, and two in free play.
    for key in [if k is 0 | 3 { "f" } else { "h" }, "m", "w"] { tab.press(key) }
    var twin = Game(1, sketch: corner_of_grid(k))
    look_after(tab, edit twin, pulled_back, frames: 120)
    for window in windows + phones + [vec2(480, 320), vec2(960, 600)] {
      resize(tab, window)
      twin.resize(window.x / window.y)
      look_after(tab, edit twin, pulled_back, frames: 3)
      expect_bird_in_plain_sight(tab, twin, window)
    }

    tab.close()
  }
}
