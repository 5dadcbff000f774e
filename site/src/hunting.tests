// A hunt, as it's played on the page.
import shading { vec2 }
import test_tabs { becomes_true, css, role, wait }
import ./app { FirstCave }
import ./game { Game }
import ./test_games { guided, play }
import ./test_layouts { expect_bird_clear, expect_to_fit, is_inside }
import ./test_pages {
  PlainRoom, close_view, figures, hunt_in_room, is_on, open_cave, open_phone, phones, press_east,
  read_logbook, save_best, tools_that_are_on,
}
import ./test_pictures { hues_at, look_after }

with test_tabs

const fresh_hunt: List<Text> = [
  "Cave 1", "11 clicks left", "0 of 14 moths", "0 knocks", "0 seconds",
]

test "H and both buttons begin a hunt afresh, and turn off only what would spoil it" {
  set_time_limit(8m)
  tab = open_cave()
  for key in ["r", "m", "s"] { tab.press(key) }
  expect not tab.is_visible("Click")
  tab.click("Try a hunt")
  wait(50ms)
  expect figures(tab) == fresh_hunt and tab.is_visible("Click") and not tab.is_visible("Try a hunt")
  expect not is_on(tab, "Let it fly") and not is_on(tab, "Show the rock")
  expect is_on(tab, "Whole cave") and is_on(tab, "Slow motion")

  tab.press("s")
  for by_key in [true, false] {
    wait(1100ms)
    tab.press("space")
    wait(50ms)
    expect figures(tab) == ["Cave 1", "10 clicks left", "0 of 14 moths", "0 knocks", "1 second"]
    if by_key { tab.press("h") } else { tab.click("Hunt") }
    wait(50ms)
    expect figures(tab) == fresh_hunt
  }
}

test "in a hunt, only Space and the Click button click, even while a finger steers" {
  set_time_limit(8m)
  tab = open_cave()
  tab.set_frame_rate(20)
  tab.press("h")
  wait(1500ms)
  tab.finger_down(css("canvas"), 420.0, 250.0)
  wait(1500ms)
  expect figures(tab)[1] == "11 clicks left"

  // A long press is one click.
  tab.finger_down("Click", 30.0, 30.0, finger: 2)
  wait(500ms)
  expect figures(tab)[1] == "10 clicks left"
  tab.finger_up(finger: 2)
  tab.finger_up()
  tab.point_at("Click", 30.0, 30.0)
  tab.pointer_down()
  wait(500ms)
  tab.pointer_up()
  wait(100ms)
  expect figures(tab)[1] == "9 clicks left"

  // The second of these is too soon.
  for _ in 0..2 {
    tab.press_in("Click", "enter")
    wait(100ms)
    expect figures(tab)[1] == "8 clicks left"
  }

  for _ in 0..9 {
    wait(400ms)
    tab.press("space")
  }

  wait(100ms)
  expect figures(tab)[1] == "0 clicks left" and tab.has_text(role(:status), "No clicks left")
}

test "a knock turns the bird red until it wears off, and is counted" {
  set_time_limit(8m)
  tab = open_cave()
  var twin = Game(1)
  twin.start_hunt()
  twin.point(vec2(0.5 + 100.0 / close_view.x, 0.5))
  tab.press("h")
  press_east(tab, 100)
  look_after(tab, edit twin, guided, frames: 150)
  expect figures(tab)[3] == "0 knocks" and hues_at(tab, twin, twin.world.bird.place)[0] == :white

  look_after(tab, edit twin, guided, frames: 25)
  expect figures(tab) == ["Cave 1", "11 clicks left", "0 of 14 moths", "1 knock", "2 seconds"]
  expect hues_at(tab, twin, twin.world.bird.place)[0] == :red

  press_east(tab, -10)
  twin.point(vec2(0.5 - 10.0 / close_view.x, 0.5))
  look_after(tab, edit twin, guided, frames: 130)
  expect figures(tab)[3] == "1 knock" and hues_at(tab, twin, twin.world.bird.place)[0] == :white
}

test "showing the rock ends a hunt, even if it's hidden again before the next frame" {
  set_time_limit(8m)
  key = each("r", "f")
  tab = open_cave()
  tab.set_frame_rate(20)
  tab.press("h")
  wait(2s)
  for _ in 0..2 { tab.press(key) }
  wait(100ms)

  var twin = Game(1)
  twin.start_hunt()
  play(edit twin, 2s, guided)
  expect figures(tab) == ["Cave 1", "1 click", "{twin.world.chart.arcs.size} arcs", "0 of 14 moths"]
  expect tab.has_text(role(:status), "won't count") and not tab.is_visible("Click")

  tab.press("n")
  wait(100ms)
  expect figures(tab)[..2] == ["Cave 2", "1 click"]
    and not tab.has_text(role(:status), "won't count")
}

test "a hunt that was given up leaves the logbook empty, and H then starts from nothing" {
  set_time_limit(20m)
  tab = open_cave()
  tab.set_frame_rate(15)
  tab.press("h")
  wait(2s)
  for key in ["r", "r", "f"] { tab.press(key) }
  expect becomes_true(180s, () => tab.is_visible("Fly on"))
  expect tab.has_text(role(:status), "won't count") and read_logbook(tab).is_empty()

  // There was daylight, and a wall at the start was on the map.
  var twin = Game(1), earlier = Game(1)
  play(edit earlier, 2s, guided)
  wall =
    earlier.world.chart.arcs.filter(arc => not arc.is_ghost).max_by(arc => arc.radius) else never
  tab.set_frame_rate(60)
  wait(100ms)
  for key in ["r", "h"] { tab.press(key) }
  twin.start_hunt()
  look_after(tab, edit twin, guided, frames: 4)
  expect figures(tab) == fresh_hunt
  expect hues_at(tab, twin, vec2(61.5, 178.5))[0] == :white
  for beyond in [0, 3, 6] {
    expect hues_at(tab, twin, wall.middle() + wall.direction * F32(beyond)).all(hue => hue == :dark)
  }
}

test "at the nest, the page shows the result, and Fly on begins a hunt in the next cave"
    with FirstCave = PlainRoom {} {
  set_time_limit(8m)
  tab = open_cave()
  tab.set_frame_rate(20)
  hunt_in_room(tab, clicks: 3)
  tab.press("r")
  wait(2s)
  expect tab.texts(css("strong")) == ["0 moths, 3 clicks, 0 knocks, 2 seconds"]
  expect tab.has_text(role(:status), "0% of the walls charted")
  expect figures(tab) == ["Cave 1", "9 clicks left", "0 of 0 moths", "0 knocks", "2 seconds"]

  tab.click("Fly on")
  wait(100ms)
  expect figures(tab)[..2] == ["Cave 2", "11 clicks left"] and not is_on(tab, "Show the rock")
}

test "a click after the nest isn't in the result, and Hunt again turns off both aids"
    with FirstCave = PlainRoom {} {
  set_time_limit(8m)
  tab = open_cave()
  tab.set_frame_rate(20)
  hunt_in_room(tab)
  wait(1s)
  tab.press("space")
  wait(100ms)
  expect figures(tab)[1] == "10 clicks left"
  expect tab.texts(css("strong")) == ["0 moths, 1 click, 0 knocks, 2 seconds"]
  expect read_logbook(tab) == ["1 0 1 0 2"]

  for key in ["r", "f"] { tab.press(key) }
  expect tools_that_are_on(tab) == ["Let it fly", "Show the rock"]
  tab.click("Hunt again")
  wait(100ms)
  expect tools_that_are_on(tab).is_empty() and figures(tab)[1] == "11 clicks left"
}

test "a bird that flies on by itself from a finished hunt waits in a new one"
    with FirstCave = PlainRoom {} {
  set_time_limit(8m)
  tab = open_cave()
  tab.set_frame_rate(15)
  hunt_in_room(tab)
  tab.press("f")
  wait(13500ms)
  expect figures(tab)[..2] == ["Cave 2", "11 clicks left"] and not is_on(tab, "Let it fly")
}

test "touch alone begins a hunt, clicks, steers, and chooses the last of 50 caves" {
  set_time_limit(12m)
  window = phones[each(0, 1)]
  tab = open_phone(window: window)
  for cave in 1..=50 { save_best(tab, cave * 199, 14, 40, 10, 300) }
  expect_bird_clear(tab, window)
  tab.tap("Hunt")
  wait(500ms)
  tab.tap("Click")
  press_east(tab, 45)
  expect becomes_true(5s, () => figures(tab)[3] == "1 knock")
  expect figures(tab)[1] == "10 clicks left"
  expect_bird_clear(tab, window)

  tab.tap("Logbook")
  wait(500ms)
  tab.tap("Go")
  expect_to_fit(tab, "dialog :is(h2, .bests, input, footer button, .trouble)", window)
  expect not tab.overflows_horizontally(css(".bests"))
  list = tab.bounding_box(css(".bests"))
  for _ in 0..30 {
    tab.finger_down(css(".bests"), 150.0, list.height - 10)
    tab.finger_move(css(".bests"), 150.0, 10.0)
    tab.finger_up()
  }

  expect is_inside(tab.bounding_box("Cave 9950"), list)
  tab.tap("Cave 9950")
  wait(100ms)
  expect figures(tab)[..2] == ["Cave 9950", "11 clicks left"]
}
