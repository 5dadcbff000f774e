// What the keys, the buttons and the pointer do.
import test_tabs { BrowserTab, css, role, wait }
import ./test_games { guided }
import ./test_pages { figures, is_on, open_cave }
import ./test_pictures { expect_goal, hue_at, hues_at, look, look_after }

with test_tabs

// ## Commands

test "each key and button does its job" {
  set_time_limit(8m)
  tab = open_cave()
  for (key, tool) in [
    ("f", "Let it fly"), ("m", "Whole cave"), ("s", "Slow motion"), ("r", "Show the rock"),
    ("w", "Show the way"),
  ] {
    was_on = is_on(tab, tool)
    tab.press(key)
    expect is_on(tab, tool) != was_on
    tab.click(tool)
    expect is_on(tab, tool) == was_on
  }

  wait(400ms)
  tab.press("space")
  wait(50ms)
  expect figures(tab)[1] == "2 clicks" and not is_on(tab, "Show the rock")

  tab.press("n")
  wait(50ms)
  expect figures(tab)[..2] == ["Cave 2", "1 click"]

  tab.click("Help")
  expect tab.is_visible("Seeing by clicks")
  expect tab.has_text(css("dialog"), "Hunt begins this cave afresh, with 12 clicks.")
  tab.click("Close")
  expect not tab.is_visible("Seeing by clicks")
}

// Keeps a key down for long enough that the keyboard repeats it.
fn hold(tab: BrowserTab, key: Str, repeats: Int) {
  tab.key_down(key)
  for _ in 0..repeats {
    wait(50ms)
    tab.key_repeat(key)
  }

  tab.key_up(key)
  wait(50ms)
}

test "a long press on N goes on by just one cave" {
  set_time_limit(8m)
  tab = open_cave()
  hold(tab, "n", repeats: 3)
  expect figures(tab)[0] == "Cave 2"
}

test "holding any key does just what one press does, except that Space keeps clicking" {
  set_time_limit(8m)
  (tapped, held) = (open_cave(), open_cave())
  for command in commands.all.filter(command => command.id != :click) {
    tapped.press(command.keys)
    hold(held, command.keys, repeats: 1)
    expect figures(held)[0] == figures(tapped)[0]
    expect held.is_visible("Click") == tapped.is_visible("Click")
    expect held.is_visible("Seeing by clicks") == tapped.is_visible("Seeing by clicks")
    expect held.is_visible("Your best hunts") == tapped.is_visible("Your best hunts")
    if command.id is :logbook | :help {
      for tab in [tapped, held] { tab.click("Close") }
    } else {
      expect is_on(held, command.label) == is_on(tapped, command.label)
    }
  }

  clicking = open_cave()
  hold(clicking, "space", repeats: 16)
  expect figures(clicking)[1] == "3 clicks"
}

test "keys that come between two frames act in the order that they were pressed" {
  set_time_limit(8m)
  tab = open_cave()
  for key in ["r", "h", "n"] { tab.press(key) }
  wait(50ms)
  expect figures(tab)[..2] == ["Cave 2", "11 clicks left"]

  for key in ["n", "r"] { tab.press(key) }
  wait(50ms)
  expect figures(tab)[..2] == ["Cave 3", "1 click"] and is_on(tab, "Show the rock")
  expect tab.has_text(role(:status), "won't count")

  // H has already turned the rock off, so R turns it on again.
  for key in ["h", "r"] { tab.press(key) }
  wait(50ms)
  expect is_on(tab, "Show the rock") and tab.has_text(role(:status), "won't count")
}

// ## Steering

test "a press marks its place and takes the bird there, and the arrow keys move it too" {
  set_time_limit(8m)
  tab = open_cave()
  var twin = Game(1)
  tab.point_at(css("canvas"), 520.0, 305.0)
  tab.pointer_down()
  tab.pointer_up()
  twin.point(vec2(0.65, 0.61))
  look_after(tab, edit twin, guided, frames: 6)
  expect tab.has_text(role(:status), "Press where it should fly") and not is_on(tab, "Let it fly")
  expect hues_at(tab, twin, twin.world.goal + vec2(2, 0)).has(:white)

  // The camera follows, so it's the map that shows how far the bird has gone.
  look_after(tab, edit twin, guided, frames: 300)
  wall =
    twin.world.chart.arcs.filter(arc => not arc.is_ghost).max_by(arc => arc.strength) else never
  expect hues_at(tab, twin, wall.middle()).has(:gold)

  tab.key_down("left")
  wait(1s)
  look(tab)
  expect hue_at(tab, 400.0, 250.0) != :white
  expect List.filled_by(30, k => 360 + F64(k)).any(x => hue_at(tab, x, 250.0) == :white)
}

test "a finger goes on guiding the bird after another has brushed the screen" {
  set_time_limit(8m)
  tab = open_cave()
  tab.finger_down(css("canvas"), 600.0, 250.0)
  tab.finger_down(css("canvas"), 200.0, 250.0, finger: 2)
  wait(50ms)
  tab.finger_up(finger: 2)
  tab.finger_move(css("canvas"), 600.0, 350.0)
  expect_goal(tab, at: (600, 350), not_at: (200, 250))
}

test "Alt with an arrow doesn't steer, and opposite arrows keep the bird still" {
  set_time_limit(8m)
  tab = open_cave()
  tab.set_frame_rate(20)
  tab.press("alt+right")
  wait(100ms)
  expect is_on(tab, "Let it fly")

  tab.press("h")
  for key in ["left", "right"] { tab.key_down(key) }
  wait(6s)
  expect figures(tab)[3] == "0 knocks"
  tab.key_up("left")
  wait(4s)
  expect figures(tab)[3] == "1 knock"
}

test "an arrow that's held right through a look at the logbook steers no more" {
  set_time_limit(8m)
  tab = open_cave()
  tab.set_frame_rate(20)
  tab.press("h")
  tab.key_down("right")
  wait(1s)
  tab.press("l")
  wait(3s)
  tab.click("Close")
  wait(6s)
  expect figures(tab)[3..] == ["0 knocks", "7 seconds"]
}
