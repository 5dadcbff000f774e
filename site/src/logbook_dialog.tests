import test_tabs { BrowserTab, role, wait }
import ./app { FirstCave }
import ./test_pages {
  PlainRoom, figures, hunt_in_room, is_on, open_cave, reload, save_best, trace_of,
}

with test_tabs

fn enter(tab: BrowserTab, text: Str) {
  tab.type("Cave number", text)
  tab.press("enter")
  wait(100ms)
}

test "only a cave's number is taken, and the cave waits meanwhile" {
  set_time_limit(8m)
  tab = open_cave()
  tab.click("Logbook")
  (before, traced) = (figures(tab), trace_of(tab))
  for key in ["n", "r", "w", "h", "space", "right", "?"] { tab.press(key) }
  expect not tab.is_visible(role(:alert))
  for text in ["0", "10000", "2.5", "nr", ""] {
    enter(tab, text)
    expect tab.texts(role(:alert)) == ["Enter a whole number from 1 to 9999."]
    expect figures(tab) == before and trace_of(tab) == traced
  }

  tab.press("escape")
  wait(50ms)
  expect figures(tab) == before and trace_of(tab) != traced
  expect is_on(tab, "Let it fly")
    and not is_on(tab, "Show the rock")
    and not is_on(tab, "Show the way")

  tab.click("Logbook")
  enter(tab, "9999")
  expect figures(tab)[..2] == ["Cave 9999", "1 click"] and not tab.is_visible("Your best hunts")
  for key in ["h", "n"] { tab.press(key) }
  wait(50ms)
  expect figures(tab)[..2] == ["Cave 1", "11 clicks left"]
  tab.press("n")
  wait(50ms)
  reload(tab)
  expect figures(tab)[..2] == ["Cave 2", "1 click"]
}

test "choosing a cave begins it afresh, as a hunt only if this is one" {
  set_time_limit(8m)
  tab = open_cave()
  save_best(tab, 1, 8, 19, 8, 94)
  save_best(tab, 12, 2, 9, 1, 70)
  wait(1s)
  expect figures(tab)[2] != "0 arcs"
  tab.press("l")
  tab.click("Cave 1")
  wait(50ms)
  expect figures(tab) == ["Cave 1", "1 click", "0 arcs", "0 of 14 moths"]

  for key in ["h", "l"] { tab.press(key) }
  tab.click("Cave 12")
  wait(50ms)
  expect figures(tab)[..2] == ["Cave 12", "11 clicks left"]
    and not tab.is_visible("Your best hunts")
}

test "from a finished hunt, the cave that's entered is a hunt, and its rock isn't shown"
    with FirstCave = PlainRoom {} {
  set_time_limit(8m)
  tab = open_cave()
  tab.set_frame_rate(20)
  hunt_in_room(tab)
  tab.press("r")
  expect is_on(tab, "Show the rock")
  tab.press("l")
  enter(tab, "7")
  expect figures(tab)[..2] == ["Cave 7", "11 clicks left"] and not is_on(tab, "Show the rock")
}
