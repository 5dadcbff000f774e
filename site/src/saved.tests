import test_tabs { BrowserTab, becomes_true, css, wait }
import ./app { FirstCave }
import ./test_pages {
  PlainRoom, figures, hunt_in_room, is_on, open_cave, open_window, press_east, read_logbook, reload,
  save_best, usual_window,
}

with test_tabs

fn verdict(tab: BrowserTab) -> Text { tab.texts(css(".caption p")).join(" ") }

test "a first result is a new best, and the same again in slow motion isn't"
    with FirstCave = PlainRoom {} {
  set_time_limit(8m)
  tab = open_cave()
  tab.set_frame_rate(20)
  hunt_in_room(tab)
  result = "0 moths, 1 click, 0 knocks, 2 seconds"
  expect verdict(tab) == "{result} 0% of the walls charted. New best"

  tab.press("s")
  tab.click("Hunt again")
  press_east(tab, 40)
  wait(8s)
  expect not tab.is_visible("Hunt again")
  expect becomes_true(4s, () => tab.is_visible("Hunt again"))
  expect verdict(tab) == "{result} 0% of the walls charted. Best: {result}"

  reload(tab)
  hunt_in_room(tab, clicks: 2)
  expect verdict(tab).ends_with("Best: {result}")
}

test "a reload begins free play in the cave that any tab began last" {
  set_time_limit(8m)
  tab = open_cave()
  for key in ["h", "n"] { tab.press(key) }
  wait(50ms)
  reload(tab)
  expect figures(tab)[..2] == ["Cave 2", "1 click"] and is_on(tab, "Let it fly")

  // Beginning the same cave again counts too.
  other = open_cave()
  other.press("n")
  wait(50ms)
  expect figures(other)[0] == "Cave 3" and figures(tab)[0] == "Cave 2"
  tab.press("h")
  wait(50ms)
  reload(other)
  expect figures(other)[0] == "Cave 2"
}

test "two tabs list the same bests, in order of number, and do so after a reload" {
  set_time_limit(8m)
  (one, other) = (open_cave(), open_cave())
  for (moths, clicks, knocks, seconds) in [
    (8, 20, 3, 60), (8, 19, 9, 90), (8, 19, 8, 95), (8, 19, 8, 94),
  ] {
    save_best(one, 3, moths, clicks, knocks, seconds)
  }

  // Even a tab that had missed all of those couldn't spoil them.
  save_best(other, 3, 8, 20, 0, 40)
  save_best(other, 12, 2, 9, 1, 70)
  for tab in [one, other] {
    expect read_logbook(tab) == ["3 8 19 8 94", "12 2 9 1 70"]
    reload(tab)
    expect read_logbook(tab) == ["3 8 19 8 94", "12 2 9 1 70"]
  }
}

test "a tab's result is judged by the other's, and the better is kept if they end together"
    with FirstCave = PlainRoom {} {
  set_time_limit(8m)
  (one, other) = (open_cave(), open_cave())
  for tab in [one, other] { tab.set_frame_rate(20) }
  hunt_in_room(one, clicks: 3)
  hunt_in_room(other, clicks: 4)
  expect verdict(other).ends_with("Best: 0 moths, 3 clicks, 0 knocks, 2 seconds")

  for tab in [one, other] {
    tab.press("h")
    press_east(tab, 40)
  }

  wait(500ms)
  other.press("space")
  wait(3s)
  expect verdict(one).ends_with("New best") and verdict(other).starts_with("0 moths, 2 clicks")
  for tab in [one, other] {
    expect read_logbook(tab) == ["1 0 1 0 2"]
    reload(tab)
    expect read_logbook(tab) == ["1 0 1 0 2"]
  }
}

const wont_save = "This browser won't save, so a reload may lose your progress."
const cant_read = "Some of what this browser saved can't be read."

test "if the browser won't save, the logbook says so, and keeps the bests while the page is open"
    with FirstCave = PlainRoom {} {
  set_time_limit(8m)
  tab = open_window(usual_window, is_storage_full: true)
  tab.set_frame_rate(20)
  wait(100ms)
  expect read_logbook(tab) == [wont_save]

  hunt_in_room(tab)
  expect verdict(tab).ends_with("New best")
  hunt_in_room(tab, clicks: 2)
  expect verdict(tab).ends_with("Best: 0 moths, 1 click, 0 knocks, 2 seconds")
  tab.press("n")
  wait(100ms)
  expect figures(tab)[0] == "Cave 2" and read_logbook(tab) == ["1 0 1 0 2", wont_save]
}

test "if what was saved can't be read, the logbook says so, and lists the rest"
    with FirstCave = PlainRoom {} {
  set_time_limit(8m)
  tab = open_cave()
  for text in ["\{", "0", "10000"] {
    tab.store(:local, "cave", text)
    reload(tab)
    expect figures(tab)[0] == "Cave 1" and read_logbook(tab) == [cant_read]
  }

  // Going on to another cave replaces that.
  tab.press("n")
  wait(50ms)
  expect read_logbook(tab).is_empty()

  tab.store_file("bests/torn", `{"cave": 4, "sco`.bytes)
  save_best(tab, 10000, 1, 1, 1, 1)
  save_best(tab, 2, 0, -1, 0, 0)
  save_best(tab, 7, 1, 2, 3, 4)
  reload(tab)
  tab.set_frame_rate(20)
  hunt_in_room(tab)
  expect read_logbook(tab) == ["2 0 1 0 2", "7 1 2 3 4", cant_read]
}
