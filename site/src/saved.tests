import test_tabs { BrowserTab, becomes_true, css, role, wait }
import ./app { FirstCave }
import ./test_pages { PlainRoom, figures, hunt_in_room, is_on, open_cave, press_east }

with test_tabs

fn verdict(tab: BrowserTab) -> Text { tab.texts(css(".caption p")).join(" ") }

fn reload(tab: BrowserTab) {
  tab.reload()
  tab.set_gpu_drawing(false)
  wait(200ms)
}

test "a first result is a new best, and the same again in slow motion isn't"
    with FirstCave = PlainRoom {} {
  set_time_limit(8m)
  tab = open_cave()
  tab.set_frame_rate(20)
  hunt_in_room(tab)
  result = "0 moths, 1 click, 0 knocks, 2 seconds"
  expect verdict(tab) == "{result} 0% of the walls charted. New best"

  tab.press("s")
  tab.click("Hunt again")
  press_east(tab, 40)
  wait(8s)
  expect not tab.is_visible("Hunt again")
  expect becomes_true(4s, () => tab.is_visible("Hunt again"))
  expect verdict(tab) == "{result} 0% of the walls charted. Best: {result}"

  reload(tab)
  hunt_in_room(tab, clicks: 2)
  expect verdict(tab).ends_with("Best: {result}")
}

test "a reload begins free play in the cave that any tab began last" {
  set_time_limit(8m)
  tab = open_cave()
  for key in ["h", "n"] { tab.press(key) }
  wait(50ms)
  reload(tab)
  expect figures(tab)[..2] == ["Cave 2", "1 click"] and is_on(tab, "Let it fly")

  // Beginning the same cave again counts too.
  other = open_cave()
  other.press("n")
  wait(50ms)
  expect figures(other)[0] == "Cave 3" and figures(tab)[0] == "Cave 2"
  tab.press("h")
  wait(50ms)
  reload(other)
  expect figures(other)[0] == "Cave 2"
}
