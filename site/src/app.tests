import test_tabs { BrowserTab, css, open_blank_tab, role, wait }
import ./game { Settings }

with test_tabs

// Drawing is slow without a real GPU, so it's off until a test looks.
fn open_cave() -> BrowserTab {
  tab = open_blank_tab()
  tab.add_gpu()
  tab.resize(800, 500)
  tab.visit("/")
  tab.set_gpu_drawing(false)
  wait(50ms)
  tab
}

fn figures(tab: BrowserTab) -> List<Text> { tab.texts(css(".figures li")) }

fn is_on(tab: BrowserTab, tool: Str) -> Bool { tab.attribute(tool, "aria-pressed") == "true" }

test "the bird is drawn in the middle of the dark" {
  set_time_limit(120s)
  tab = open_cave()
  tab.set_gpu_drawing(true)
  wait(34ms)
  expect tab.color_at(css("canvas"), 400.0, 250.0).r > 200
  expect tab.color_at(css("canvas"), 700.0, 250.0).b < 30
}

test "the figures and the trace follow the first click" {
  set_time_limit(120s)
  tab = open_cave()
  expect figures(tab) == ["Cave 1", "1 click", "0 arcs", "0 of 14 moths"]
  expect tab.has_text(role(:status), "feeling its way home")

  var twin = Game(1)
  for _ in 0..70 { twin.advance(1.0 / 60.0, Settings {}) }
  wait(1120ms)
  echoes = twin.world.ear.echoes
  expect figures(tab)[2] == "{echoes.size} arcs"
  expect tab.count(css("line.wall")) == echoes.count(echo => not echo.is_double) > 0
  expect tab.count(css("line.phantom")) == echoes.count(echo => echo.is_double) > 0
  expect (tab.attribute(css("polyline"), "points") else "").words().list().size > 130
}

test "each key and button does its job" {
  set_time_limit(120s)
  tab = open_cave()
  for (key, tool) in [
    ("f", "Let it fly"), ("m", "Whole cave"), ("s", "Slow motion"), ("r", "Show the rock"),
  ] {
    was_on = is_on(tab, tool)
    tab.press(key)
    expect is_on(tab, tool) != was_on
    tab.click(tool)
    expect is_on(tab, tool) == was_on
  }

  wait(400ms)
  tab.press("space")
  wait(50ms)
  expect figures(tab)[1] == "2 clicks" and not is_on(tab, "Show the rock")

  tab.press("n")
  wait(50ms)
  expect figures(tab)[..2] == ["Cave 2", "1 click"]

  tab.click("Help")
  expect tab.is_visible("Seeing by clicks")
  tab.click("Close")
  expect not tab.is_visible("Seeing by clicks")
}

test "the words and buttons fit a phone" {
  set_time_limit(120s)
  tab = open_cave()
  tab.resize(360, 640)
  for part in ["header", "nav", "figure", ".caption"] {
    box = tab.bounding_box(css(part))
    expect box.x >= 0 and box.x + box.width <= 360 and box.y + box.height <= 640
  }
}

test "a browser with no GPU is told so" {
  tab = open_blank_tab()
  tab.visit("/")
  expect tab.is_visible("This page needs WebGPU.")
}
