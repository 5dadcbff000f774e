// The help, as it's read on the page.
import shading { Vec2, vec2 }
import test_tabs { BoundingBox, BrowserTab, TestColor, becomes_true, css, wait }
import ./game { Game }
import ./test_games { left_alone, play }
import ./test_layouts { box_of, is_inside }
import ./test_pages {
  figures, is_on, open_cave, phone_on_its_side, resize, tools_that_are_on, trace_of, upright_phone,
}
import ./test_pictures { expect_goal, look }

with test_tabs

test "the help explains the line, and W does nothing while it's open" {
  set_time_limit(8m)
  tab = open_cave()
  tab.click("Help")
  expect tab.has_text(
    css("dialog"),
    "“Show the way” draws a dotted line from the bird to the nest.",
  )
  tab.press("w")
  tab.click("Close")
  wait(50ms)
  expect not is_on(tab, "Show the way")
}

// ## The cave waits for the help

// What the page says of its cave: the figures, and how many ticks the trace has reached.
data Progress { figures: List<Text>, ticks: Int }

fn progress_in(tab: BrowserTab) -> Progress {
  Progress { figures: figures(tab), ticks: trace_of(tab).size }
}

fn progress_of(twin: Game) -> Progress {
  world = twin.world
  Progress {
    figures: [
      "Cave {twin.number}",
      world.clicks.with_noun("click", "clicks"),
      world.chart.arcs.size.with_noun("arc", "arcs"),
      "{world.moths.caught.size} of 14 moths",
    ],
    ticks: world.ear.readings.size,
  }
}

// A page that has just loaded, and a twin of its game that's at the same tick.
fn open_with_twin() -> (BrowserTab, Game) {
  tab = open_cave()
  tab.set_frame_rate(20)
  wait(100ms)
  var twin = Game(1)
  ticks = progress_in(tab).ticks
  while twin.world.ear.readings.size < ticks { twin.advance(1.0 / 120.0, left_alone) }
  (tab, twin)
}

// The page goes on just as a twin does that has never been interrupted.
fn expect_to_play_on(tab: BrowserTab, edit twin: Game, time: Duration) {
  play(edit twin, time, left_alone)
  wait(time)
  expect progress_in(tab) == progress_of(twin)
  expect tools_that_are_on(tab) == ["Let it fly"]
}

test "the cave stands still behind the help, and then goes on from the same moment" {
  set_time_limit(8m)
  var (tab, twin) = open_with_twin()
  tab.click("Help")
  tab.set_frame_rate(2)
  wait(104s)
  tab.set_frame_rate(20)
  wait(1s)
  expect progress_in(tab) == progress_of(twin)

  tab.click("Close")
  expect_to_play_on(tab, edit twin, 6s)
  expect twin.world.clicks > 2 and twin.world.bird.perch != twin.world.layout.start
}

test "N, R and an arrow key do nothing while the help is open, or afterwards" {
  set_time_limit(8m)
  var (tab, twin) = open_with_twin()
  tab.click("Help")
  for key in ["n", "r", "right"] { tab.press(key) }
  tab.click("Close")
  expect_to_play_on(tab, edit twin, 500ms)
}

test "an arrow key that's still down when the help closes doesn't take over the bird" {
  set_time_limit(8m)
  var (tab, twin) = open_with_twin()
  tab.click("Help")
  tab.key_down("down")
  tab.click("Close")
  tab.key_repeat("down")
  expect_to_play_on(tab, edit twin, 500ms)

  tab.key_up("down")
  tab.press("down")
  expect tools_that_are_on(tab).is_empty()
}

test "a press that's dragged while the help is open doesn't send the bird there" {
  set_time_limit(8m)
  tab = open_cave()
  tab.point_at(css("canvas"), 700.0, 250.0)
  tab.pointer_down()
  wait(50ms)
  tab.press("?")
  box = tab.bounding_box(css("dialog"))
  tab.point_at(css("dialog"), 100 - box.x, 250 - box.y)
  tab.pointer_up()
  tab.press("escape")
  expect_goal(tab, at: (700, 250), not_at: (100, 250))
}

type WayOut = close | escape | press_outside

fn leave_help(tab: BrowserTab, way: WayOut) {
  match way {
    :close => tab.click("Close")
    :escape => tab.press("escape")
    :press_outside => {
      tab.point_at(css("dialog"), -50.0, 50.0)
      tab.pointer_down()
      tab.pointer_up()
    }
  }

  expect not tab.is_visible("Seeing by clicks")
}

test "no key that's used in the help changes the game, however the help is opened and left" {
  set_time_limit(12m)
  var (tab, twin) = open_with_twin()
  for key in commands.all.map(command => command.keys) + ["left", "right", "up", "down"] {
    for way in WayOut.all {
      if way == :escape { tab.press("?") } else { tab.click("Help") }
      tab.press(key)
      tab.key_down(key)
      wait(200ms)
      tab.key_repeat(key)
      expect progress_in(tab) == progress_of(twin)

      leave_help(tab, way)
      tab.key_repeat(key)
      tab.key_up(key)
      expect not tab.is_visible("Seeing by clicks")
      expect_to_play_on(tab, edit twin, 100ms)
    }
  }
}

// A row of pixels through the bird.
fn strip_of(tab: BrowserTab) -> List<TestColor> {
  look(tab)
  List.filled_by(200, x => tab.color_at(css("canvas"), F64(200 + x * 2), 250.0))
}

test "nothing in the picture moves behind the help, and the settings outlast it" {
  set_time_limit(8m)
  tab = open_cave()

  // The camera is still pulling back, and the rock is still fading in.
  for key in ["f", "m", "s", "r"] { tab.press(key) }
  wait(100ms)
  tab.press("?")
  before = strip_of(tab)
  wait(1s)
  expect strip_of(tab) == before

  tab.click("Close")
  expect tools_that_are_on(tab) == ["Whole cave", "Slow motion", "Show the rock"]
  expect strip_of(tab) != before
}

// ## The help fits the window

fn last_key(tab: BrowserTab) -> BoundingBox {
  tab.bounding_boxes(css("dialog kbd")).last() else never
}

// Opens the help in a window of this size, scrolls to its end, and closes it.
fn expect_help_to_fit(tab: BrowserTab, window: Vec2) {
  resize(tab, window)
  tab.press("?")
  wait(500ms)
  panel = tab.bounding_box(css("dialog"))
  expect is_inside(panel, box_of(window))
  (heading, close) = (tab.bounding_box(css("h2")), tab.bounding_box("Close"))
  expect is_inside(heading, panel) and is_inside(close, panel)

  tab.scroll_by(css(".instructions"), 0.0, 9000.0)
  wait(500ms)
  below_heading = heading.y + heading.height
  between = BoundingBox { ..panel, y: below_heading, height: close.y - below_heading }
  expect is_inside(last_key(tab), between)
  tab.click("Close")
}

test "the help's heading and all of Close are in view, and scrolling reaches the last key" {
  set_time_limit(8m)
  tab = open_cave()
  tab.set_frame_rate(10)
  for window in [vec2(960, 600), upright_phone, phone_on_its_side] {
    expect_help_to_fit(tab, window)
  }
}

test "the help fits a window of any shape" {
  set_time_limit(12m)
  tab = open_cave()
  tab.set_frame_rate(4)
  for width in [100, 200, 320, 568, 1920] {
    for height in [100, 160, 300, 480, 640, 1080] {
      expect_help_to_fit(tab, vec2(F32(width), F32(height)))
    }
  }
}

test "help that's taller than the window opens at its beginning" {
  set_time_limit(8m)
  tab = open_cave(window: vec2(667, 331))
  tab.click("Help")
  wait(500ms)
  expect tab.bounding_box(css("h2")).y > tab.bounding_box(css("dialog")).y
}

test "the keys scroll the help's text as soon as it opens" {
  set_time_limit(8m)
  tab = open_cave(window: phone_on_its_side)
  tab.press("?")
  wait(500ms)
  close = tab.bounding_box("Close")
  expect last_key(tab).y > close.y
  tab.press("end")
  expect becomes_true(2s, () => last_key(tab).y < close.y)
}
