// Opens the page, reads its words, and plays it as a player would.
import json
import shading { Vec2, vec2 }
import test_tabs { BrowserTab, becomes_true, css, open_blank_tab, wait }
import ./app { FirstCave }
import ./carving { Sketch }
import ./commands
import ./test_caves { cell, hall, sketch_of }

// ## Opening the page

pub const usual_window: Vec2 = vec2(800, 500)
pub const upright_phone: Vec2 = vec2(390, 844)
pub const phone_on_its_side: Vec2 = vec2(844, 390)
pub const phones = [upright_phone, phone_on_its_side]

// Drawing is slow without a real GPU, so it's off until a test looks. Tabs of the same `browser`
// share what's saved.
pub fn open_window(
  window: Vec2,
  has_touch_screen: Bool = false,
  is_storage_full: Bool = false,
  browser: Str = "tab",
) -> BrowserTab {
  tab = open_blank_tab(browser: browser)
  tab.add_gpu()
  if has_touch_screen { tab.add_touch_screen() }
  if is_storage_full { tab.set_storage_full(true) }
  resize(tab, window)
  tab.visit("/")
  tab.set_gpu_drawing(false)
  tab
}

// This and `open_phone` also wait for the game's first frames.
pub fn open_cave(window: Vec2 = usual_window) -> BrowserTab {
  tab = open_window(window)
  wait(50ms)
  tab
}

pub fn open_phone(window: Vec2 = upright_phone, browser: Str = "tab") -> BrowserTab {
  tab = open_window(window, has_touch_screen: true, browser: browser)
  tab.set_frame_rate(20)
  wait(100ms)
  tab
}

pub fn resize(tab: BrowserTab, window: Vec2) {
  // Chromium won't make a window any smaller.
  require window.x >= 100 and window.y >= 100

  tab.resize(window.x.to_int() else never, window.y.to_int() else never)
}

pub fn reload(tab: BrowserTab) {
  tab.reload()
  tab.set_gpu_drawing(false)
  wait(200ms)
}

// ## First caves

// A first cave that's a plain, wide room with no moths. The nest is 40 cells east of the start.
pub data PlainRoom {}

pub PlainRoom is FirstCave {
  fn sketch(self) -> Sketch? { Sketch { ..sketch_of([hall]), nest: cell(170, 130) } }
}

// Each tab that's opened gets the next of these.
pub data Sketches { waiting: List<Sketch?> }

pub Sketches is FirstCave {
  fn sketch(edit self) -> Sketch? { @waiting.remove(0) }
}

// ## Reading the page

pub fn figures(tab: BrowserTab) -> List<Text> { tab.texts(css(".figures li")) }

pub fn is_on(tab: BrowserTab, tool: Str) -> Bool { tab.attribute(tool, "aria-pressed") == "true" }

pub fn tools_that_are_on(tab: BrowserTab) -> List<Text> {
  commands.all
    .map(command => command.label)
    .filter(label => tab.count(css("nav [aria-label='{label}'][aria-pressed='true']")) == 1)
}

// The points of “What the bird feels”, which has one for each tick since the last click.
pub fn trace_of(tab: BrowserTab) -> List<Text> {
  (tab.attribute(css("polyline"), "points") else "").words().list().map(point => "{point}")
}

// ## Places in the window

// It's the size of the picture, which fills the window.
pub fn window_of(tab: BrowserTab) -> Vec2 {
  box = tab.bounding_box(css("canvas"))
  vec2(F32(box.width), F32(box.height))
}

// Close to the bird, the usual window shows this many cells, and one of any other shape as many in
// all. It's written out, so that a change to the camera is noticed.
pub const close_view: Vec2 = vec2(216, 135)

pub fn pixels_per_cell(window: Vec2) -> F64 {
  (F64(window.x * window.y) / F64(close_view.x * close_view.y)).sqrt()
}

// The pixel that's this many cells east of the window's middle.
pub fn east_of_middle(window: Vec2, cells: F64) -> (F64, F64) {
  (F64(window.x) / 2 + cells * pixels_per_cell(window), F64(window.y) / 2)
}

// Presses the picture this many cells east of the window's middle.
pub fn press_east(tab: BrowserTab, cells: F64) {
  (x, y) = east_of_middle(window_of(tab), cells)
  tab.finger_down(css("canvas"), x, y)
  tab.finger_up()
}

pub fn lift_both(tab: BrowserTab) {
  for finger in [1, 2] { tab.finger_up(finger: finger) }
  wait(100ms)
}

// ## Hunts

// Begins a hunt in the plain room, makes this many clicks in all, and flies straight home.
pub fn hunt_in_room(tab: BrowserTab, clicks: Int = 1) {
  tab.press("h")
  press_east(tab, 40)
  for _ in 1..clicks {
    wait(450ms)
    tab.press("space")
  }

  expect becomes_true(15s, () => tab.is_visible("Hunt again"))
}

// Saves a result as another tab would. It's written out, so that a change of format is noticed.
pub fn save_best(tab: BrowserTab, cave: Int, moths: Int, clicks: Int, knocks: Int, seconds: Int) {
  entry = json.fill(
    `{"cave": ?, "score": {"moths": ?, "clicks": ?, "knocks": ?, "seconds": ?}}`,
    cave,
    moths,
    clicks,
    knocks,
    seconds,
  )
  tab.store_file("bests/{cave}-{moths}-{clicks}-{knocks}-{seconds}", entry.bytes)
}

// What the logbook shows: each cave's row, and then anything that has gone wrong.
pub fn read_logbook(tab: BrowserTab) -> List<Text> {
  tab.press("l")
  wait(200ms)
  lines = tab.texts(css(".bests tr:has(.row-link)")) + tab.texts(css(".trouble"))
  expect tab.is_visible("No hunt has reached a nest yet.") == (tab.count(css(".row-link")) == 0)
  tab.click("Close")
  lines
}
