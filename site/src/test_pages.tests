// Opens the page, beside a twin of its game that says where everything ought to be.
import json
import shading { Vec2, vec2 }
import test_tabs { BoundingBox, BrowserTab, becomes_true, css, open_blank_tab, wait }
import ./app { FirstCave }
import ./camera { Clearing }
import ./carving { Sketch }
import ./game { Game, Settings }
import ./hud
import ./test_caves { cell, hall, sketch_of }

// ## Opening the page

pub const usual_window: Vec2 = vec2(800, 500)
pub const upright_phone: Vec2 = vec2(390, 844)
pub const phone_on_its_side: Vec2 = vec2(844, 390)
pub const phones = [upright_phone, phone_on_its_side]

// Drawing is slow without a real GPU, so it's off until a test looks. Tabs of the same `browser`
// share what's saved.
pub fn open_window(
  window: Vec2,
  has_touch_screen: Bool = false,
  is_storage_full: Bool = false,
  browser: Str = "tab",
) -> BrowserTab {
  tab = open_blank_tab(browser: browser)
  tab.add_gpu()
  if has_touch_screen { tab.add_touch_screen() }
  if is_storage_full { tab.set_storage_full(true) }
  resize(tab, window)
  tab.visit("/")
  tab.set_gpu_drawing(false)
  tab
}

// This and `open_phone` also wait for the game's first frames.
pub fn open_cave(window: Vec2 = usual_window) -> BrowserTab {
  tab = open_window(window)
  wait(50ms)
  tab
}

pub fn open_phone(window: Vec2 = upright_phone, browser: Str = "tab") -> BrowserTab {
  tab = open_window(window, has_touch_screen: true, browser: browser)
  tab.set_frame_rate(20)
  wait(100ms)
  tab
}

pub fn resize(tab: BrowserTab, window: Vec2) {
  // Chromium won't make a window any smaller.
  require window.x >= 100 and window.y >= 100

  tab.resize(window.x.to_int() else never, window.y.to_int() else never)
}

pub fn reload(tab: BrowserTab) {
  tab.reload()
  tab.set_gpu_drawing(false)
  wait(200ms)
}

// ## Reading the page

pub fn figures(tab: BrowserTab) -> List<Text> { tab.texts(css(".figures li")) }

pub fn is_on(tab: BrowserTab, tool: Str) -> Bool { tab.attribute(tool, "aria-pressed") == "true" }

pub fn tools_that_are_on(tab: BrowserTab) -> List<Text> {
  hud.commands
    .map(command => command.label)
    .filter(label => tab.count(css("nav [aria-label='{label}'][aria-pressed='true']")) == 1)
}

// The points of “What the bird feels”, which has one for each tick since the last click.
pub fn trace_of(tab: BrowserTab) -> List<Text> {
  (tab.attribute(css("polyline"), "points") else "").words().list().map(point => "{point}")
}

// ## The picture

// Lets the same frames pass in the page and its twin, at 60 a second, and draws the last of them.
pub fn look_after(tab: BrowserTab, edit twin: Game, settings: Settings, frames: Int) {
  for _ in 0..frames { twin.advance(1.0 / 60.0, settings) }
  wait(1s * (frames - 2) / 60)
  look(tab)

  (strip, height) = (tab.bounding_box(css(".clearing")), tab.bounding_box(css("main")).height)
  twin.keep_bird_in(Clearing.between(F32(strip.y / height), F32((strip.y + strip.height) / height)))
}

pub fn look(tab: BrowserTab) {
  tab.set_gpu_drawing(true)
  wait(1s * 2 / 60)
  tab.set_gpu_drawing(false)
}

pub type Hue = dark | white | green | cyan | violet | gold | red | blue | gray

// The hues in the picture at a place in the cave, and one pixel to each side.
pub fn hues_at(tab: BrowserTab, twin: Game, place: Vec2) -> List<Hue> {
  middle = (place - twin.view().top_left) / twin.view().size * usual_window
  [(0, 0), (1, 0), (-1, 0), (0, 1), (0, -1)].map(
    ((x, y)) => hue_at(tab, F64(middle.x) + F64(x), F64(middle.y) + F64(y))
  )
}

pub fn hue_at(tab: BrowserTab, x: F64, y: F64) -> Hue {
  pixel = tab.color_at(css("canvas"), x, y)
  hue_of(Int(pixel.r), Int(pixel.g), Int(pixel.b))
}

fn hue_of(r: Int, g: Int, b: Int) -> Hue {
  if max(max(r, g), b) < 32 { return :dark }
  if min(min(r, g), b) > 170 { return :white }
  if g > r + 15 and g > b + 15 { return :green }
  if g > r + 40 and g > 100 { return :cyan }
  if b > g + 35 and r > g + 15 { return :violet }
  if r > b + 40 {
    return if g > b + 15 { :gold } else { :red }
  }

  if b > r + 15 { :blue } else { :gray }
}

// ## Layout

pub const windows: List<Vec2> = [
  vec2(320, 480), vec2(360, 640), vec2(412, 780), vec2(568, 300), vec2(667, 331), vec2(740, 340),
  vec2(932, 400), vec2(800, 500),
]

pub fn covers(box: BoundingBox, at: Vec2, margin: F64 = 0.0) -> Bool {
  box.x - margin < F64(at.x) < box.x + box.width + margin
    and box.y - margin < F64(at.y) < box.y + box.height + margin
}

pub fn is_inside(inner: BoundingBox, outer: BoundingBox) -> Bool {
  outer.x <= inner.x
    and inner.x + inner.width <= outer.x + outer.width
    and outer.y <= inner.y
    and inner.y + inner.height <= outer.y + outer.height
}

// ## Hunts

// A first cave that's a plain, wide room with no moths. The nest is 40 cells east of the start.
pub data PlainRoom {}

pub PlainRoom is FirstCave {
  fn sketch(self) -> Sketch? { Sketch { ..sketch_of([hall]), nest: cell(170, 130) } }
}

// Presses the picture this many cells east of the window's middle.
pub fn press_east(tab: BrowserTab, cells: F64) {
  box = tab.bounding_box(css("canvas"))
  cell_size = (box.width * box.height / (216 * 135)).sqrt()
  tab.finger_down(css("canvas"), box.width / 2 + cells * cell_size, box.height / 2)
  tab.finger_up()
}

// Begins a hunt in the plain room, makes this many clicks in all, and flies straight home.
pub fn hunt_in_room(tab: BrowserTab, clicks: Int = 1) {
  tab.press("h")
  press_east(tab, 40)
  for _ in 1..clicks {
    wait(450ms)
    tab.press("space")
  }

  expect becomes_true(15s, () => tab.is_visible("Hunt again"))
}

// Saves a result as another tab would. It's written out, so that a change of format is noticed.
pub fn save_best(tab: BrowserTab, cave: Int, moths: Int, clicks: Int, knocks: Int, seconds: Int) {
  entry = json.fill(
    `{"cave": ?, "score": {"moths": ?, "clicks": ?, "knocks": ?, "seconds": ?}}`,
    cave,
    moths,
    clicks,
    knocks,
    seconds,
  )
  tab.store_file("bests/{cave}-{moths}-{clicks}-{knocks}-{seconds}", entry.bytes)
}

// What the logbook shows: each cave's row, and then anything that has gone wrong.
pub fn read_logbook(tab: BrowserTab) -> List<Text> {
  tab.press("l")
  wait(200ms)
  lines = tab.texts(css(".bests tr:has(.row-link)")) + tab.texts(css(".trouble"))
  expect tab.is_visible("No hunt has reached a nest yet.") == (tab.count(css(".row-link")) == 0)
  tab.click("Close")
  lines
}
