// Looks at what the page has drawn. A twin of its game says where everything ought to be.
import shading { Vec2 }
import test_tabs { BrowserTab, TestColor, css, wait }
import ./camera { Clearing }
import ./game { Game, Settings }
import ./test_pages { window_of }

pub fn look(tab: BrowserTab) {
  tab.set_gpu_drawing(true)
  wait(1s * 2 / 60)
  tab.set_gpu_drawing(false)
}

// A phone has too few frames for `look`, so it has more for a moment.
pub fn look_at_phone(tab: BrowserTab) {
  tab.set_frame_rate(60)
  wait(50ms)
  look(tab)
  tab.set_frame_rate(20)
}

// Lets the same frames pass in the page and its twin, at 60 a second, and draws the last of them.
pub fn look_after(tab: BrowserTab, edit twin: Game, settings: Settings, frames: Int) {
  for _ in 0..frames { twin.advance(1.0 / 60.0, settings) }
  wait(1s * (frames - 2) / 60)
  look(tab)

  (strip, height) = (tab.bounding_box(css(".clearing")), tab.bounding_box(css("main")).height)
  twin.keep_bird_in(Clearing.between(F32(strip.y / height), F32((strip.y + strip.height) / height)))
}

pub fn pixel_of(twin: Game, place: Vec2, window: Vec2) -> Vec2 {
  (place - twin.view().top_left) / twin.view().size * window
}

// ## Hues

pub type Hue = dark | white | green | cyan | violet | gold | red | blue | gray

// The hues in the picture at a place in the cave, and one pixel to each side.
pub fn hues_at(tab: BrowserTab, twin: Game, place: Vec2) -> List<Hue> {
  middle = pixel_of(twin, place, window_of(tab))
  [(0, 0), (1, 0), (-1, 0), (0, 1), (0, -1)].map(
    ((x, y)) => hue_at(tab, F64(middle.x) + F64(x), F64(middle.y) + F64(y))
  )
}

pub fn hue_at(tab: BrowserTab, x: F64, y: F64) -> Hue { hue_of(tab.color_at(css("canvas"), x, y)) }

fn hue_of(pixel: TestColor) -> Hue {
  (r, g, b) = (pixel.r, pixel.g, pixel.b)
  if max(max(r, g), b) < 32 { return :dark }
  if min(min(r, g), b) > 170 { return :white }
  if g > r + 15 and g > b + 15 { return :green }
  if g > r + 40 and g > 100 { return :cyan }
  if b > g + 35 and r > g + 15 { return :violet }
  if r > b + 40 {
    return if g > b + 15 { :gold } else { :red }
  }

  if b > r + 15 { :blue } else { :gray }
}

// ## The ring that marks the bird's goal

// The pixels from a goal eastward, across its ring, whose radius is two cells.
fn across_ring(tab: BrowserTab, x: F64, y: F64) -> List<TestColor> {
  List.filled_by(9, k => tab.color_at(css("canvas"), x + F64(k), y))
}

// This is for a phone. In the whole cave, the ring is too thin to be white.
pub fn shows_goal(tab: BrowserTab, x: F64, y: F64) -> Bool {
  look_at_phone(tab)
  across_ring(tab, x, y).any(pixel => min(min(pixel.r, pixel.g), pixel.b) > 110)
}

// This is for the usual window, close to the bird, where the ring's radius is about seven pixels.
pub fn expect_goal(tab: BrowserTab, at: (F64, F64), not_at: (F64, F64)) {
  look(tab)
  expect across_ring(tab, at.0, at.1)[6..].any(pixel => hue_of(pixel) == :white)
  expect across_ring(tab, not_at.0, not_at.1)[6..].all(pixel => hue_of(pixel) == :dark)
}
