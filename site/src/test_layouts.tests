// Measures where the page's words and buttons lie.
import shading { Vec2, vec2 }
import test_tabs { BoundingBox, BrowserTab, css }
import ./test_pages { pixels_per_cell }

pub const windows: List<Vec2> = [
  vec2(320, 480), vec2(360, 640), vec2(412, 780), vec2(568, 300), vec2(667, 331), vec2(740, 340),
  vec2(932, 400), vec2(800, 500),
]

pub fn covers(box: BoundingBox, at: Vec2, margin: F64 = 0.0) -> Bool {
  box.x - margin < F64(at.x) < box.x + box.width + margin
    and box.y - margin < F64(at.y) < box.y + box.height + margin
}

pub fn is_inside(inner: BoundingBox, outer: BoundingBox) -> Bool {
  outer.x <= inner.x
    and inner.x + inner.width <= outer.x + outer.width
    and outer.y <= inner.y
    and inner.y + inner.height <= outer.y + outer.height
}

pub fn box_of(window: Vec2) -> BoundingBox {
  BoundingBox { x: 0, y: 0, width: F64(window.x), height: F64(window.y) }
}

// All that lies over the picture, while no dialog is open.
pub fn overlays(tab: BrowserTab) -> List<BoundingBox> {
  tab.bounding_boxes(css("header, nav, figure, .clicker, .caption"))
}

// All of these are inside the window, and none covers another.
pub fn expect_to_fit(tab: BrowserTab, selector: Str, window: Vec2) {
  boxes = tab.bounding_boxes(css(selector))
  for k, box in boxes {
    expect is_inside(box, box_of(window))
    expect not boxes[..k].any(other => other.overlaps(box))
  }
}

pub fn expect_bird_clear(tab: BrowserTab, window: Vec2) {
  expect_to_fit(
    tab,
    "header, nav button, figure, .clicker, .caption > p, .caption button:not(.link)",
    window,
  )

  // The camera lets the bird get 12 cells from the middle, and its wings reach 6 more.
  leeway = 18 * pixels_per_cell(window)
  for box in overlays(tab) {
    expect is_inside(box, box_of(window)) and not covers(box, window / 2, margin: leeway)
  }
}
