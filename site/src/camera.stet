// The part of the cave that the window shows. It follows the bird, or pulls back to show it all.
import shading { Camera2d, Vec2, mix, smoothstep, vec2 }
import ./grid

const whole_grid: Vec2 = vec2(F32(grid.width), F32(grid.height))

// While it follows the bird, a window of any shape shows this many cells.
const close_area: F32 = 216 * 135

// Pulled back, it keeps this many cells clear above and below `row`, for the bird and the start of
// its line.
const headroom: F32 = 20

// The bird can be this many cells from `row`, so that its bouncing off rock doesn't shake the view.
const leeway: F32 = 2

// The strip across the window in which no word or button lies, in shares of its height from the
// top.
pub data Clearing { top: F32 = 0, bottom: F32 = 1 } where 0 <= top and top + 0.1 < bottom <= 1

// In a window that has next to no such strip, there's no use in making for it.
pub fn Clearing.between(top: F32, bottom: F32) -> Clearing {
  if 0 <= top and top + 0.1 < bottom <= 1 { Clearing { top, bottom } } else { Clearing {} }
}

// `pulled_back` goes from 0.0, close to the bird, to 1.0, with the whole cave in view.
pub type Camera { focus: Vec2, row: F32, pulled_back: F32 = 0 }

pub fn Camera.new(focus: Vec2) -> Camera { Camera { focus, row: focus.y } }

pub fn Camera.follow(edit self, bird: Vec2, shows_all: Bool, seconds: F32) {
  @focus = @focus.mix(bird, seconds * 1.2)
  @row = @row.clamp(bird.y - leeway, bird.y + leeway)
  @pulled_back = shading.saturate(@pulled_back + (if shows_all { seconds } else { -seconds }) / 1.5)
}

// `aspect` is the window's width over its height.
pub fn Camera.view(self, aspect: F32, clearing: Clearing = Clearing {}) -> Camera2d {
  close = (close_area / aspect).sqrt()
  (middle, far) = @whole_cave(aspect, clearing)
  eased = smoothstep(0, 1, @pulled_back)
  size = vec2(aspect, 1) * mix(close, far, eased)
  Camera2d { top_left: @focus.mix(middle, eased) - size / 2, size }
}

// The middle and the height of the view that shows the whole grid. It slides just enough to have
// the bird in the clearing, and pulls further back only if that would push the grid out of the
// window.
fn Camera.whole_cave(self, aspect: F32, clearing: Clearing) -> (Vec2, F32) {
  (above, below) = (@row - headroom, @row + headroom)
  heights = [
    whole_grid.y * 1.2,
    whole_grid.x / aspect,
    below / clearing.bottom,
    (whole_grid.y - above) / (1 - clearing.top),
    (below - above) / (clearing.bottom - clearing.top),
  ]

  height = heights.max() else never
  least = below - (clearing.bottom - 0.5) * height
  most = above - (clearing.top - 0.5) * height
  (vec2(whole_grid.x / 2, min(max(whole_grid.y / 2, least), most)), height)
}
