// The part of the cave that the window shows. It follows the bird, or pulls back to show it all.
import shading { Camera2d, Vec2, mix, smoothstep, vec2 }
import ./grid

const whole_grid: Vec2 = vec2(F32(grid.width), F32(grid.height))

// While it follows the bird, a window of any shape shows this many cells.
const close_area: F32 = 216 * 135

// `pulled_back` goes from 0.0, close to the bird, to 1.0, with the whole cave in view.
pub type Camera { focus: Vec2, pulled_back: F32 = 0 }

pub fn Camera.new(focus: Vec2) -> Camera { Camera { focus } }

pub fn Camera.follow(edit self, bird: Vec2, shows_all: Bool, seconds: F32) {
  @focus = @focus.mix(bird, seconds * 1.2)
  @pulled_back = shading.saturate(@pulled_back + (if shows_all { seconds } else { -seconds }) / 1.5)
}

// `aspect` is the window's width over its height.
pub fn Camera.view(self, aspect: F32) -> Camera2d {
  close = (close_area / aspect).sqrt()
  far = max(whole_grid.y * 1.2, whole_grid.x / aspect)
  eased = smoothstep(0, 1, @pulled_back)
  size = vec2(aspect, 1) * mix(close, far, eased)
  Camera2d { top_left: @focus.mix(whole_grid / 2, eased) - size / 2, size }
}
