// The quantities that vary from cell to cell. They're copied into one texture for each frame, so
// that shaders can read them smoothly between the cells.
import gpu
import graphics as g
import shading { Rgba, Vec2, floor, rgba, saturate, transparent, vec2 }
import ../air
import ../grid
import ../world { World }

const grid_size: Vec2 = vec2(F32(grid.width), F32(grid.height))

// `pressure` is 1.0 at the heart of a click, and `depth` is how far into the rock this place is.
// `clearness` is the map's. `stirred_depth` is the depth where the air has been stirred, and takes
// all else for rock, so it's safe to draw from in the dark.
pub data Sample { pressure: F32, depth: F32, clearness: F32, stirred_depth: F32 }

// About how deep the first cell of a wall is.
const wall_depth: F32 = 0.6

pub type Fields { texture: g.Texture }

pub fn Fields.new(edit frame: g.Frame, world: World) -> Fields {
  amounts = gpu.Buffer.of(world.air.amounts)
  depths = gpu.Buffer.of(world.layout.depths)
  clearness = gpu.Buffer.of(world.chart.clearness)
  texture = frame.render_to_texture(grid.width, grid.height, transparent, (edit pass) => {
    pass.fill_with_alpha(:replace, pixel => {
      cell = grid.cell_at(vec2(pixel.x, pixel.y))
      (amount, depth) = (amounts.items()[cell], depths.items()[cell])
      is_stirred = depth < 0 and amount != air.calm
      pressure = if is_stirred { (F32(amount) - air.calm) / air.click_pressure } else { 0 }
      rgba(pressure, depth, clearness.items()[cell], if is_stirred { depth } else { wall_depth })
    })
  })

  Fields { texture }
}

// This fits a cubic B-spline through the sixteen nearest cells, which hides the grid. The texture
// blends neighbors by itself, so four well-placed reads are enough.
pub fn Fields.at(self, place: Vec2) -> Sample {
  corner = (place - 0.5).map(floor)
  (across, down) = (spline_reads(place.x - 0.5 - corner.x), spline_reads(place.y - 0.5 - corner.y))
  above = @read(corner, across.first, down.first)
    .mix(@read(corner, across.second, down.first), across.blend)
  below = @read(corner, across.first, down.second)
    .mix(@read(corner, across.second, down.second), across.blend)
  texel = above.mix(below, down.blend)
  beyond = overshoot(place)
  Sample {
    pressure: texel.r,
    depth: texel.g + beyond,
    clearness: texel.b * saturate(1 - beyond / 4),
    stirred_depth: texel.a,
  }
}

fn Fields.read(self, corner: Vec2, x: F32, y: F32) -> Rgba {
  @texture.sample((corner + vec2(x, y) + 0.5) / grid_size)
}

// Where to read along one axis, and how far to blend from the first read to the second.
data SplineReads { first: F32, second: F32, blend: F32 }

fn spline_reads(t: F32) -> SplineReads {
  (a, b, d) = ((1 - t).powi(3) / 6, (4 - 6 * t * t + 3 * t.powi(3)) / 6, t.powi(3) / 6)
  blend = 1 - a - b
  SplineReads { first: b / (a + b) - 1, second: d / blend + 1, blend }
}

// How far a place is beyond the edge of the grid, where the rock goes on.
fn overshoot(place: Vec2) -> F32 {
  ((place - grid_size / 2).map(F32.abs) - grid_size / 2).map(beyond => max(beyond, 0)).length()
}
