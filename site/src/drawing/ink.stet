// Draws the map. Every arc adds ink to a texture, and the color comes from how much has piled up,
// so a lone arc is a dull ember and a wall that many perches agree on burns gold.
import gpu
import graphics as g
import shading { Quad, Rgb, Rgba, Vec2, exp, rgb, rgba, smoothstep, transparent, vec2 }
import ../chart { Arc }
import ./stage { Stage }

const ember = rgb(0.6, 0.11, 0.03)
const gold = rgb(1.35, 0.78, 0.22)
const ghost = rgb(0.36, 0.1, 0.75)
const open_air = rgb(0.001, 0.009, 0.028)

// An arc shades the rock behind it for this many cells.
const shading_depth: F32 = 5

// The texture has walls' ink in red, ghosts' in green, and the flash of new arcs in blue.
pub fn pile_up(edit frame: g.Frame, arcs: [Arc], stage: Stage) -> g.Texture {
  line_width = max(0.24, stage.pixel_size * 0.8)
  frame.render_to_texture(frame.width, frame.height, transparent, (edit pass) => {
    pass.camera = stage.view
    pass.draw_quads(
      gpu.Buffer.of(arcs),
      :sum,
      arc => quad(arc),
      (pixel, arc) => ink_at(arc, pixel.position_2d(), line_width, stage.time - arc.painted_at),
    )
  })
}

fn quad(arc: Arc) -> Quad {
  (near, far) = (arc.radius * arc.half_angle.cos() - 3, arc.radius + shading_depth)
  Quad {
    center: arc.center + arc.direction * ((near + far) / 2),
    across: arc.direction.perpendicular() * (far * arc.half_angle.sin()),
    down: arc.direction * ((far - near) / 2),
  }
}

fn ink_at(arc: Arc, place: Vec2, line_width: F32, age: F32) -> Rgba {
  // A new arc is drawn outward from its middle.
  spread = arc.sideways(place) / (1.02 - exp(-age * 7))
  taper = max(1 - spread * spread, 0)
  beyond = arc.beyond(place)
  line = exp(-(beyond / line_width).powi(2)) * taper
  shade = smoothstep(-0.5, 0.5, beyond) * smoothstep(shading_depth, -3, beyond) * taper * taper
  flash = (line + exp(-beyond * beyond) * taper * 0.15) * exp(-age * 2.2) * arc.strength
  if arc.is_ghost {
    rgba(
      0,
      (line * 0.7 + exp(-beyond * beyond * 0.5) * taper * 0.12) * arc.strength,
      flash * 0.15,
      0,
    )
  } else {
    rgba((line + shade * 0.04) * arc.strength, 0, flash, 0)
  }
}

// An arc that lies where other echoes have passed freely can't be a wall, so it fades to a ghost.
pub fn color(ink: Rgba, clearness: F32) -> Rgb {
  doubt = smoothstep(0.35, 0.85, clearness)
  (wall, haunting) = (ink.r * (1 - doubt), (ink.g + ink.r * doubt * 0.5) * (1 - doubt * 0.6))
  ember.mix(gold, smoothstep(0.1, 1.1, wall)) * (wall * 1.3 / (1 + wall * 0.4))
    + ghost * (haunting * 0.6 / (1 + haunting))
    + rgb(2.4, 2.0, 1.4) * ink.b
    + open_air * clearness
}
