// A free moth shows only while it glows. A caught one bursts into a ring, and is then a spark.
import gpu
import graphics as g
import shading { Quad, Rgba, Vec2, direction, exp, rgb, smoothstep, vec2 }
import ../moths { Moth, Moths }
import ./stage { Stage }

const pale_green = rgb(0.6, 1.5, 0.35)
const reach: F32 = 9

// In daylight they all show.
pub fn draw(edit pass: g.RenderPass, moths: Moths, is_day: Bool, stage: Stage) {
  least_glow: F32 = if is_day { 0.6 } else { 0 }
  pass.draw_quads(
    gpu.Buffer.of(moths.free),
    :add,
    moth => Quad.square(moth.place, reach),
    (pixel, moth) => pale_green.with_alpha(
      wings(moth, pixel.position_2d(), stage) * max(moth.glow, least_glow)
    ),
  )
  pass.draw_quads(
    gpu.Buffer.of(moths.caught),
    :add,
    moth => Quad.square(moth.place, reach),
    (pixel, moth) => pale_green.with_alpha(spark(moth, pixel.position_2d(), stage)),
  )
}

fn wings(moth: Moth, place: Vec2, stage: Stage) -> F32 {
  offset = place - moth.place
  facing = direction((stage.time * 1.7 + moth.phase).sin() * 0.7 - 1.57)
  spread = 0.7 + 0.3 * (stage.time * 23 + moth.phase).sin()
  at = vec2(offset.dot(facing), offset.cross(facing).abs() / spread)
  fore = ((at - vec2(0.3, 1)).rotate(direction(0.5)) * vec2(1.6, 1)).length() - 1
  hind = (at - vec2(-0.6, 0.6)).length() - 0.55
  stage.cover(min(fore, hind)) * (0.5 + at.y * 0.35) + halo(offset.length()) * 0.14
}

fn spark(moth: Moth, place: Vec2, stage: Stage) -> F32 {
  bob = direction(stage.time * 3 + moth.phase) * 0.6
  distance = (place - moth.place - bob).length()
  ring = exp(-(distance - (1 - moth.glow.powi(2)) * 7).powi(2) * 6) * moth.glow
  stage.cover(distance - 0.35) + halo(distance * 2) * 0.15 + ring
}

fn halo(distance: F32) -> F32 {
  exp(-distance * 0.6) * smoothstep(reach, reach / 2, distance)
}
