// The bird, seen from above: a slim body, a forked tail, and wings like a scythe's blade.
import gpu
import graphics as g
import shading { Quad, Rgba, Vec2, exp, mix, rgb, saturate, smoothstep, vec2 }
import ../bird { Bird }
import ./stage { Stage }

// Half of its wingspan, in cells.
const reach: F32 = 5.6

const sore_red = rgb(2.4, 0.05, 0.07)

// `soreness` is 1.0 at a knock, and fades to 0.0.
pub fn draw(edit pass: g.RenderPass, swiftlet: Bird, soreness: F32, stage: Stage) {
  pass.draw_quads(
    gpu.Buffer.of([swiftlet]),
    :premultiplied,
    bird => Quad.square(bird.place, reach * 2.5),
    (pixel, bird) => color_at(bird, soreness, pixel.position_2d(), stage.pixel_size),
  )
}

// The color is premultiplied, so that the glow around the bird adds to what's behind it.
fn color_at(bird: Bird, soreness: F32, place: Vec2, pixel_size: F32) -> Rgba {
  offset = (place - bird.place) / reach

  // x runs toward the beak, and y out along either wing.
  at = vec2(offset.dot(bird.facing), offset.cross(bird.facing).abs())
  (body, wing) = (min(body_distance(at), tail_distance(at)), wing_distance(at, bird.wingbeat))
  edge = pixel_size / reach
  cover = smoothstep(edge, -edge, min(body, wing))
  feathers = rgb(0.62, 0.5, 0.44).mix(rgb(1.5, 1.35, 1.15), smoothstep(0.0, -0.05, wing))
  plumage = feathers
    .mix(rgb(1.9, 1.75, 1.55), smoothstep(0.02, -0.04, body))
    .mix(sore_red, smoothstep(0, 0.7, soreness))

  // A dark outline keeps it distinct from the ripple that it has just made.
  shadow = smoothstep(0.16, 0.0, min(body, wing)) * 0.8
  halo =
    rgb(0.02, 0.02, 0.025) * (exp(-offset.length() * 1.6) * smoothstep(2.5, 1.5, offset.length()))
  glow = halo + sore_red * starburst(at, soreness)
  (glow * (1 - shadow)).mix(plumage, cover).with_alpha(max(cover, shadow))
}

// A knock sends out a ring of spikes, so that it doesn't show by color alone.
fn starburst(at: Vec2, soreness: F32) -> F32 {
  if soreness == 0 { return 0 }
  radius = 2 - soreness.powi(4) * 0.9
  spikes = (at.y.atan2(at.x) * 5).cos().powi(8)
  spikes * smoothstep(0.35, 0.1, (at.length() - radius).abs()) * soreness * soreness
}

// Each of these is roughly the distance to a part's outline, and is negative inside it.
fn body_distance(at: Vec2) -> F32 {
  along = at.x.clamp(-0.4, 0.3)
  vec2(at.x - along, at.y).length() - mix(0.045, 0.125, smoothstep(-0.45, 0.15, along))
}

fn tail_distance(at: Vec2) -> F32 {
  back = -at.x - 0.3
  max(max(at.y - 0.04 - back * 0.27, -back), back - 0.24 - at.y * 1.6)
}

// A raised wing looks shorter from above, and sweeps further back.
fn wing_distance(at: Vec2, wingbeat: F32) -> F32 {
  span = 0.84 + 0.2 * wingbeat.sin()
  out = saturate(at.y / span)
  middle = 0.1 + out * 0.3 - out * out * (0.72 + 0.14 * wingbeat.cos())
  max(((at.x - middle).abs() - 0.15 * (1 - out * out)) * 0.75, at.y - span)
}
