// The nest, with two chicks in it. A swiftlet knows where home is, if not the way there, so the
// nest always shows. When it's out of the window, a red arrow at the edge points to it.
import gpu
import graphics as g
import shading { Quad, Rgb, Rgba, Vec2, direction, exp, noise, rgb, saturate, smoothstep, vec2 }
import ../air
import ../world { World }
import ./stage { Stage }

const radius: F32 = 6
const warmth = rgb(1.0, 0.26, 0.22)

// The chicks gape when a click washes over them, and when their parent is home.
data Nest { place: Vec2, excitement: F32 }

// `uncovered` is the share of the window's height, from the top, in which nothing hides the
// picture.
pub fn draw(edit pass: g.RenderPass, world: World, stage: Stage, uncovered: F32) {
  stirred = F32(world.air.pressure(world.layout.nest).abs()) / air.click_pressure * 40
  excitement = if world.homecoming is none { saturate(stirred) } else { 1 }
  pass.draw_quads(
    gpu.Buffer.of([Nest { place: world.nest(), excitement }]),
    :premultiplied,
    nest => Quad.square(nest.place, radius * 5),
    (pixel, nest) => color_at(pixel.position_2d() - nest.place, nest.excitement, stage),
  )
  pass.draw_quads(
    gpu.Buffer.of(arrows(world.nest(), stage, uncovered)),
    :add,
    quad => quad,
    (pixel, _) => arrow_color((pixel.uv - 0.5) * 2, stage.time),
  )
}

fn color_at(offset: Vec2, excitement: F32, stage: Stage) -> Rgba {
  (distance, around) = (offset.length(), offset.normalize_or_zero())
  halo = warmth * (exp(-distance / 3.6) * smoothstep(radius * 5, radius * 2, distance))
  weave = noise(around * 2.5 + vec2(distance * 2.6, distance * 1.9))
  cup = stage.cover(distance - radius - (weave - 0.5) * 0.9)
  twigs = rgb(0.1, 0.02, 0.015)
    .mix(rgb(0.9, 0.36, 0.16), smoothstep(2.5, 4.8, distance) * weave * weave * 1.6)
  var color = (halo * (0.4 + 0.08 * (stage.time * 2).sin())).mix(twigs, cup)
  color = with_chick(color, offset - vec2(-1.6, 0.5), -2.1, excitement, stage)
  with_chick(color, offset - vec2(1.6, 0.2), -0.9, excitement, stage).with_alpha(cup)
}

fn with_chick(behind: Rgb, offset: Vec2, angle: F32, excitement: F32, stage: Stage) -> Rgb {
  facing = direction(angle + (stage.time * 2.3 + angle * 5).sin() * 0.35)
  at = vec2(offset.dot(facing), offset.cross(facing).abs())
  down = rgb(0.95, 0.8, 0.75) * (0.35 + 0.65 * smoothstep(1.9, 0, (at - vec2(0.4, 0)).length()))
  gape = excitement * (0.6 + 0.4 * (stage.time * 11 + angle * 3).sin())
  beak = max((at.y - gape * (at.x - 1) * 0.6).abs() - (2.6 - at.x) * 0.3, 1.1 - at.x)
  behind
    .mix(down, stage.cover(at.length() - 1.6))
    .mix(rgb(2.2, 1.1, 0.1), stage.cover(beak))
    .mix(rgb(0.02, 0.01, 0.01), stage.cover((at - vec2(0.55, 0.7)).length() - 0.26))
}

// There's one arrow if the nest is out of the window or may be hidden, and otherwise none. The
// margin keeps it clear of the page's own text.
fn arrows(nest: Vec2, stage: Stage, uncovered: F32) -> List<Quad> {
  half = stage.view.size / 2
  middle = stage.view.top_left + half
  away = (nest - middle).map(F32.abs)
  sight = if nest.y > middle.y { stage.view.size.y * max(uncovered - 0.5, 0.1) } else { half.y }
  if away.x < half.x and away.y < sight { return [] }
  reach = vec2(half.x - 9, min(half.y * 0.68, sight * 0.85))
  place = middle + (nest - middle) / max(away.x / reach.x, away.y / reach.y)
  across = (nest - middle).normalize_or_zero() * 8
  [Quad { center: place, across, down: across.perpendicular() }]
}

// An arrowhead that points along x, where `at` runs from -1.0 to 1.0 each way.
fn arrow_color(at: Vec2, time: F32) -> Rgba {
  chevron =
    smoothstep(0.07, 0.03, (at.x - 0.15 + at.y.abs()).abs()) * smoothstep(0.3, 0.25, at.y.abs())
  halo = smoothstep(1, 0, at.length()).powi(3) * 0.12
  (warmth * (1.6 + 0.5 * (time * 2).sin())).with_alpha(chevron + halo)
}
