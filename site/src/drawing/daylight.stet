// The cave as it really is, which is only seen once light has spread from the nest, or by the lamp.
import shading {
  Rgb, Vec2, black, direction, exp, floor, fract, noise, random, rgb, round, saturate, smoothstep,
  vec2,
}
import ./fields { Fields }
import ./stage { Stage }

const near_rock = rgb(0.075, 0.05, 0.07)
const deep_rock = rgb(0.003, 0.003, 0.009)
const cave_floor = rgb(0.0005, 0.006, 0.011)
const crystal = rgb(0.1, 0.85, 0.55)

// The light has spread `reach` cells from `source`, and the `lamp` lights everything, from 0.0 to
// 1.0. `geode` is the middle of the sealed chamber.
pub data Daylight { source: Vec2, reach: F32, lamp: F32, geode: Vec2 }

pub fn Daylight.on(self, fields: Fields, place: Vec2, stage: Stage) -> Rgb {
  lit = max(smoothstep(0, 60, @reach - (place - @source).length()), @lamp)
  if lit == 0 { return black }

  depth = fields.at(place).depth
  slope = vec2(fields.at(place + vec2(1, 0)).depth, fields.at(place + vec2(0, 1)).depth) - depth
  in_geode = smoothstep(46, 40, (place - @geode).length()) * smoothstep(6, 0, depth - 3)
  hollow = cave_floor * (0.35 + smoothstep(0, -14, depth) * (0.6 + noise(place / 5) * 0.4))
  ground = rock(place, depth, slope).mix(hollow, stage.cover(depth))
  (ground + crystals(place, depth, stage.time) * in_geode) * lit
}

// It rises from the wall in ledges, which are lit from the top left.
fn rock(place: Vec2, depth: F32, slope: Vec2) -> Rgb {
  grain = noise(place * 0.9) * 0.5 + noise(place * 0.3) * 0.5
  ledge = (max(depth, 0) + 1.8 + noise(place / 6) * 3 * saturate(depth / 4)).sqrt() * 1.5 - 2
  lip = exp(-fract(ledge) * 7) * (0.5 + slope.dot(vec2(0.4, 0.55)))
  stone = near_rock.mix(deep_rock, 1 - exp(floor(ledge) * -0.5))
  stone * max(0.6 + grain * 0.5 + lip * 2, 0) * smoothstep(60, 15, depth)
}

// Facets that line the sealed chamber, and glint in turn.
fn crystals(place: Vec2, depth: F32, time: F32) -> Rgb {
  (facet, offset) = nearest_facet(place / 2.6)
  growth = smoothstep(1.5, -0.5, depth) * smoothstep(-1, 1, depth + 3 + random(facet) * 7)
  glint = (time * 1.3 + random(facet +% 1) * 40).sin().powi(8)
  face = 0.25 + offset.dot(direction(random(facet +% 2) * 6.3)).abs() * 0.9
  crystal * (
    growth * face * (0.12 + random(facet +% 3) * 0.3 + glint * 0.9)
      + smoothstep(2, -4, depth) * 0.02
  )
}

// Each square of a lattice has a point at random in it. This gives a seed for the nearest point,
// and the way from that to `at`.
fn nearest_facet(at: Vec2) -> (Int, Vec2) {
  var nearest = (0, vec2(9, 9))
  for k in 0..9 {
    square = at.map(floor) + vec2(F32(k % 3 - 1), F32(k / 3 - 1))
    seed = (square.x * 8 + square.y * 4096).to_int_clamped(-1000000, 1000000)
    offset = at - square - vec2(random(seed + 4), random(seed + 5))
    if offset.length_squared() < nearest.1.length_squared() { nearest = (seed, offset) }
  }

  nearest
}
