// The glow of moving air.
import shading { Rgb, Vec2, floor, fract, random, rgb, smoothstep, vec2 }
import ./fields { Sample }
import ./stage { Stage }

const faint_crest = rgb(0.0, 0.16, 0.36)
const strong_crest = rgb(0.16, 0.85, 1.0)
const trough = rgb(0.03, 0.04, 0.4)
const lit_dust = rgb(1.4, 2.4, 2.8)

pub fn glow(here: Sample, place: Vec2, stage: Stage) -> Rgb {
  (surplus, lack) = (brightness(here.pressure), brightness(-here.pressure))
  crest = faint_crest.mix(strong_crest, smoothstep(0.1, 1.4, surplus)) * surplus
  air = crest + trough * (lack * 0.35)
  (air + lit_dust * (dust(place, stage) * (surplus + lack)))
    * smoothstep(0.2, -0.8, here.stirred_depth)
}

// An echo has a fiftieth of a click's pressure, so this lifts weak ripples and tames strong ones.
// The faintest are left dark, or the cave would never stop shimmering.
fn brightness(pressure: F32) -> F32 {
  level = max(pressure, 0) * 38
  level * level / (0.4 + level * (1 + level * 0.22))
}

// There's one drifting speck in each square of a lattice. It only shows as a ripple passes.
fn dust(place: Vec2, stage: Stage) -> F32 {
  at = (place + vec2(0.5, -0.3) * stage.time) / 4
  seed = (floor(at.x) * 4 + floor(at.y) * 4096).to_int_clamped(-99999999, 99999999)
  speck = vec2(random(seed), random(seed + 1)) * 0.7 + 0.15
  stage.cover((at.map(fract) - speck).length() * 4 - 0.1) * random(seed + 2).powi(3)
}
