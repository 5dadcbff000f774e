// The glow of moving air.
import shading { Rgb, rgb, smoothstep }
import ./fields { Sample }

const faint_crest = rgb(0.0, 0.16, 0.36)
const strong_crest = rgb(0.25, 0.95, 1.0)
const trough = rgb(0.03, 0.04, 0.4)

pub fn glow(here: Sample) -> Rgb {
  (surplus, lack) = (brightness(here.pressure), brightness(-here.pressure))
  crest = faint_crest.mix(strong_crest, smoothstep(0.1, 1.2, surplus)) * surplus
  (crest + trough * (lack * 0.35)) * smoothstep(0.2, -0.8, here.depth)
}

// An echo has a fiftieth of a click's pressure, so this lifts weak ripples and tames strong ones.
// The faintest are left dark, or the cave would never stop shimmering.
fn brightness(pressure: F32) -> F32 {
  level = max(pressure, 0) * 38
  level * level / (0.4 + level * (1 + level * 0.22))
}
