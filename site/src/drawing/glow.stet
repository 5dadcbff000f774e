// The haze around whatever is bright.
import graphics as g
import shading { Vec2, black, direction, exp, transparent, vec2 }

const blur_height = 180

// Shrinks the scene, and then blurs it across and down.
pub fn blur(edit frame: g.Frame, scene: g.Texture) -> g.Texture {
  width = (blur_height * frame.width / frame.height).clamp(1, 1024)
  texel = vec2(1 / F32(width), 1 / F32(blur_height))
  small = frame.render_to_texture(
    width,
    blur_height,
    transparent,
    (edit pass) => pass.fill(pixel => {
      var sum = black
      for k in 0..6 {
        sum += scene.sample(pixel.uv + direction(F32(k) * 1.047) * texel * 0.5).rgb()
      }

      sum / 6
    }),
  )

  smear(edit frame, smear(edit frame, small, texel * vec2(1, 0)), texel * vec2(0, 1))
}

fn smear(edit frame: g.Frame, source: g.Texture, stride: Vec2) -> g.Texture {
  frame.render_to_texture(
    source.width,
    source.height,
    transparent,
    (edit pass) => pass.fill(pixel => {
      var sum = black
      for k in -6..=6 {
        sum += source.sample(pixel.uv + stride * (F32(k) * 1.5)).rgb() * exp(F32(k * k) / -14)
      }

      sum / 6.6
    }),
  )
}
