// Draws a world: the scene from back to front, then the glow around whatever is bright in it.
import browser
import gpu
import graphics as g
import shading { Camera2d, Rgb, Vec2, black, direction, exp, noise, rgb, transparent, vec2 }
import ../world { World }
import ./fields { Fields }
import ./ink
import ./ripples
import ./swiftlet

// What stays on the GPU from frame to frame, for one cave.
pub type Picture { depths: gpu.Buffer<F32> }

pub fn Picture.new(world: World) -> Picture {
  Picture { depths: gpu.Buffer.of(world.layout.depths) }
}

pub fn Picture.draw(self, canvas: HTMLCanvasElement, world: World, view: Camera2d) {
  var frame = g.Frame.new(canvas)
  fields = Fields(edit frame, world, @depths)
  pixel_size = view.size.y / F32(frame.height)
  inks = ink.pile_up(edit frame, world.chart.arcs, view, world.time())
  scene = frame.render_to_texture(frame.width, frame.height, transparent, (edit pass) => {
    pass.camera = view
    pass.fill(pixel => {
      here = fields.at(pixel.position_2d())
      darkness(pixel.position_2d())
        + ink.color(inks.sample(pixel.uv), here.clearness)
        + ripples.glow(here)
    })

    pass.draw_quads(
      gpu.Buffer.of([world.bird]),
      :premultiplied,
      bird => swiftlet.quad(bird),
      (pixel, bird) => swiftlet.color_at(bird, pixel.position_2d(), pixel_size),
    )
  })

  glow = blur(edit frame, scene)
  frame.render_to_screen(black, (edit pass) => pass.fill(pixel => {
    light = scene.sample(pixel.uv).rgb() + glow.sample(pixel.uv).rgb() * 0.35
    vignette = 1.15 - (pixel.uv - 0.5).length_squared()
    (light * vignette).map(amount => 1 - exp(-amount * 1.2))
  }))
}

// The dark is faintly mottled, so that there's something to see the bird's motion against. It's the
// same over rock as over air.
fn darkness(place: Vec2) -> Rgb {
  mottle = noise(place / 37) * 0.6 + noise(place / 11) * 0.3 + noise(place / 3) * 0.1
  rgb(0.0016, 0.0022, 0.0052) * (0.4 + mottle * 1.3)
}

const blur_height = 180

// Shrinks the scene, and then blurs it across and down.
fn blur(edit frame: g.Frame, scene: g.Texture) -> g.Texture {
  width = (blur_height * frame.width / frame.height).clamp(1, 1024)
  texel = vec2(1 / F32(width), 1 / F32(blur_height))
  small = frame.render_to_texture(
    width,
    blur_height,
    transparent,
    (edit pass) => pass.fill(pixel => {
      var sum = black
      for k in 0..6 {
        sum += scene.sample(pixel.uv + direction(F32(k) * 1.047) * texel * 0.5).rgb()
      }

      sum / 6
    }),
  )

  smear(edit frame, smear(edit frame, small, texel * vec2(1, 0)), texel * vec2(0, 1))
}

fn smear(edit frame: g.Frame, source: g.Texture, stride: Vec2) -> g.Texture {
  frame.render_to_texture(
    source.width,
    source.height,
    transparent,
    (edit pass) => pass.fill(pixel => {
      var sum = black
      for k in -6..=6 {
        sum += source.sample(pixel.uv + stride * (F32(k) * 1.5)).rgb() * exp(F32(k * k) / -14)
      }

      sum / 6.6
    }),
  )
}
