// The dotted line to the nest. Its dots are sized by the window and not by the cave, so that it's
// as plain to see when the camera has pulled back.
import gpu
import graphics as g
import shading { Quad, Vec2, rgb }
import ../route
import ./stage { Stage }

const chalk = rgb(1.1, 1.1, 1.05)

pub fn draw(edit pass: g.RenderPass, line: [Vec2], stage: Stage) {
  if line.is_empty() { return }
  radius = max((stage.view.size.x * stage.view.size.y).sqrt() / 580, stage.pixel_size * 1.2)
  pass.draw_quads(
    gpu.Buffer.of(route.dots(line, radius * 7)),
    :premultiplied,
    dot => Quad.square(dot, radius * 3),
    (pixel, dot) => {
      // A dark rim keeps a dot distinct from an arc or a ripple that it lies on.
      beyond = (pixel.position_2d() - dot).length() - radius
      (chalk * stage.cover(beyond)).with_alpha(stage.cover(beyond - radius * 0.7))
    },
  )
}
