// A small ring at the place that the bird has been sent to, which fades as the bird gets there.
import gpu
import graphics as g
import shading { Quad, rgb, smoothstep }
import ../world { World }
import ./stage { Stage }

const radius: F32 = 2
const chalk = rgb(0.7, 0.75, 0.8)

pub fn draw(edit pass: g.RenderPass, world: World, stage: Stage) {
  if not world.is_guided { return }
  strength = smoothstep(9, 14, (world.goal - world.bird.place).length())
  pass.draw_quads(
    gpu.Buffer.of([world.goal]),
    :add,
    goal => Quad.square(goal, radius * 2),
    (pixel, goal) => {
      from_ring = ((pixel.position_2d() - goal).length() - radius).abs()
      chalk.with_alpha(stage.cover(from_ring - 0.15) * strength)
    },
  )
}
