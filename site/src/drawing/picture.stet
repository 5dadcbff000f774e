// Draws a world: the scene from back to front, then the glow around whatever is bright in it.
import browser
import graphics as g
import shading { Rgb, Vec2, black, exp, noise, rgb, transparent }
import ../game { Game }
import ./daylight { Daylight }
import ./fields { Fields }
import ./glow
import ./goal
import ./ink
import ./moth_lights
import ./nest
import ./ripples
import ./stage { Stage }
import ./swiftlet
import ./way

// `line` is the hint's. `uncovered` is the share of the canvas's height, from the top, in which
// nothing hides the picture.
pub fn draw(canvas: HTMLCanvasElement, game: Game, line: [Vec2], uncovered: F32) {
  var frame = g.Frame.new(canvas)
  world = game.world
  view = game.view()
  stage = Stage { view, pixel_size: view.size.y / F32(frame.height), time: world.time() }
  fields = Fields(edit frame, world)
  inks = ink.pile_up(edit frame, world.chart.arcs, stage)
  scene = frame.render_to_texture(frame.width, frame.height, transparent, (edit pass) => {
    pass.camera = view
    draw_cave(edit pass, game, fields, inks, stage)
    way.draw(edit pass, line, stage)
    nest.draw(edit pass, world, stage, uncovered)
    moth_lights.draw(edit pass, world.moths, game.lamp > 0.5 or world.daylight() > 300, stage)
    goal.draw(edit pass, world, stage)
    swiftlet.draw(edit pass, world.bird, world.soreness(), stage)
  })

  haze = glow.blur(edit frame, scene)
  frame.render_to_screen(black, (edit pass) => pass.fill(pixel => {
    light = scene.sample(pixel.uv).rgb() + haze.sample(pixel.uv).rgb() * 0.16
    vignette = 1.15 - (pixel.uv - 0.5).length_squared()
    (light * vignette).map(amount => 1 - exp(-amount * 1.2))
  }))
}

fn draw_cave(edit pass: g.RenderPass, game: Game, fields: Fields, inks: g.Texture, stage: Stage) {
  daylight = Daylight {
    source: game.world.nest(),
    reach: game.world.daylight(),
    lamp: game.lamp,
    geode: game.world.layout.sealed_chamber,
  }

  pass.fill(pixel => {
    place = pixel.position_2d()
    here = fields.at(place)
    darkness(place)
      + daylight.on(fields, place, stage)
      + ink.color(inks.sample(pixel.uv), here.clearness)
      + ripples.glow(here, place, stage)
  })
}

// The dark is faintly mottled, so that there's something to see the bird's motion against. It's the
// same over rock as over air.
fn darkness(place: Vec2) -> Rgb {
  mottle = noise(place / 37) * 0.6 + noise(place / 11) * 0.3 + noise(place / 3) * 0.1
  rgb(0.0016, 0.0022, 0.0052) * (0.4 + mottle * 1.3)
}
