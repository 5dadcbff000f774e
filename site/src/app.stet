// The page: it passes input to the world, steps it 60 times a second, and draws it on each frame.
import browser
import gpu
import graphics
import shading { Vec2, vec2 }
import ./camera { Camera }
import ./carving
import ./drawing/picture { Picture }
import ./world { World, step_seconds }

var screen: HTMLCanvasElement? = none
var has_gpu: Bool? = none

// Where the pointer is held down, from (0, 0) to (1, 1) across the window.
var pointer: Vec2? = none

fn place_of(event: PointerEvent) -> Vec2 {
  vec2(F32(event.x / max(event.width, 1.0)), F32(event.y / max(event.height, 1.0)))
}

// A browser may take its GPU away, as after a long sleep, and then have none for a while.
task find_gpu {
  loop {
    @has_gpu = await gpu.start()
    if @has_gpu == true {
      await gpu.lost()
      @has_gpu = none
    }

    await sleep(2s)
  }
}

task play {
  run while @has_gpu == true and @screen is some(canvas)

  var world = World(carving.carve(1))
  var camera = Camera(world.bird.place)
  picture = Picture(world)
  var last_frame = await Window.next_frame(), unspent = step_seconds / 4
  loop {
    now = await Window.next_frame()

    // Steps are all the same length. A hidden tab gets no frames, so the gap is limited.
    unspent = min(unspent + F32(now - last_frame) / 1000, 4.25 * step_seconds)
    last_frame = now
    graphics.resize_to_display(canvas)
    view = camera.view(F32(canvas.width) / F32(max(canvas.height, 1)))
    if @pointer is some(held) { world.send_to(view.top_left + view.size * held) }

    while unspent >= step_seconds {
      world.step()
      camera.follow(world.bird.place, world.daylight() > 150, step_seconds)
      unspent -= step_seconds
    }

    picture.draw(canvas, world, view)
  }
}

view Page() {
  <main>
    <canvas
      role="img"
      aria-label="A swiftlet in a dark cave. Its clicks spread as glowing ripples."
      on.mount={@screen = element}
      on.pointerdown={@pointer = place_of(event)}
      on.pointermove={if @pointer is not none { @pointer = place_of(event) }}
      on.pointerup={@pointer = none}
      on.pointercancel={@pointer = none}
    ></canvas>
    if @has_gpu == false { <p>"This page needs WebGPU."</p> }
  </main>
}
