// One cave and all that's in it. Nothing here is on the GPU, so a test can play it without a page.
import shading { Vec2 }
import ./air { Air }
import ./bird { Bird }
import ./carving { Layout }
import ./chart { Chart }
import ./ear { Ear }
import ./grid

pub const step_seconds: F32 = 1.0 / 60.0
const ticks_per_step = 2

// `goal` is where the bird has been sent.
pub type World {
  pub readonly layout: Layout,
  pub readonly air: Air,
  pub readonly bird: Bird,
  pub readonly ear: Ear,
  pub readonly chart: Chart = Chart(),
  pub readonly goal: Vec2,
  pub readonly clicks: Int = 0,
  pub readonly time: F32 = 0,
}

pub fn World.new(take layout: Layout) -> World {
  bird = Bird(layout.start)
  var world = World { air: Air(layout.cave), ear: Ear(bird.place), goal: bird.place, bird, layout }
  world.click()
  world
}

pub fn World.send_to(edit self, goal: Vec2) { @goal = goal }

pub fn World.click(edit self) {
  @air.click(@bird.perch)
  @ear = Ear(grid.middle_of(@bird.perch))
  @clicks += 1
}

pub fn World.step(edit self) {
  @time += step_seconds
  _ = @bird.fly(@air.cave, @goal, step_seconds)
  if not @ear.is_listening() { @click() }
  for _ in 0..ticks_per_step { @tick_and_listen() }
}

// This is the only way that anything gets onto the map.
fn World.tick_and_listen(edit self) {
  before = @air.feel(@bird.perch)
  @air.tick()
  for echo in @ear.hear(grid.middle_of(@bird.perch), before, @air.feel(@bird.perch)) {
    @chart.paint(echo, @time)
  }
}
