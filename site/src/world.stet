// One cave and all that's in it. Nothing here is on the GPU, so a test can play it without a page.
import shading { Vec2 }
import ./air { Air }
import ./bird { Bird }
import ./carving { Layout }

pub const step_seconds: F32 = 1.0 / 60.0
const ticks_per_step = 2

// In flight, the bird clicks again once the last click's echoes have had time to return.
const ticks_between_clicks = 170

// `goal` is where the bird has been sent.
pub type World {
  pub readonly layout: Layout,
  pub readonly air: Air,
  pub readonly bird: Bird,
  pub readonly goal: Vec2,
  pub readonly clicks: Int = 0,
  pub readonly time: F32 = 0,
  ticks_since_click: Int = 0,
}

pub fn World.new(take layout: Layout) -> World {
  bird = Bird(layout.start)
  var world = World { air: Air(layout.cave), goal: bird.place, bird, layout }
  world.click()
  world
}

pub fn World.send_to(edit self, goal: Vec2) { @goal = goal }

pub fn World.click(edit self) {
  @air.click(@bird.perch)
  @clicks += 1
  @ticks_since_click = 0
}

pub fn World.step(edit self) {
  @time += step_seconds
  _ = @bird.fly(@air.cave, @goal, step_seconds)
  if @ticks_since_click >= ticks_between_clicks { @click() }
  for _ in 0..ticks_per_step { @air.tick() }
  @ticks_since_click += ticks_per_step
}
