// One cave and all that's in it. Nothing here is on the GPU, so a test can play it without a page.
import shading { Vec2 }
import ./air { Air }
import ./bird { Bird }
import ./carving { Layout }
import ./chart { Arc, Chart }
import ./ear { Ear }
import ./grid
import ./pilot { Pilot }

pub const step_seconds: F32 = 1.0 / 60.0
const ticks_per_step = 2

// The pilot thinks again after this many steps.
const steps_between_plans = 20

// `goal` is where the bird is heading. The pilot chooses it, unless the bird `is_guided`.
pub type World {
  pub readonly layout: Layout,
  pub readonly air: Air,
  pub readonly bird: Bird,
  pub readonly ear: Ear,
  pub readonly chart: Chart = Chart(),
  pub readonly goal: Vec2,
  pub readonly clicks: Int = 0,
  pub readonly is_guided: Bool = false,
  pilot: Pilot = Pilot(),
  steps: Int = 0,
}

pub fn World.new(take layout: Layout) -> World {
  bird = Bird(layout.start)
  var world = World { air: Air(layout.cave), ear: Ear(bird.place), goal: bird.place, bird, layout }
  world.click()
  world
}

// In seconds since the bird came into this cave.
pub fn World.time(self) -> F32 { F32(@steps) * step_seconds }

pub fn World.nest(self) -> Vec2 { grid.middle_of(@layout.nest) }

pub fn World.send_to(edit self, goal: Vec2) { (@goal, @is_guided) = (goal, true) }

// Leaves the bird to find its own way.
pub fn World.let_go(edit self) { @is_guided = false }

pub fn World.click(edit self) {
  @air.click(@bird.perch)
  @ear = Ear(grid.middle_of(@bird.perch))
  @clicks += 1
}

pub fn World.step(edit self) {
  @steps += 1
  @fly()
  if not @ear.is_listening() { @click() }
  for _ in 0..ticks_per_step { @tick_and_listen() }
}

fn World.fly(edit self) {
  // It waits for its first echoes before it sets off.
  if not @is_guided and @clicks > 1 and @steps % steps_between_plans == 0 {
    @goal = @pilot.steer(@chart, @bird.place, @nest())
  }

  if @bird.fly(@air.cave, @goal, step_seconds) is some(toward_rock) {
    @pilot.bump(@bird.place, toward_rock)
  }
}

// This is the only way that anything gets onto the map.
fn World.tick_and_listen(edit self) {
  before = @air.feel(@bird.perch)
  @air.tick()
  for echo in @ear.hear(grid.middle_of(@bird.perch), before, @air.feel(@bird.perch)) {
    @chart.paint(echo, @time())
    @pilot.heed(Arc.of(echo, @time()))
  }
}
