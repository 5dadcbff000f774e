// One cave and all that's in it. Nothing here is on the GPU, so a test can play it without a page.
import shading { Vec2, direction }
import ./air { Air }
import ./bearings
import ./bird { Bird }
import ./carving { Layout }
import ./chart { Arc, Chart }
import ./ear { Ear }
import ./grid { Cell }
import ./hunt { Hunt, Score, clicks_per_moth, first_clicks }
import ./line
import ./moths { Moths }
import ./pilot { Pilot }
import ./survey
import ./trail { Trail }
import ./walled_off

part two_worlds

// The air takes one tick in each step.
pub const steps_per_second = 120
pub const step_seconds: F32 = 1.0 / steps_per_second

// The pilot chooses a new goal after this many steps.
const steps_between_goals = 40

// The bird can't click again for this many steps.
const steps_to_draw_breath = 40

// The bird is home once it comes this near to its nest.
const nest_radius: F32 = 9

pub data Homecoming { time: F32, moths: Int, percent_charted: Int }

// `goal` is where the bird is heading. The pilot chooses it, unless the bird `is_guided`. In free
// play, there's no `hunt`.
pub type World {
  pub readonly layout: Layout,
  pub readonly air: Air,
  pub readonly bird: Bird,
  pub readonly ear: Ear,
  pub readonly moths: Moths,
  pub readonly chart: Chart = Chart(),
  pub readonly goal: Vec2,
  pub readonly clicks: Int = 0,
  pub readonly is_guided: Bool = false,
  pub readonly homecoming: Homecoming? = none,
  pub readonly hunt: Hunt? = none,
  pub readonly steps: Int = 0,
  pilot: Pilot = Pilot(),
  trail: Trail,
}
  // The air moves in the layout's cave, which is the one that's drawn, and that never changes.
  claim @air.cave == @layout.cave
  claim every method { identical(@layout, old @layout) }
  // Nothing that happens in a cave changes how much air it holds.
  claim every method { @air.amounts.sum() == old @air.amounts.sum() }
  // No part of the bird is ever in rock.
  claim @air.cave.has_room(@bird.perch)
  // Neither the bird nor its ripples ever get through rock, as into the sealed chamber.
  claim @layout.reach[@bird.perch] and @air.is_still_outside(@layout.reach)
  // The trail is only ever open air, and only a step adds to it.
  claim every cell in 0..grid.cell_count { not @trail.has(cell) or @air.cave.is_open(cell) }
  claim every pub method except [step] { identical(@trail, old @trail) }
  // Only a step paints.
  claim every pub method except [step] { identical(@chart, old @chart) }
  // Nothing makes the map forget an arc before it's full, or where it has only a few.
  claim every method { @chart.has_kept(old @chart) }
  // No moth is ever lost, and none appears.
  claim every method { @moths.count() == old @moths.count() }
  // A hunt never makes more clicks than it has earned, and makes none that weren't asked for.
  claim @hunt is none or @clicks <= 12 + 2 * @moths.ever_caught()
  claim every pub method except [ask_for_click] { old @hunt is none or @clicks == old @clicks }
  // A hunt has a result just when the bird is home, and until then the pilot has no part in it.
  claim @hunt is none or (@score() is none) == (@homecoming is none)
  claim if @is_hunting() { @is_guided }
  // Only a step gives it that result, which is then fixed.
  claim every pub method except [step] { @score() == old @score() }
  claim every method { old @score() is none or @score() == old @score() }
  // Free play never turns into a hunt, and never loses a moth that it has caught.
  claim every method {
    if old @hunt is none {
      @hunt is none and @moths.caught.size >= old @moths.caught.size
    }
  }

pub fn World.new(take layout: Layout, is_hunt: Bool = false) -> World {
  // The map starts blank.
  claim result.chart.arcs.is_empty()
  claim every clearness in result.chart.clearness { clearness == 0 }

  // The trail is just the air under the bird.
  claim every cell in 0..grid.cell_count {
    result.trail.has(cell) == trail.covers(result.bird.perch, cell)
  }

  // The opening click is the first of a hunt's twelve.
  claim result.clicks == 1 and result.moths.ever_caught() == 0
  claim if is_hunt { result.hunt == Hunt() } else { result.hunt is none }

  bird = Bird(layout.start)
  var world = World {
    air: Air(layout.cave),
    ear: Ear(bird.place),
    moths: Moths(layout),
    trail: Trail(bird.perch),
    goal: bird.place,
    is_guided: is_hunt,
    hunt: if is_hunt { Hunt() } else { none },
    bird,
    layout,
  }

  world.click()
  world
}

// In seconds since the bird came into this cave.
pub fn World.time(self) -> F32 { F32(@steps) * step_seconds }

pub fn World.whole_seconds(self) -> Int { @steps / steps_per_second }

pub fn World.nest(self) -> Vec2 { grid.middle_of(@layout.nest) }

// How far daylight has spread from the nest, in cells.
pub fn World.daylight(self) -> F32 {
  if @homecoming is some(homecoming) { (@time() - homecoming.time) * 130 } else { 0 }
}

// It's none until a hunt has reached the nest.
pub fn World.score(self) -> Score? { @hunt?.score }

pub fn World.is_hunting(self) -> Bool { @hunt is not none and @score() is none }

// In free play there's no limit.
pub fn World.clicks_left(self) -> Int? {
  claim if result is some(left) {
    @hunt is not none and left == 12 + 2 * @moths.ever_caught() - @clicks and left >= 0
  } else {
    @hunt is none
  }

  if @hunt is none {
    none
  } else {
    first_clicks + clicks_per_moth * @moths.ever_caught() - @clicks
  }
}

pub fn World.soreness(self) -> F32 { @hunt?.soreness(@steps) else 0 }

// Where the way from the bird to its nest has to bend, by what the bird has heard, touched or flown
// through. It isn't given the cave, or it would give away chambers that have returned no echo.
pub fn World.bends_to_nest(self) -> List<Vec2> {
  line.bends(@pilot.beliefs, @chart, @trail, @bird.place, @nest())
}

pub fn World.send_to(edit self, goal: Vec2) { (@goal, @is_guided) = (goal, true) }

// Leaves the bird to find its own way, unless it's hunting.
pub fn World.let_go(edit self) { @is_guided = @is_hunting() }

// The cave goes on as free play. A hunt that has reached the nest stays as it is.
pub fn World.give_up_hunt(edit self) {
  if @is_hunting() { @hunt = none }
}

// Clicking before the last echoes are in is allowed, though they're then taken for the new click's.
pub fn World.ask_for_click(edit self) {
  // Asking too soon, or with none left, does nothing and costs nothing.
  claim if old @ear.readings.size < steps_to_draw_breath or old @clicks_left() == 0 {
    identical(self, old self)
  } else {
    @clicks == old @clicks + 1
  }

  if @ear.readings.size >= steps_to_draw_breath { @click() }
}

fn World.click(edit self) {
  if @clicks_left() == 0 { return }
  @air.click(@bird.perch)
  @ear = Ear(grid.middle_of(@bird.perch))
  @clicks += 1
}

pub fn World.step(edit self) {
  // The map stays as it is unless some pressure has reached the bird since its last click.
  claim if @ear.has_felt_nothing() { identical(@chart, old @chart) }

  // While the bird listens, the ear records the pressure on its body, before and after the tick.
  claim if @has_listened_since(old self) { @has_recorded_since(old self) }

  // The map changes only when that record shows a peak of sound, and each new arc is an echo's.
  claim if not (@has_listened_since(old self) and @ear.has_new_peak()) {
    identical(@chart, old @chart)
  }

  claim @has_only_added_echoes(old @chart)

  // Nothing goes into that but the time, the bird's perch and what it feels there.
  claim @steps == old @steps + 1
    and @has_mapped(
      if @clicks == old @clicks { old @ear } else { Ear(grid.middle_of(@bird.perch)) },
      old @chart,
      old @air,
    )

  // A hunt's result is how things stand as the bird comes within reach of its nest.
  claim if old @is_hunting() {
    @hunt is some(hunt)
      and (hunt.score is none) == ((@bird.place - @nest()).length() > nest_radius)
      and (hunt.score is none or @has_scored(hunt))
  }

  // The trail gains the air that the bird now covers, and loses none.
  claim @trail.has_grown_from(old @trail, @bird.perch)

  // Nothing takes away the clicks that a moth has given.
  claim @moths.ever_caught() >= old @moths.ever_caught()

  @steps += 1
  @fly()
  @move_moths()
  @notice_nest()
  if @is_ready_to_click() { @click() }
  @tick_and_listen()
}

fn World.fly(edit self) {
  // A knock frees the moth that was caught last. Nothing else here touches the moths.
  claim if @hunt?.knocks == old @hunt?.knocks or old @moths.caught.is_empty() {
    identical(@moths, old @moths)
  } else {
    identical(@moths.caught[..], (old @moths.caught)[..old @moths.caught.size - 1])
  }

  // It waits for its first echoes before it sets off.
  is_searching = not @is_guided and @clicks > 1 and @homecoming is none
  if is_searching and @steps % steps_between_goals == 0 {
    @goal = @pilot.steer(@chart, @bird.place, @moths.quarry(@bird.place) else @nest())
  }

  proof @air.cave.holds_shape(@layout.reach, @bird.perch)
  if @bird.fly(@air.cave, @goal, step_seconds) is some(toward_rock) {
    @pilot.bump(@bird.place, toward_rock)
    if edit @hunt is some(hunt) and hunt.touch_rock(@steps) { @moths.free_latest(@time()) }
  }

  @trail.add(@bird.perch)
}

fn World.move_moths(edit self) {
  @moths.step(@air, @bird.place, @time(), step_seconds)
  @moths.follow(@head_of_moths(), step_seconds)
}

// The catch follows the bird home, and then circles the chicks.
fn World.head_of_moths(self) -> Vec2 {
  if @homecoming is none { @bird.place } else { @nest() + direction(@time() * 1.6) * 16 }
}

fn World.notice_nest(edit self) {
  if @homecoming is not none or (@bird.place - @nest()).length() > nest_radius { return }
  (percent_charted, seconds) = (survey.percent_charted(@layout, @chart.arcs), @whole_seconds())
  @homecoming = Homecoming { time: @time(), moths: @moths.caught.size, percent_charted }
  if edit @hunt is some(hunt) { hunt.finish(@moths.caught.size, @clicks, seconds) }

  // It settles on the rim, and not on top of the chicks.
  @goal = @nest() + (@bird.place - @nest()) * 0.8
}

// It clicks again once the last echoes are in, if it has somewhere new to click from. Daylight
// makes that needless, and in a hunt it's up to the player.
fn World.is_ready_to_click(self) -> Bool {
  if @hunt is not none { return false }
  has_moved = (@bird.place - @ear.origin).length() > 3
  not @ear.is_listening() and (has_moved or not @is_guided) and @homecoming is none
}

// This is the only way that anything gets onto the map.
fn World.tick_and_listen(edit self) {
  claim if @ear.has_felt_nothing() { identical(@chart, old @chart) }
  claim if old @ear.is_listening() { @has_recorded_since(old self) }
  claim if not (old @ear.is_listening() and @ear.has_new_peak()) { identical(@chart, old @chart) }
  claim @has_only_added_echoes(old @chart)
  claim @has_mapped(old @ear, old @chart, old @air)

  before = @air.feel(@bird.perch)
  @air.tick()
  echoes = @ear.hear(grid.middle_of(@bird.perch), before, @air.feel(@bird.perch))
  @chart.paint_all(echoes, @time())
  @pilot.heed_all(echoes, @time())
}

// ## The words that those claims use

spec fn World.has_scored(self, hunt: Hunt) -> Bool {
  hunt.score is some(score)
    and score.moths == @moths.caught.size
    and score.clicks == @clicks
    and score.knocks == hunt.knocks
    and score.seconds == @steps / 120
}

spec fn World.has_listened_since(self, earlier: World) -> Bool {
  earlier.ear.is_listening() or @clicks > earlier.clicks
}

// The record has one more reading, or has begun again after a click.
spec fn World.has_recorded_since(self, earlier: World) -> Bool {
  @ear.readings.last() is some(reading)
    and (@ear.readings.size == 1 or identical(@ear.readings, earlier.ear.readings + [reading]))
    and identical(reading.place, grid.middle_of(@bird.perch))
    and reading.powers == bearings.powers(earlier.air.feel(@bird.perch), @air.feel(@bird.perch))
}

spec fn World.has_only_added_echoes(self, earlier: Chart) -> Bool {
  every arc in @chart.arcs {
    (any kept in earlier.arcs { identical(arc, kept) })
      or any echo in @ear.echoes { identical(arc, Arc.of(echo, @time())) }
  }
}

spec fn World.has_mapped(self, ear: Ear, chart: Chart, earlier: Air) -> Bool {
  perch = @bird.perch
  identical(
    mapped(ear, chart, perch, earlier.feel(perch), @air.feel(perch), @time()),
    some((@ear, @chart)),
  )
}

// What becomes of an ear and a map in one tick. It isn't given the cave.
fn mapped(
  take ear: Ear,
  take chart: Chart,
  perch: Cell,
  before: [Int],
  after: [Int],
  time: F32,
) -> (Ear, Chart)? {
  echoes = ear.hear(grid.middle_of(perch), before, after)
  chart.paint_all(echoes, time)
  (ear, chart)
}
