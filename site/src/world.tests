import ./search
import ./test_caves { Box, cave_of, cell, hall, layout_of, without_sealed_chamber }

fn run_for(edit world: World, seconds: Int) {
  for _ in 0..seconds * steps_per_second { world.step() }
}

test "the bird flies where it's sent, and clicks on the way" {
  var world = World(carving.carve(1))
  goal = world.bird.place + shading.vec2(12, 5)
  world.send_to(goal)
  run_for(edit world, 4)
  expect (world.bird.place - goal).length() < 1 and world.clicks > 1
}

test "left alone, the bird finds its nest, and most of the walls that it paints are real" {
  set_time_limit(8m)
  var world = World(carving.carve(each(1, 18)))
  while world.homecoming is none and world.time() < 120 { world.step() }
  expect (world.homecoming?.percent_charted else 0) > 20

  walls = world.chart.arcs.filter(arc => not arc.is_ghost)
  real = walls.count(arc => world.layout.depths[grid.cell_at(arc.middle())].abs() < 3)
  expect real > 50 and real * 10 > walls.size * 7
}

test "left alone, the bird gets out from under a pillar's edge and goes on home" {
  set_time_limit(8m)
  var world = World(carving.carve(120))
  while world.homecoming is none and world.time() < 180 { world.step() }
  expect world.homecoming is not none
}

test "in real play, most steps hear no peak and paint nothing, and the rest paint their echoes" {
  set_time_limit(120s)
  var world = World(carving.carve(each(1, 2, 3))), loud_steps = 0
  for _ in 0..1200 {
    earlier = copy world.chart.arcs
    world.step()
    tick = world.ear.readings.size - 7
    echoes = world.ear.echoes.filter(echo => echo.tick == tick)
    expect world.chart.arcs == earlier + echoes.map(echo => Arc.of(echo, world.time()))
    if not echoes.is_empty() { loud_steps += 1 }

    // The way out to an arc and back is as far as a ripple goes in that time.
    for arc in world.chart.arcs[earlier.size..] {
      way_out = (arc.middle() - world.ear.origin).length()
      way_back = (world.ear.readings[tick].place - arc.middle()).length()
      expect (way_out + way_back - (F32(tick) + 0.5) * 0.657).abs() < 0.1
    }
  }

  expect 30 < loud_steps < 120
}

test "at its nest, the bird stops clicking and daylight spreads" {
  var world = World(layout_of(cave_of([hall]), nest: cell(150, 130)))
  world.send_to(world.nest())
  expect world.daylight() == 0
  run_for(edit world, 3)
  clicks = world.clicks
  run_for(edit world, 3)
  expect world.homecoming is not none and world.clicks == clicks and world.daylight() > 400
}

test "a guided bird that's staying put clicks only when it's asked to, and not twice at once" {
  var world = World(layout_of(cave_of([hall])))
  world.send_to(world.bird.place)
  run_for(edit world, 3)
  expect world.clicks == 1
  world.ask_for_click()
  world.ask_for_click()
  expect world.clicks == 2
}

// Keeps the bird at cave 1's start, clicking as fast as it can. It also returns an arc for each
// echo that the bird heard.
fn clicking_at_the_start(minutes: Int) -> (World, List<Arc>) {
  var world = World(carving.carve(1)), painted = List<Arc>()
  world.send_to(world.bird.place)
  for _ in 0..minutes * 60 * steps_per_second {
    world.ask_for_click()
    earlier = world.ear.echoes.size
    world.step()
    for echo in world.ear.echoes[earlier..] { painted.push(Arc.of(echo, world.time())) }
  }

  (world, painted)
}

test "after five minutes of clicking, the map still has every arc that was painted" {
  set_time_limit(8m)
  (world, painted) = clicking_at_the_start(minutes: 5)
  expect world.chart.arcs.size == 2694
  expect world.chart.arcs == painted
}

test "a map that was filled at the start still charts the flight home" {
  set_time_limit(30m)
  var world = clicking_at_the_start(minutes: 22).0
  set_off = world.time()
  world.let_go()
  while world.homecoming is none and world.time() < set_off + 120 { world.step() }
  homecoming = world.homecoming else panic("the bird isn't home")
  expect (homecoming.time - set_off - 91).abs() < 1
  expect world.chart.arcs.size == 4000
  expect world.chart.arcs.count(arc => arc.painted_at > set_off) >= 580
  expect homecoming.percent_charted == 65
}

// The bird flies along the east wall of a room, where `beyond` may be just one cell away.
fn chart_beside(beyond: [Box]) -> Chart {
  room = Box { left: 105, top: 100, right: 145, bottom: 190 }
  var world = World(layout_of(cave_of([room] + beyond)))
  world.send_to(shading.vec2(150, 180))
  run_for(edit world, 5)
  world.chart
}

test "a sealed chamber leaves no trace on the map, but one with a doorway does" {
  set_time_limit(120s)
  chamber = Box { left: 146, top: 110, right: 170, bottom: 180 }
  doorway = Box { left: 145, top: 130, right: 146, bottom: 150 }
  alone = chart_beside([])
  expect alone.arcs.size > 10
  expect chart_beside([chamber]) == alone
  expect chart_beside([chamber, doorway]).arcs.any(arc => (arc.middle().x - 170).abs() < 2)
}

// This also shows that real caves meet the conditions of `start_as_twins`.
test "a carved cave is mapped the same when its sealed chamber is filled in" {
  set_time_limit(120s)
  layout = carving.carve(each(1, 2, 3))
  filled = Layout(without_sealed_chamber(layout))
  sealed = grid.cell_at(layout.sealed_chamber)
  expect layout.cave.is_open(sealed) and not filled.cave.is_open(sealed)
  for at, distance in search.distances_from(layout.start, at => layout.cave.is_open(at)) {
    expect distance is none or layout.cave.carries[at] == filled.cave.carries[at]
  }

  var one = World(layout), other = World(filled)
  expect one.moths == other.moths
  run_for(edit one, 5)
  run_for(edit other, 5)
  expect one.chart.arcs.size > 10 and one.chart == other.chart
}

// ## Free play
// These figures pin whole flights. A sum of perches notices any change of path.

test "left alone in cave 1, the bird is home in 88 seconds, with 71 clicks, 12 moths and 61%" {
  set_time_limit(8m)
  var world = World(carving.carve(1)), perches = 0
  while world.homecoming is none and world.time() < 120 {
    world.step()
    perches += world.bird.perch
  }

  expect world.homecoming == Homecoming { time: 87.8, moths: 12, percent_charted: 61 }
  expect world.clicks == 71 and perches == 634_738_908
}

// In both of these caves, some moths had to be given other homes.
test "left alone in caves 18 and 219, the bird comes home with just these figures" {
  set_time_limit(8m)
  (number, seconds, clicks, arcs, moths, percent_charted) =
    each((18, "79.8", 64, 462, 14, 58), (219, "111.6", 90, 710, 12, 61))
  var world = World(carving.carve(number))
  while world.homecoming is none and world.time() < 120 { world.step() }
  expect world.homecoming == Homecoming { time: world.time(), moths, percent_charted }
  expect world.time().to_fixed(1) == seconds
  expect world.clicks == clicks and world.chart.arcs.size == arcs
}

test "in free play, a guided bird clicks freely, and keeps its moths however it hits the rock" {
  set_time_limit(4m)
  var world = World(carving.carve(1)), perches = 0
  goals = [(67.5, 202.5), (91.5, 196.5), (91.5, 100.0), (200.0, 178.5)]
  for (x, y) in goals[..] + goals {
    world.send_to(shading.vec2(F32(x), F32(y)))
    for step in 0..600 {
      if step % 250 == 0 { world.ask_for_click() }
      world.step()
      perches += world.bird.perch
    }
  }

  expect world.clicks == 37 and world.moths.caught.size == 2 and world.chart.arcs.size == 198
  expect perches == 395_866_314
}

// ## Rough play
// The proofs cover only the calls that return, so these look for panics, and for floats gone wrong.

const closet = Box { left: 120, top: 122, right: 143, bottom: 140 }

fn expect_sound(world: World) {
  expect closet.has(world.bird.perch)
    and (world.bird.place - grid.middle_of(world.bird.perch)).length() < 1
  expect world.bird.velocity.length() < 20 and (world.bird.facing.length() - 1).abs() < 0.01

  // The earliest echo has gone 8.2 cells, and the bird may have moved two cells each way meanwhile.
  expect world.chart.arcs.all(arc => 3.8 < arc.radius < 50 and 0 < arc.strength <= 1)
  expect world.chart.clearness.all(clearness => 0 <= clearness <= 1)
  expect world.bends_to_nest().all(bend => 0 < bend.x < grid.width and 0 < bend.y < grid.height)
}

// A drag can go on far outside the window.
type Input = point(x: i16, y: i16) | release | click
type Inputs = List<Input> where it.size <= 6

test "no input breaks a world" (inputs: Inputs) {
  set_time_limit(4m)
  play_roughly(inputs, is_hunt: false)
}

test "no input breaks a hunt" (inputs: Inputs) {
  set_time_limit(4m)
  play_roughly(inputs, is_hunt: true)
}

fn play_roughly(inputs: [Input], is_hunt: Bool) {
  var world = World(layout_of(cave_of([closet])), is_hunt: is_hunt)
  for input in inputs {
    match input {
      :point(x, y) => world.send_to(world.bird.place + shading.vec2(F32(x), F32(y)))
      :release => {
        world.give_up_hunt()
        world.let_go()
      }
      :click => world.ask_for_click()
    }

    for _ in 0..steps_to_draw_breath { world.step() }
    expect_sound(world)
  }
}

test "a wall that's barely clear of the bird gets an arc of under five cells, in its place" {
  var world = World(layout_of(cave_of([closet])))
  for way in [shading.vec2(0, 9), shading.vec2(9, 0)] {
    world.send_to(world.bird.place + way)
    for _ in 0..steps_to_draw_breath { world.step() }
  }

  world.ask_for_click()
  for _ in 0..steps_to_draw_breath { world.step() }
  nearest = world.chart.arcs.min_by(arc => arc.radius) else never
  expect nearest.radius < 5 and (nearest.middle().y - F32(closet.bottom)).abs() < 1
  expect_sound(world)
}

test "a bird can click as fast as it's able, while it presses into a corner" {
  set_time_limit(120s)
  var world = World(layout_of(cave_of([closet])))
  world.send_to(shading.vec2(-5000, -5000))
  for _ in 0..10 * steps_per_second {
    world.ask_for_click()
    world.step()
  }

  expect world.clicks == 30 and not world.chart.arcs.is_empty()
  expect_sound(world)
}
