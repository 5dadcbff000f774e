import shading { Vec2, vec2 }
import ./carving
import ./world { World }

fn hunt_in_cave_1() -> World { World(carving.carve(1), is_hunt: true) }

fn fly(edit world: World, goal: Vec2, seconds: Int) {
  world.send_to(goal)
  for _ in 0..seconds * steps_per_second { world.step() }
}

fn knocks(world: World) -> Int { world.hunt?.knocks else panic("it isn't a hunt") }

test "a hunt has twelve clicks, and with none left the bird still flies, and earns two by a moth" {
  set_time_limit(4m)
  var world = hunt_in_cave_1()
  expect world.clicks_left() == 11
  for _ in 0..10 * steps_per_second {
    world.ask_for_click()
    world.step()
  }

  expect world.bird.place == vec2(61.5, 178.5) and world.clicks == 12 and world.clicks_left() == 0

  // Asking again doesn't even restart the ear.
  before = copy world.ear
  world.ask_for_click()
  expect world.ear == before

  fly(edit world, vec2(67.5, 202.5), 5)
  expect world.moths.caught.size == 1 and world.clicks_left() == 2 and world.clicks == 12
}

test "a knock frees the latest moth, which gives no more clicks when it's caught again" {
  set_time_limit(4m)
  var world = hunt_in_cave_1()
  haunt = vec2(91.5, 196.5)
  fly(edit world, vec2(67.5, 202.5), 5)
  fly(edit world, haunt, 5)
  expect world.moths.caught.size == 2 and world.clicks_left() == 15

  map = copy world.chart
  world.send_to(vec2(91.5, 100))
  while knocks(world) == 0 and world.time() < 15 { world.step() }
  expect (world.time() - 12).abs() < 0.25
  expect world.moths.caught.size == 1 and world.clicks_left() == 15 and world.chart == map
  freed = world.moths.free.first_where(moth => moth.haunt == haunt) else panic("it isn't free")
  expect (freed.place - haunt).length() <= 5 and freed.glow == 0

  fly(edit world, haunt, 6)
  expect world.moths.caught.size == 2 and knocks(world) == 1 and world.clicks_left() == 15
}

test "a bird that keeps pushing at a wall is knocked every two seconds" {
  set_time_limit(4m)
  var world = hunt_in_cave_1(), times = List<Text>()
  world.send_to(vec2(200, 178.5))
  for _ in 0..8 * steps_per_second {
    world.step()
    if knocks(world) > times.size { times.push(world.time().to_fixed(1)) }
  }

  expect times == ["2.7", "4.7", "6.7"] and knocks(world) == 3
  expect world.moths.caught.is_empty() and world.clicks_left() == 11
}

test "a touch is a knock from exactly two seconds after the last knock, whatever came between" {
  var hunt = Hunt()
  expect hunt.touch_rock(1)
  expect not hunt.touch_rock(2) and not hunt.touch_rock(240)
  expect hunt.touch_rock(241) and hunt.knocks == 2
}
