fn run_for(edit world: World, seconds: Int) {
  for _ in 0..seconds * 60 { world.step() }
}

test "the bird flies where it's sent, and clicks on the way" {
  var world = World(carving.carve(1))
  goal = world.bird.place + shading.vec2(12, 5)
  world.send_to(goal)
  run_for(edit world, 4)
  expect (world.bird.place - goal).length() < 1 and world.clicks > 1
}
