fn run_for(edit world: World, seconds: Int) {
  for _ in 0..seconds * 60 { world.step() }
}

test "the bird flies where it's sent, and clicks on the way" {
  var world = World(carving.carve(1))
  goal = world.bird.place + shading.vec2(12, 5)
  world.send_to(goal)
  run_for(edit world, 4)
  expect (world.bird.place - goal).length() < 1 and world.clicks > 1
}

test "left alone, the bird finds its nest, and most of the walls that it paints are real" {
  set_time_limit(120s)
  var world = World(carving.carve(each(1, 18)))
  while (world.bird.place - world.nest()).length() > 6 and world.time() < 120 { world.step() }
  expect world.time() < 120

  walls = world.chart.arcs.filter(arc => not arc.is_ghost)
  real = walls.count(arc => world.layout.depths[grid.cell_at(arc.middle())].abs() < 3)
  expect real > 50 and real * 10 > walls.size * 7
}
