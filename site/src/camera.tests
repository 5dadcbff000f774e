test "pulled back, it shows the whole cave in a window of any shape" {
  aspect: F32 = each(0.45, 1.0, 1.6, 3.0)
  var camera = Camera(vec2(60, 60))
  for _ in 0..100 { camera.follow(vec2(60, 60), true, 1.0 / 60.0) }
  view = camera.view(aspect)
  beyond = view.top_left + view.size - whole_grid
  expect max(view.top_left.x, view.top_left.y) < 0.01 and min(beyond.x, beyond.y) > -0.01
  expect (view.size.x / view.size.y - aspect).abs() < 0.001
}

test "it catches up with the bird" {
  var camera = Camera(vec2(60, 60))
  for _ in 0..400 { camera.follow(vec2(200, 90), false, 1.0 / 60.0) }
  view = camera.view(1.6)
  expect (view.top_left + view.size / 2 - vec2(200, 90)).length() < 1
}
