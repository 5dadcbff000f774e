test "pulled back, it shows the whole cave in a window of any shape" {
  aspect: F32 = each(0.45, 1.0, 1.6, 3.0)
  var camera = Camera(vec2(60, 60))
  for _ in 0..100 { camera.follow(vec2(60, 60), true, 1.0 / 60.0) }
  view = camera.view(aspect)
  beyond = view.top_left + view.size - whole_grid
  expect max(view.top_left.x, view.top_left.y) < 0.01 and min(beyond.x, beyond.y) > -0.01
  expect (view.size.x / view.size.y - aspect).abs() < 0.001
}

test "it catches up with the bird" {
  var camera = Camera(vec2(60, 60))
  for _ in 0..400 { camera.follow(vec2(200, 90), false, 1.0 / 60.0) }
  view = camera.view(1.6)
  expect (view.top_left + view.size / 2 - vec2(200, 90)).length() < 1
}

fn pulled_back_from(bird: Vec2) -> Camera {
  var camera = Camera(vec2(224, 128))
  camera.follow(bird, true, 1.5)
  camera
}

test "pulled back, it has the bird in the clearing and all of the grid in view, wherever they are" (
  perch: grid.Cell,
  shape: u8,
  top: u8,
  bottom: u8,
) {
  bird = grid.middle_of(perch)
  clearing = Clearing.between(F32(top) / 512, 1 - F32(bottom) / 512)
  view = pulled_back_from(bird).view(0.3 + F32(shape) / 64, clearing: clearing)
  expect view.top_left.y + clearing.top * view.size.y < bird.y - 17.9
  expect view.top_left.y + clearing.bottom * view.size.y > bird.y + 17.9

  beyond = view.top_left + view.size - whole_grid
  expect max(view.top_left.x, view.top_left.y) < 0.01 and min(beyond.x, beyond.y) > -0.01
}

test "pulled back, it stays still while the bird is well inside the clearing, or only bounces" {
  clearing = Clearing { top: 0.22, bottom: 0.73 }
  centered = (whole_grid / 2, whole_grid.y * 1.2)
  expect pulled_back_from(vec2(60, F32(each(70, 128, 175)))).whole_cave(2, clearing) == centered

  var camera = pulled_back_from(vec2(60, 230))
  before = camera.whole_cave(2, clearing)
  camera.follow(vec2(60, 228), true, 0.1)
  expect camera.whole_cave(2, clearing) == before and before != centered
}

test "pulled back, it stays centered in a window that the words all but fill" {
  clearing = Clearing.between(0.45, 0.5)
  camera = pulled_back_from(vec2(60, F32(each(8, 247))))
  expect camera.whole_cave(2, clearing).0 == whole_grid / 2
}
