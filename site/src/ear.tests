import ./test_caves { Box, cave_of, echoes_in, hall }

fn is_near(echo: Echo, x: F32, y: F32) -> Bool { (echo.spot - shading.vec2(x, y)).length() < 2 }

test "with no wall in earshot, there's no echo" { expect echoes_in(cave_of([hall])).is_empty() }

test "a wall gives one echo, from its nearest point" {
  gap = each(6, 8, 15, 30, 45)
  echoes = echoes_in(cave_of([Box { ..hall, right: 130 + gap }]))
  expect echoes.size == 1
  expect is_near(echoes[0], F32(130 + gap), 130.5) and not echoes[0].is_double
}

test "two walls at the same distance are told apart" {
  echoes = echoes_in(cave_of([Box { ..hall, top: 101, bottom: 160 }]))
  expect echoes.size == 2
  expect echoes.any(echo => is_near(echo, 130.5, 101))
  expect echoes.any(echo => is_near(echo, 130.5, 160))
}

test "a bird that flies on after its click still puts the wall in its place" {
  drift = each(shading.vec2(0.15, 0), shading.vec2(-0.15, 0), shading.vec2(0, 0.15))
  echoes = echoes_in(cave_of([Box { ..hall, right: 160 }]), drift: drift)
  expect not echoes.is_empty()
  expect echoes.all(echo => (echo.spot.x - 160).abs() < 2)
}

test "in a corridor, a ripple that bounces off both walls makes ghosts inside the rock" {
  echoes = echoes_in(cave_of([Box { ..hall, left: 120, right: 148 }]))
  expect echoes.filter(echo => not echo.is_double).size == 2

  // It has gone twice the corridor's width, so it seems to come from 28 cells away.
  expect echoes.any(echo => echo.is_double and is_near(echo, 158.5, 130.5))
  expect echoes.any(echo => echo.is_double and is_near(echo, 102.5, 130.5))
}
