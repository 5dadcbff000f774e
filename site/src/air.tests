import ./test_caves { Box, cave_of, cell, hall }

// The most pressure that a cell feels in the next ticks, and the tick at which it does.
fn peak_at(edit air: Air, place: Cell, ticks: Int) -> (Int, Int) {
  var peak = (0, 0)
  for tick in 1..=ticks {
    air.tick()
    if air.pressure(place) > peak.0 { peak = (air.pressure(place), tick) }
  }

  peak
}

test "a click piles up a surplus under the bird" {
  var air = Air(cave_of([hall]))
  air.click(cell(130, 130))
  (surplus, _) = peak_at(edit air, cell(130, 130), 4)
  expect click_pressure / 2 < surplus < click_pressure * 2
}

test "a ripple goes at its speed in every direction" {
  (x, y) = each((25, 0), (0, -25), (-15, 20))
  var near = Air(cave_of([hall]))
  near.click(cell(130, 130))
  var far = copy near
  (_, sooner) = peak_at(edit near, cell(130 + x, 130 + y), 130)
  (_, later) = peak_at(edit far, cell(130 + 3 * x, 130 + 3 * y), 130)
  expect (F32(later - sooner) * ripple_speed - 50).abs() < 2.5
}

test "a ripple bends around a pillar, and comes out weaker" {
  pillar = Box { left: 145, top: 124, right: 157, bottom: 137 }
  var clear = Air(cave_of([hall])), blocked = Air(cave_of([hall], pillars: [pillar]))
  clear.click(cell(130, 130))
  blocked.click(cell(130, 130))
  (direct, _) = peak_at(edit clear, cell(175, 130), 100)
  (bent, _) = peak_at(edit blocked, cell(175, 130), 100)
  expect direct / 10 < bent < direct * 2 / 3
}

test "a wall one cell thick stops everything, however hard the bird clicks" {
  (near, far) = (Box { ..hall, right: 60, bottom: 60 }, Box { ..hall, left: 61, bottom: 60 })
  var air = Air(cave_of([near, far]))
  total = air.amounts.sum()
  for _ in 0..40 {
    for _ in 0..100 { air.click(cell(55, 40)) }
    air.tick()
  }

  expect air.amounts.sum() == total and air.amounts.all(amount => amount >= 0)
  expect air.pressure(cell(59, 40)) != 0
  for at in 0..cell_count { expect near.has(at) or air.pressure(at) == 0 }
}

test "the air settles after a click" {
  var air = Air(cave_of([Box { ..hall, right: 60, bottom: 60 }]))
  air.click(cell(33, 41))
  for _ in 0..700 { air.tick() }
  for at in 0..cell_count { expect air.pressure(at).abs() < click_pressure / 1000 }
}
