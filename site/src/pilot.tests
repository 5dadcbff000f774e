const start: Vec2 = vec2(102, 102)
const goal: Vec2 = vec2(202, 102)

fn wall_ahead(is_ghost: Bool) -> Arc {
  Arc {
    center: start,
    direction: vec2(1, 0),
    radius: 14,
    half_angle: 0.6,
    strength: 1,
    is_ghost,
    painted_at: 0,
  }
}

test "with nothing on its map, it heads straight for the goal" {
  expect Pilot().steer(Chart(), start, goal) == start + vec2(12, 0)
  expect Pilot().steer(Chart(), goal - vec2(5, 0), goal) == goal
}

test "it steers around a wall that it has heard, but not around a ghost" {
  is_ghost = each(true, false)
  var pilot = Pilot()
  pilot.heed(wall_ahead(is_ghost))
  expect (pilot.steer(Chart(), start, goal).y == start.y) == is_ghost
}

test "it steers around rock that it has brushed against" {
  var pilot = Pilot()
  pilot.bump(start + vec2(6, 0), vec2(1, 0))
  expect (pilot.steer(Chart(), start, goal).y - start.y).abs() >= 8
}
