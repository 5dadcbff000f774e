// The swiftlet's flight. It can't see, so it goes where it's sent, and brushes along any rock that
// it meets.
import math
import shading { Vec2, direction, mix, vec2 }
import ./cave { Cave, bird_shape }
import ./grid { Cell }

// In cells a second. It's much slower than a ripple, so that its echoes catch up with it.
pub const top_speed: F32 = 14

// How fast it springs back from rock that it has touched.
const rebound: F32 = 5

// `perch` is the cell that it clicks and listens from. `facing` has a length of 1, and `wingbeat`
// is an angle that goes round once for each flap.
pub type Bird {
  pub readonly perch: Cell,
  pub readonly place: Vec2,
  pub readonly velocity: Vec2 = Vec2.zero(),
  pub readonly facing: Vec2 = vec2(1, 0),
  pub readonly wingbeat: F32 = 0,
}
  // It's drawn at its place, which is always in the cell that it clicks and listens from.
  claim @perch == grid.cell_at(@place)

pub fn Bird.new(perch: Cell) -> Bird { Bird { perch, place: grid.middle_of(perch) } }

// Flies toward `goal` for a moment, and slows as it gets there. If it brushes against rock, this
// returns the direction of the rock.
pub fn Bird.fly(edit self, cave: Cave, goal: Vec2, seconds: F32) -> Vec2? {
  // A bird that's clear of the rock stays clear of it.
  claim if cave.has_room(old @perch) { cave.has_room(@perch) }

  // It only moves to a cell that it already covered, so it can't jump a wall.
  claim @perch == old @perch or any offset in bird_shape { @perch == offset.from(old @perch) }

  @fly_within(cave.room_under(@perch), goal, seconds)
}

// `room` has the cells that it may move to.
fn Bird.fly_within(edit self, room: [Cell?], goal: Vec2, seconds: F32) -> Vec2? {
  claim @perch == old @perch or room.has(@perch)

  way = goal - @place
  wanted = way.normalize_or_zero() * min(way.length() * 1.5, top_speed)
  @velocity = @velocity.mix(wanted, seconds * 6)
  @flap(seconds)

  ahead = @place + @velocity * seconds
  if @move_to(room, ahead) { return none }

  // It keeps its speed along the rock, so that it glances off and doesn't stick.
  away = way_out(room, @perch, grid.cell_at(ahead))
  _ = @move_to(room, vec2(ahead.x, @place.y)) or @move_to(room, vec2(@place.x, ahead.y))
  @velocity += away * max(rebound - @velocity.dot(away), 0)
  -away
}

// Returns false if there's no room there. It won't squeeze between two corners either, since it
// could hardly be steered back through them.
fn Bird.move_to(edit self, room: [Cell?], place: Vec2) -> Bool {
  perch = grid.cell_at(place)
  has_way_round = room.has(grid.cell_at(vec2(place.x, @place.y)))
    or room.has(grid.cell_at(vec2(@place.x, place.y)))
  if not (room.has(perch) and has_way_round) { return false }
  (@place, @perch) = (place, perch)
  true
}

// Points from a cell that's too near the rock toward those that aren't. In a narrow gap, most of
// those may be on the far side, where the bird can't follow, and then this points back to its
// perch.
fn way_out(room: [Cell?], perch: Cell, blocked: Cell) -> Vec2 {
  var sum = Vec2.zero()
  for cell in grid.cells_around(grid.middle_of(blocked), 2.5) {
    if room.has(cell) { sum += grid.middle_of(cell) - grid.middle_of(blocked) }
  }

  side = if sum.x.abs() > sum.y.abs() { vec2(sum.x, 0) } else { vec2(0, sum.y) }
  next = grid.cell_at(grid.middle_of(perch) + side.normalize_or_zero())
  if next != perch and room.has(next) { return sum.normalize_or_zero() }
  (grid.middle_of(perch) - grid.middle_of(blocked)).normalize_or_zero()
}

// It turns to face the way that it's going, and beats its wings fastest when it hovers.
fn Bird.flap(edit self, seconds: F32) {
  pace = @velocity.length() / top_speed
  turn = @facing.cross(@velocity).atan2(@facing.dot(@velocity))
  @facing = @facing.rotate(direction(turn * min(pace * 3, 1) * seconds * 7)).normalize_or_zero()
  @wingbeat = shading.modulo(@wingbeat + mix(24, 15, pace) * seconds, F32(math.tau))
}
