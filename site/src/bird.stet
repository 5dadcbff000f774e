// The swiftlet's flight. It can't see, so it goes where it's sent, and brushes along any rock that
// it meets.
import math
import shading { Vec2, direction, mix, vec2 }
import ./cave { Cave }
import ./grid { Cell }

// In cells a second. It's much slower than a ripple, so that its echoes catch up with it.
pub const top_speed: F32 = 14

// When the way is blocked, it tries turning by each of these angles.
const swerves: [F32; _] = [0, 0.5, -0.5, 1, -1, 1.35, -1.35]

// `perch` is the cell that it clicks and listens from. `facing` has a length of 1, and `wingbeat`
// is an angle that goes round once for each flap.
pub type Bird {
  pub readonly perch: Cell,
  pub readonly place: Vec2,
  pub readonly velocity: Vec2 = Vec2.zero(),
  pub readonly facing: Vec2 = vec2(1, 0),
  pub readonly wingbeat: F32 = 0,
}

pub fn Bird.new(perch: Cell) -> Bird { Bird { perch, place: grid.middle_of(perch) } }

// Flies toward `goal` for a moment, and slows as it gets there. If it brushes against rock, this
// returns the direction that was blocked.
pub fn Bird.fly(edit self, cave: Cave, goal: Vec2, seconds: F32) -> Vec2? {
  // A bird that's clear of the rock stays clear of it.
  claim if cave.has_room(old @perch) { cave.has_room(@perch) }

  way = goal - @place
  wanted = way.normalize_or_zero() * min(way.length() * 1.5, top_speed)
  @velocity = @velocity.mix(wanted, seconds * 6)
  @flap(seconds)

  for swerve in swerves {
    place = @place + @velocity.rotate(direction(swerve)) * (swerve.cos() * seconds)
    perch = grid.cell_at(place)
    if cave.has_room(perch) {
      (@place, @perch) = (place, perch)
      return if swerve == 0 { none } else { @velocity.normalize() }
    }
  }

  @velocity.normalize()
}

// It turns to face the way that it's going, and beats its wings fastest when it hovers.
fn Bird.flap(edit self, seconds: F32) {
  pace = @velocity.length() / top_speed
  turn = @facing.cross(@velocity).atan2(@facing.dot(@velocity))
  @facing = @facing.rotate(direction(turn * min(pace * 3, 1) * seconds * 7)).normalize_or_zero()
  @wingbeat = shading.modulo(@wingbeat + mix(24, 15, pace) * seconds, F32(math.tau))
}
