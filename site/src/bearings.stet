// Works out which way sound is coming from, by the pressures across the bird's body. A ripple from
// one side lays stripes of high and low pressure over it, and the way that they slide in a tick
// tells that side from the opposite one.
import math { tau }
import shading { Vec2, direction, vec2 }
import ./cave { bird_shape }

pub const bearing_count = 32

// A click's ripple turns through about this many radians in a cell.
const turn_per_cell: F32 = 0.75

// Bearings are numbered clockwise from the east, and may be fractional.
pub fn toward(bearing: F32) -> Vec2 { direction(bearing * F32(tau) / bearing_count) }

// The stripes that a ripple from one bearing would make, in two phases, in 256ths. They fade toward
// the bird's edge, so that a loud ripple isn't also heard from other bearings.
data Stripes { even: List<i32>, odd: List<i32> }

const stripes: List<Stripes> = List.filled_by(bearing_count, bearing => Stripes {
  even: pattern(bearing, 0),
  odd: pattern(bearing, F32(tau) / 4),
})

fn pattern(bearing: Int, phase: F32) -> List<i32> {
  bird_shape.map(offset => {
    at = vec2(F32(offset.x), F32(offset.y))
    wave = (at.dot(toward(F32(bearing))) * turn_per_cell - phase).cos()
    i32((wave * (1 - at.length_squared() / 25) * 256).round().to_int_clamped(-256, 256))
  })
}

// The power that comes from each bearing, given the pressures before and after a tick.
pub fn powers(before: [Int], after: [Int]) -> List<Int> {
  require before.size == bird_shape.size and after.size == bird_shape.size
  claim result.size == bearing_count
  claim if is_silent(before) and is_silent(after) { is_silent(result) }

  List.filled_by(bearing_count, bearing => power(stripes[bearing], before, after))
}

pub spec fn is_silent(levels: [Int]) -> Bool {
  every level in levels { level == 0 }
}

fn power(stripes_of_bearing: Stripes, before: [Int], after: [Int]) -> Int {
  claim if is_silent(before) and is_silent(after) { result == 0 }

  var even = 0, odd = 0
  for k in 0..before.size {
    // The rise is scaled to swing about as widely as the level does.
    (level, rise) = ((before[k] + after[k]) / 2, (after[k] - before[k]) * 5 / 4)
    even += level * stripes_of_bearing.even[k] - rise * stripes_of_bearing.odd[k]
    odd += level * stripes_of_bearing.odd[k] + rise * stripes_of_bearing.even[k]
  }

  (even / 256).pow(2) + (odd / 256).pow(2)
}
