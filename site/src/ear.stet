// Picks out echoes from the pressure that reaches the bird after a click. It's never shown the
// cave, only what the bird feels and where the bird is.
import shading { Vec2 }
import ./air { click_pressure, ripple_speed }
import ./bearings { bearing_count, is_silent }
import ./cave

// It listens for this long after a click, which is enough for a wall some 50 cells away.
pub const listening_ticks = 150

// Until this tick, the click itself drowns out everything else.
const first_clear_tick = 12

// An echo has to stand out from the sound of this many ticks before and after it.
const margin = 6

// The grid slows fine ripples a little, and those are what the bird hears best.
const echo_speed: F32 = ripple_speed * 0.96

// Sound spreads as it goes, so this is compared with an echo's power times its age in ticks.
const faintest_echo: Int = click_pressure * click_pressure / 2

// An echo that seems to come from `spot`. Every place whose distance from `center` is about the
// same would have taken as long to answer. `strength` is over 0.0 and at most 1.0. A double echo is
// one that follows a louder one from the same side, so it has probably bounced more than once.
pub type Echo {
  pub readonly center: Vec2,
  pub readonly spot: Vec2,
  pub readonly strength: F32,
  pub readonly is_double: Bool,
  pub readonly tick: Int,
}

pub fn Echo.distance(self) -> F32 { (@spot - @center).length() }

pub fn Echo.direction(self) -> Vec2 { (@spot - @center).normalize_or_zero() }

// What was felt in one tick: the power from each bearing, and the pressure at the bird's middle.
pub data Reading { place: Vec2, powers: List<Int>, pressure: Int }
  where powers.size == bearing_count

// The record of one click, which was made at `origin`.
pub type Ear {
  pub readonly origin: Vec2,
  pub readonly readings: List<Reading> = [],
  pub readonly echoes: List<Echo> = [],
}
  // There's no echo unless some pressure has reached the bird.
  claim @echoes.is_empty() or any reading in @readings { not is_silent(reading.powers) }
  // Each echo is dated by a tick at which a peak of sound reached the bird.
  claim every echo in @echoes { had_peak(@readings, echo.tick) }

pub fn Ear.new(origin: Vec2) -> Ear { Ear { origin } }

pub fn Ear.is_listening(self) -> Bool { @readings.size < listening_ticks }

// Takes in the pressures before and after a tick, and returns any echoes that are now clear.
pub fn Ear.hear(edit self, place: Vec2, before: [Int], after: [Int]) -> List<Echo> {
  require before.size == cave.bird_shape.size and after.size == before.size
  claim if old @has_felt_nothing() and is_silent(before) and is_silent(after) {
    @has_felt_nothing()
  }

  claim if @has_felt_nothing() { result.is_empty() }

  // It records just what it's given, and leaves its earlier readings alone.
  claim identical(@origin, old @origin)
  claim if old @is_listening() {
    @readings.last() is some(reading)
      and identical(@readings, old @readings + [reading])
      and identical(reading.place, place)
      and reading.powers == bearings.powers(before, after)
  } else {
    identical(self, old self)
  }

  // It reports each peak of sound once, as soon as that's clear, and nothing else.
  claim result.is_empty() == not (old @is_listening() and @has_new_peak())
  claim result.is_empty()
    or result.size == peak_count(@readings, @readings.size - 1 - margin, bearing_count)
  claim every echo in result { echo.tick == @readings.size - 1 - margin }
  claim identical(@echoes, old @echoes + result)

  if not @is_listening() { return [] }
  powers = bearings.powers(before, after)
  @readings.push(Reading { place, powers, pressure: after[after.size / 2] })

  tick = @readings.size - 1 - margin
  if tick < first_clear_tick { return [] }
  found = @peaks(tick).map(bearing => @echo(tick, bearing))
  @echoes.extend(found)
  found
}

pub spec fn Ear.has_felt_nothing(self) -> Bool {
  every reading in @readings { is_silent(reading.powers) }
}

// Whether the latest reading shows that there was a peak, a moment ago.
pub spec fn Ear.has_new_peak(self) -> Bool { had_peak(@readings, @readings.size - 1 - margin) }

// The click itself doesn't count.
spec fn had_peak(readings: [Reading], tick: Int) -> Bool {
  first_clear_tick <= tick < readings.size - margin
    and any bearing in 0..bearing_count { is_peak(readings, tick, bearing) }
}

// How many of the first `bearings_tried` bearings had a peak at this tick.
spec fn peak_count(readings: [Reading], tick: Int, bearings_tried: Int) -> Int {
  require margin <= tick < readings.size - margin and 0 <= bearings_tried <= bearing_count

  if bearings_tried == 0 { return 0 }
  last = bearings_tried - 1
  peak_count(readings, tick, last) + (if is_peak(readings, tick, last) { 1 } else { 0 })
}

// A peak is loud for its age. Nothing just before it, just after it or beside it is louder, and no
// sound from elsewhere swamps it.
spec fn is_peak(readings: [Reading], tick: Int, bearing: Int) -> Bool {
  require margin <= tick < readings.size - margin and 0 <= bearing < bearing_count

  power = readings[tick].powers[bearing]
  power * tick >= faintest_echo and every near in tick - margin..=tick + margin {
    (every other in readings[near].powers { other / 5 <= power })
      and every beside in bearing - 1..=bearing + 1 {
        readings[near].powers[beside.floor_mod(bearing_count)] <= power
      }
  }
}

// Bearings wrap around.
fn Ear.power(self, tick: Int, bearing: Int) -> Int {
  @readings[tick].powers[bearing.floor_mod(bearing_count)]
}

// The bearings from which an echo came at this tick. A loud echo spills into other bearings, so
// whatever has under a fifth of its power is ignored.
fn Ear.peaks(self, tick: Int) -> List<Int> {
  proved require first_clear_tick <= tick and tick == @readings.size - 1 - margin
  claim result.is_empty() or not is_silent(@readings[tick].powers)
  claim result.is_empty() == not had_peak(@readings, tick)
  claim result.size == peak_count(@readings, tick, bearing_count)

  var loudest = 0, peaks = List<Int>()
  for reading in @readings[tick - margin..] { loudest = max(loudest, reading.powers.max() else 0) }
  prove every near in tick - margin..=tick + margin {
    every other in @readings[near].powers { other <= loudest }
  }

  prove loudest == 0 or any near in tick - margin..=tick + margin {
    any other in @readings[near].powers { other == loudest }
  }

  for bearing, power in @readings[tick].powers {
    invariant peaks.size == peak_count(@readings, tick, bearing)
    invariant peaks.size > 0 or every done in 0..bearing { not is_peak(@readings, tick, done) }

    is_loud = power * tick >= faintest_echo and power >= loudest / 5
    if is_loud and @is_summit(tick, bearing) { peaks.push(bearing) }
  }

  peaks
}

fn Ear.is_summit(self, tick: Int, bearing: Int) -> Bool {
  proved require margin <= tick < @readings.size - margin and 0 <= bearing < bearing_count
  claim result == every near in tick - margin..=tick + margin {
    every beside in bearing - 1..=bearing + 1 {
      @readings[near].powers[beside.floor_mod(bearing_count)] <= @readings[tick].powers[bearing]
    }
  }

  for other_tick in tick - margin..=tick + margin {
    for other_bearing in bearing - 1..=bearing + 1 {
      if @power(other_tick, other_bearing) > @power(tick, bearing) { return false }
    }
  }

  true
}

fn Ear.echo(self, tick: Int, bearing: Int) -> Echo {
  (left, peak, right) =
    (@power(tick, bearing - 1), @power(tick, bearing), @power(tick, bearing + 1))

  // The top of a parabola through these three gives the bearing more finely.
  shift = F32(right - left) / F32(max(2 * peak - left - right, 1)) / 2
  place = @readings[tick].place
  spot = turning_point(@origin, place, bearings.toward(F32(bearing) + shift), tick)
  strength = min((F32(peak * tick) / F32(faintest_echo)).sqrt() / 9, 1)
  echo = Echo { center: @origin.mix(place, 0.5), spot, strength, is_double: false, tick }
  Echo { ..echo, is_double: @echoes.any(earlier => earlier.hides(echo)) }
}

// Where a ripple turned back, if it left `origin` and reached `place` from `direction`. The bird
// has flown on since it clicked, so the way out and the way back aren't the same length.
fn turning_point(origin: Vec2, place: Vec2, direction: Vec2, tick: Int) -> Vec2 {
  (journey, flown) = ((F32(tick) + 0.5) * echo_speed, place - origin)
  way_back = (journey * journey - flown.length_squared()) / (2 * (journey + flown.dot(direction)))
  place + direction * way_back
}

fn Echo.hides(self, later: Echo) -> Bool {
  later.distance() > @distance() + 5
    and @direction().dot(later.direction()) > 0.7
    and @strength > later.strength * 0.7
}
