// Moths for the chicks. They flutter unseen in the chambers until a ripple shakes them, and follow
// the bird once it has caught them.
import shading { Vec2, direction, saturate }
import ./air { Air }
import ./carving { Layout }
import ./grid
import ./haunts { flutter }

const catching_distance: F32 = 5.5

// A ripple with this much pressure lights a moth fully.
const startling_pressure: F32 = F32(air.click_pressure) / 22

// `glow` goes from 0.0 to 1.0. A moth `is_noticed` once it has glowed brightly.
pub data Moth {
  haunt: Vec2,
  place: Vec2,
  phase: F32,
  glow: F32 = 0,
  is_noticed: Bool = false,
  has_escaped: Bool = false,
}

// `caught` is in the order in which they trail behind the bird.
pub type Moths { pub readonly free: List<Moth>, pub readonly caught: List<Moth> = [] }

pub fn Moths.new(layout: Layout) -> Moths {
  claim result.ever_caught() == 0
  claim every moth in result.free { haunts.can_be_fetched(layout, moth.haunt) }

  Moths {
    free: haunts.choose(layout)
      .map(haunt => Moth { haunt: haunt.place, place: haunt.place, phase: haunt.phase }),
  }
}

pub fn Moths.count(self) -> Int { @free.size + @caught.size }

// How many different moths have been caught, including any that have escaped since.
pub fn Moths.ever_caught(self) -> Int { @caught.size + @free.count(moth => moth.has_escaped) }

pub fn Moths.step(edit self, around: Air, bird: Vec2, time: F32, seconds: F32) {
  // A moth is either free or caught, and none is ever lost.
  claim @count() == old @count()

  // At most one is caught, and goes to the end of the line. It only counts if it's the first time.
  claim if @caught.size == old @caught.size {
    identical(@caught, old @caught) and @ever_caught() == old @ever_caught()
  } else {
    @caught.last() is some(latest)
      and identical(@caught, old @caught + [latest])
      and (any moth in old @free { latest.is_same_as(moth) })
      and @ever_caught() == old @ever_caught() + Int(not latest.has_escaped)
  }

  claim every moth in @free {
    any earlier in old @free { moth.is_same_as(earlier) }
  }

  @react(@pressures(around, time), bird, time, seconds)
}

// The pressure on each free moth, which is all that they get from the air.
pub fn Moths.pressures(self, around: Air, time: F32) -> List<Int> {
  @free.map(moth => around.pressure(grid.cell_at(moth.place_at(time))))
}

fn Moths.react(edit self, pressures: [Int], bird: Vec2, time: F32, seconds: F32) {
  for k, edit moth in @free { moth.flutter_in(pressures[k], time, seconds) }
  if @free.find_where(moth => (moth.place - bird).length() < catching_distance) is some(k) {
    @caught.push(Moth { ..@free.remove(k), glow: 1 })
  }
}

// The moth that was caught last, if there is one, is at once back where it lived, unlit.
pub fn Moths.free_latest(edit self, time: F32) {
  claim @count() == old @count() and @ever_caught() == old @ever_caught()
  claim if (old @caught).last() is some(latest) {
    identical(@caught + [latest], old @caught)
      and @free.last() is some(freed)
      and identical(@free, old @free + [freed])
      and freed.is_same_as(Moth { ..latest, has_escaped: true })
      and identical(freed.place, latest.place_at(time))
      and freed.glow == 0
  } else {
    identical(self, old self)
  }

  moth = @caught.pop() else return
  @free.push(Moth {
    haunt: moth.haunt,
    place: moth.place_at(time),
    phase: moth.phase,
    has_escaped: true,
  })
}

// The caught moths trail after `head` in a line.
pub fn Moths.follow(edit self, head: Vec2, seconds: F32) {
  claim identical(@free, old @free) and @caught.size == old @caught.size
  claim every k, moth in @caught { moth.is_same_as(old @caught[k]) }

  var leader = head, gap: F32 = 6
  for edit moth in @caught {
    slack = leader - moth.place
    moth.place += slack.normalize_or_zero() * (max(slack.length() - gap, 0) * seconds * 9)
    moth.glow = max(moth.glow - seconds * 1.3, 0)
    (leader, gap) = (moth.place, 2)
  }
}

// It may have moved, or changed its glow.
spec fn Moth.is_same_as(self, other: Moth) -> Bool {
  identical(@haunt, other.haunt) and @has_escaped == other.has_escaped
}

fn Moth.place_at(self, time: F32) -> Vec2 {
  beat = time + @phase
  @haunt + (direction(beat * 0.7) * 0.65 + direction(beat * -2.3) * 0.35) * flutter
}

fn Moth.flutter_in(edit self, pressure: Int, time: F32, seconds: F32) {
  @place = @place_at(time)
  shaken = F32(pressure.abs()) / startling_pressure
  @glow = max(@glow - seconds * 0.3, saturate(shaken).powi(2))
  if @glow > 0.6 { @is_noticed = true }
}

// Where the nearest moth that has been noticed is now.
pub fn Moths.quarry(self, bird: Vec2) -> Vec2? {
  @free.filter(moth => moth.is_noticed).min_by(moth => (moth.haunt - bird).length())?.place
}
