// Moths for the chicks. They flutter unseen in the chambers until a ripple shakes them, and follow
// the bird once it has caught them.
import random
import shading { Vec2, direction, saturate }
import ./air { Air }
import ./carving { Layout }
import ./grid { Cell, width }
import ./search

const moths_per_chamber = 2

// A moth stays within this many cells of its haunt.
const flutter: F32 = 5
const catching_distance: F32 = 5.5

// The way to a moth keeps further than this from the nest, which would end a hunt.
const nest_berth: F32 = 12

// A ripple with this much pressure lights a moth fully.
const startling_pressure: F32 = F32(air.click_pressure) / 22

// `glow` goes from 0.0 to 1.0. A moth `is_noticed` once it has glowed brightly.
pub data Moth {
  haunt: Vec2,
  place: Vec2,
  phase: F32,
  glow: F32 = 0,
  is_noticed: Bool = false,
  has_escaped: Bool = false,
}

// `caught` is in the order in which they trail behind the bird.
pub type Moths { pub readonly free: List<Moth>, pub readonly caught: List<Moth> = [] }

pub fn Moths.new(layout: Layout) -> Moths {
  claim result.ever_caught() == 0

  // The bird can fly to each one's haunt without touching rock or coming near the nest.
  claim every moth in result.free {
    any moves: Int { can_fly_to(layout, grid.cell_at(moth.haunt), moves) }
  }

  flights = flights_past_nest(layout)
  var rng = random.new(layout.nest), free = List<Moth>()
  for middle in layout.chambers {
    invariant every moth in free { flights[grid.cell_at(moth.haunt)] is not none }

    haunts = grid.cells_around(middle, 38).filter(cell => is_good_haunt(layout, cell))
    chosen = rng.sample(haunts, min(moths_per_chamber, haunts.size))
    for cell in within_reach(chosen, haunts, flights) {
      haunt = grid.middle_of(cell)
      free.push(Moth { haunt, place: haunt, phase: F32(rng.float()) * 100 })
    }
  }

  Moths { free }
}

// Swaps each chosen haunt that the bird can't fly to for another of the chamber's, if there's any.
// That's drawn by a generator of its own, so that it moves no other moth.
fn within_reach(chosen: [Cell], haunts: [Cell], flights: [Int?]) -> List<Cell> {
  proved require flights.size == grid.cell_count
  claim every cell in result { flights[cell] is not none }

  var spares = haunts.filter(cell => flights[cell] is not none and not chosen.has(cell))
  var kept = List<Cell>()
  for cell in chosen {
    if flights[cell] is not none {
      kept.push(cell)
    } else if not spares.is_empty() {
      kept.push(spares.swap_remove(random.new(cell).below(spares.size)))
    }
  }

  kept
}

// How many moves it takes to fly to each cell, or none if there's no way but by the nest.
fn flights_past_nest(layout: Layout) -> List<Int?> {
  claim result.size == grid.cell_count
  claim every cell in 0..grid.cell_count {
    if result[cell] is some(moves) { can_fly_to(layout, cell, moves) }
  } by {
    if result[cell] is some(moves) { leads_back(layout, result, cell, moves) }
  }

  nest = grid.middle_of(layout.nest)
  search.distances_from(layout.start, cell => {
    (grid.middle_of(cell) - nest).length() > nest_berth and layout.cave.has_room(cell)
  })
}

// The bird can get here from the start in this many moves, each to a cell beside the last.
spec fn can_fly_to(layout: Layout, at: Int, moves: Int) -> Bool {
  if moves <= 0 { return at == layout.start }
  is_safe(layout, at)
    and (can_fly_to(layout, at - 1, moves - 1)
      or can_fly_to(layout, at + 1, moves - 1)
      or can_fly_to(layout, at - width, moves - 1)
      or can_fly_to(layout, at + width, moves - 1))
}

spec fn is_safe(layout: Layout, at: Int) -> Bool {
  Cell.of(at) is some(cell)
    and layout.cave.has_room(cell)
    and (grid.middle_of(cell) - grid.middle_of(layout.nest)).length() > 12
}

// Following the search's answers back, one move at a time, gives a way from the start.
proof fn leads_back(layout: Layout, flights: [Int?], at: Int, moves: Int) {
  require flights.size == grid.cell_count and 0 <= at < grid.cell_count and flights[at] == moves
  require every cell in 0..grid.cell_count {
    if flights[cell] is some(far) {
      if far <= 0 {
        cell == layout.start
      } else {
        is_safe(layout, cell) and search.has_beside(flights, cell, far - 1)
      }
    }
  }

  claim can_fly_to(layout, at, moves)
  decreases moves

  if moves > 0 {
    if search.is_at(flights, at - 1, moves - 1) { leads_back(layout, flights, at - 1, moves - 1) }
    if search.is_at(flights, at + 1, moves - 1) { leads_back(layout, flights, at + 1, moves - 1) }
    if search.is_at(flights, at - width, moves - 1) {
      leads_back(layout, flights, at - width, moves - 1)
    }

    if search.is_at(flights, at + width, moves - 1) {
      leads_back(layout, flights, at + width, moves - 1)
    }
  }
}

fn is_good_haunt(layout: Layout, cell: Cell) -> Bool {
  is_out_of_the_way = [layout.start, layout.nest].all(
    other => (grid.middle_of(other) - grid.middle_of(cell)).length() > 18
  )
  if not (is_out_of_the_way and -16 < layout.depths[cell] < -flutter - 5) { return false }

  // The depths are only rough, so the cave itself has to say that there's room to flutter.
  grid.cells_around(grid.middle_of(cell), flutter + 1).all(near => layout.cave.is_open(near))
}

pub fn Moths.count(self) -> Int { @free.size + @caught.size }

// How many different moths have been caught, including any that have escaped since.
pub fn Moths.ever_caught(self) -> Int { @caught.size + @free.count(moth => moth.has_escaped) }

pub fn Moths.step(edit self, around: Air, bird: Vec2, time: F32, seconds: F32) {
  // A moth is either free or caught, and none is ever lost.
  claim @count() == old @count()

  // At most one is caught, and goes to the end of the line. It only counts if it's the first time.
  claim if @caught.size == old @caught.size {
    identical(@caught, old @caught) and @ever_caught() == old @ever_caught()
  } else {
    @caught.last() is some(latest)
      and identical(@caught, old @caught + [latest])
      and (any moth in old @free { latest.is_same_as(moth) })
      and @ever_caught() == old @ever_caught() + Int(not latest.has_escaped)
  }

  claim every moth in @free {
    any earlier in old @free { moth.is_same_as(earlier) }
  }

  @react(@pressures(around, time), bird, time, seconds)
}

// The pressure on each free moth, which is all that they get from the air.
pub fn Moths.pressures(self, around: Air, time: F32) -> List<Int> {
  @free.map(moth => around.pressure(grid.cell_at(moth.place_at(time))))
}

fn Moths.react(edit self, pressures: [Int], bird: Vec2, time: F32, seconds: F32) {
  for k, edit moth in @free { moth.flutter_in(pressures[k], time, seconds) }
  if @free.find_where(moth => (moth.place - bird).length() < catching_distance) is some(k) {
    @caught.push(Moth { ..@free.remove(k), glow: 1 })
  }
}

// The moth that was caught last, if there is one, is at once back where it lived, unlit.
pub fn Moths.free_latest(edit self, time: F32) {
  claim @count() == old @count() and @ever_caught() == old @ever_caught()
  claim if (old @caught).last() is some(latest) {
    identical(@caught + [latest], old @caught)
      and @free.last() is some(freed)
      and identical(@free, old @free + [freed])
      and freed.is_same_as(Moth { ..latest, has_escaped: true })
      and identical(freed.place, latest.place_at(time))
      and freed.glow == 0
  } else {
    identical(self, old self)
  }

  moth = @caught.pop() else return
  @free.push(Moth {
    haunt: moth.haunt,
    place: moth.place_at(time),
    phase: moth.phase,
    has_escaped: true,
  })
}

// The caught moths trail after `head` in a line.
pub fn Moths.follow(edit self, head: Vec2, seconds: F32) {
  claim identical(@free, old @free) and @caught.size == old @caught.size
  claim every k, moth in @caught { moth.is_same_as(old @caught[k]) }

  var leader = head, gap: F32 = 6
  for edit moth in @caught {
    slack = leader - moth.place
    moth.place += slack.normalize_or_zero() * (max(slack.length() - gap, 0) * seconds * 9)
    moth.glow = max(moth.glow - seconds * 1.3, 0)
    (leader, gap) = (moth.place, 2)
  }
}

// It may have moved, or changed its glow.
spec fn Moth.is_same_as(self, other: Moth) -> Bool {
  identical(@haunt, other.haunt) and @has_escaped == other.has_escaped
}

fn Moth.place_at(self, time: F32) -> Vec2 {
  beat = time + @phase
  @haunt + (direction(beat * 0.7) * 0.65 + direction(beat * -2.3) * 0.35) * flutter
}

fn Moth.flutter_in(edit self, pressure: Int, time: F32, seconds: F32) {
  @place = @place_at(time)
  shaken = F32(pressure.abs()) / startling_pressure
  @glow = max(@glow - seconds * 0.3, saturate(shaken).powi(2))
  if @glow > 0.6 { @is_noticed = true }
}

// Where the nearest moth that has been noticed is now.
pub fn Moths.quarry(self, bird: Vec2) -> Vec2? {
  @free.filter(moth => moth.is_noticed).min_by(moth => (moth.haunt - bird).length())?.place
}
