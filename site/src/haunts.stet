// Chooses where a cave's moths live, and proves that the bird can fetch each of them.
import random
import shading { Vec2 }
import ./carving { Layout }
import ./grid { Cell }
import ./search

const moths_per_chamber = 2

// A moth stays within this many cells of its haunt.
pub const flutter: F32 = 5

// The way to a moth keeps further than this from the nest, which would end a hunt.
const nest_berth: F32 = 12

// `phase` keeps its moth out of step with the others.
pub data Haunt { place: Vec2, phase: F32 }

pub fn choose(layout: Layout) -> List<Haunt> {
  claim every haunt in result { can_be_fetched(layout, haunt.place) }

  flights = flights_past_nest(layout)
  var rng = random.new(layout.nest), found = List<Haunt>()
  for middle in layout.chambers {
    invariant every haunt in found { flights[grid.cell_at(haunt.place)] is not none }

    haunts = grid.cells_around(middle, 38).filter(cell => is_good_haunt(layout, cell))
    chosen = rng.sample(haunts, min(moths_per_chamber, haunts.size))
    for cell in within_reach(chosen, haunts, flights) {
      found.push(Haunt { place: grid.middle_of(cell), phase: F32(rng.float()) * 100 })
    }
  }

  found
}

fn is_good_haunt(layout: Layout, cell: Cell) -> Bool {
  is_out_of_the_way = [layout.start, layout.nest].all(
    other => (grid.middle_of(other) - grid.middle_of(cell)).length() > 18
  )
  if not (is_out_of_the_way and -16 < layout.depths[cell] < -flutter - 5) { return false }

  // The depths are only rough, so the cave itself has to say that there's room to flutter.
  grid.cells_around(grid.middle_of(cell), flutter + 1).all(near => layout.cave.is_open(near))
}

// Swaps each chosen haunt that the bird can't fly to for another of the chamber's, if there's any.
// That's drawn by a generator of its own, so that it moves no other moth.
fn within_reach(chosen: [Cell], haunts: [Cell], flights: [Int?]) -> List<Cell> {
  proved require flights.size == grid.cell_count
  claim every cell in result { flights[cell] is not none }

  var spares = haunts.filter(cell => flights[cell] is not none and not chosen.has(cell))
  var kept = List<Cell>()
  for cell in chosen {
    if flights[cell] is not none {
      kept.push(cell)
    } else if not spares.is_empty() {
      kept.push(spares.swap_remove(random.new(cell).below(spares.size)))
    }
  }

  kept
}

// How many moves it takes to fly to each cell, or none if there's no way but by the nest.
fn flights_past_nest(layout: Layout) -> List<Int?> {
  claim result.size == grid.cell_count
  claim every cell in 0..grid.cell_count {
    if result[cell] is some(moves) { can_fly_to(layout, cell, moves) }
  } by {
    if result[cell] is some(moves) {
      search.leads_back(result, layout.start, cell, moves, at => is_safe(layout, at))
    }
  }

  nest = grid.middle_of(layout.nest)
  search.distances_from(layout.start, cell => {
    (grid.middle_of(cell) - nest).length() > nest_berth and layout.cave.has_room(cell)
  })
}

// ## The words that those claims use

// The bird can fly here from the start, without touching rock or coming near the nest.
pub spec fn can_be_fetched(layout: Layout, place: Vec2) -> Bool {
  any moves: Int { can_fly_to(layout, grid.cell_at(place), moves) }
}

spec fn can_fly_to(layout: Layout, cell: Cell, moves: Int) -> Bool {
  search.has_way(layout.start, cell, moves, at => is_safe(layout, at))
}

spec fn is_safe(layout: Layout, cell: Cell) -> Bool {
  layout.cave.has_room(cell) and (grid.middle_of(cell) - grid.middle_of(layout.nest)).length() > 12
}
