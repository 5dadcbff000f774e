// Marks the bird's map against the real cave, once it's home. Nothing here goes back onto the map.
import ./carving { Layout }
import ./chart { Arc }
import ./grid { cell_count }
import ./search

// A piece of wall counts as charted if an arc passes within this many cells of it.
const tolerance: F32 = 2.5

// How much of the wall that sound can reach has been charted, from 0 to 100. Ghosts don't count.
pub fn percent_charted(layout: Layout, arcs: [Arc]) -> Int {
  inked = inked_cells(arcs)
  var walls = 0, charted = 0
  for cell, distance in search.distances_from(layout.start, cell => layout.cave.is_open(cell)) {
    if distance is none { continue }
    if grid.sides.all(side => layout.cave.is_open(cell + side)) { continue }
    walls += 1
    if inked[cell] { charted += 1 }
  }

  charted * 100 / walls
}

fn inked_cells(arcs: [Arc]) -> List<Bool> {
  var inked = List.filled(cell_count, false)
  for arc in arcs.filter(arc => not arc.is_ghost) {
    for cell in grid.cells_around(arc.middle(), arc.radius * arc.half_angle + tolerance) {
      place = grid.middle_of(cell)
      if arc.beyond(place).abs() <= tolerance and arc.sideways(place) <= 1 { inked[cell] = true }
    }
  }

  inked
}
