// The air that the bird has flown through. It's told only where the bird has been, and is never
// shown the cave.
import ./cave { bird_shape }
import ./grid { Cell, cell_count }

pub type Trail { squared_gaps: List<i8?> } where squared_gaps.size == cell_count

pub fn Trail.new(start: Cell) -> Trail {
  claim every cell in 0..cell_count { result.has(cell) == covers(start, cell) }

  var trail = Trail { squared_gaps: List<i8?>.filled(cell_count, none) }
  trail.add(start)
  trail
}

// The square of how near the bird's middle has come to a cell, or none if it never covered it.
pub fn Trail.squared_gap(self, cell: Cell) -> i8? { @squared_gaps[cell] }

pub fn Trail.has(self, cell: Cell) -> Bool { @squared_gap(cell) is not none }

pub fn Trail.add(edit self, perch: Cell) {
  claim @has_grown_from(old self, perch)

  for offset in bird_shape {
    (cell, gap) = (offset.from(perch), offset.x * offset.x + offset.y * offset.y)
    @squared_gaps[cell] = min(@squared_gaps[cell] else gap, gap)
  }
}

// ## The words that those claims use

// It has all that it had, and the cells under a bird at this perch, and nothing else.
pub spec fn Trail.has_grown_from(self, earlier: Trail, perch: Cell) -> Bool {
  every cell in 0..cell_count { @has(cell) == (earlier.has(cell) or covers(perch, cell)) }
}

pub spec fn covers(perch: Cell, cell: Cell) -> Bool {
  any offset in bird_shape { cell == offset.from(perch) }
}
