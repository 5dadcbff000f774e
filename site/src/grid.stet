// The cave lies on a grid of square cells, which are numbered in rows from the top left. All
// distances are in cells, and a cell's middle is half a cell from its corner.
import shading { Vec2, vec2 }

pub const width = 448
pub const height = 256
pub const cell_count = width * height

pub type Cell = Int where 0 <= it < cell_count

// Adding these to a cell gives the four that are beside it, unless it's on the border.
pub const sides = [1, -1, width, -width]

pub fn is_on_border(cell: Cell) -> Bool {
  cell < width or cell >= cell_count - width or cell % width == 0 or cell % width == width - 1
}

pub fn middle_of(cell: Cell) -> Vec2 {
  claim cell_at(result) == cell by {
    // That's so of its column, and of its row.
    rounds_down(cell % width, width - 1)
    rounds_down(cell / width, height - 1)
  }

  vec2(F32(cell % width) + 0.5, F32(cell / width) + 0.5)
}

proof fn rounds_down(whole: Int, most: Int) {
  require 0 <= whole <= most < width
  claim (F32(whole) + 0.5).to_int_clamped(0, most) == whole
}

// A place that's off the grid gives the nearest cell on its border.
pub fn cell_at(place: Vec2) -> Cell {
  place.y.to_int_clamped(0, height - 1) * width + place.x.to_int_clamped(0, width - 1)
}

// The cells whose middles are within `radius` of a place.
pub fn cells_around(place: Vec2, radius: F32) -> List<Cell> {
  (first, last) = (cell_at(place - radius), cell_at(place + radius))
  var cells = List<Cell>()
  for row in first / width..=last / width {
    for column in first % width..=last % width {
      cell = row * width + column
      if (middle_of(cell) - place).length() <= radius { cells.push(cell) }
    }
  }

  cells
}

expect cells_around(middle_of(5000), 1) == [5000 - width, 4999, 5000, 5001, 5000 + width]
expect cells_around(middle_of(0), 1) == [0, 1, width]
expect cell_at(middle_of(5000)) == 5000
expect cell_at(vec2(-3, 999)) == cell_count - width
