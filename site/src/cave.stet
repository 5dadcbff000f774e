// Which cells are rock, and which are open to the air.
import ./grid { Cell, cell_count, width }

// A cell's carry is how much of a flow through it survives a tick, in 256ths. Air drags along a
// wall, which keeps a tunnel from ringing for long. These are bytes and not a variant's cases,
// because the page reads them all several times in each frame.
pub const rock: u8 = 0
const beside_rock: u8 = 190
const open_air: u8 = 252

pub type Cave { pub readonly carries: List<u8> } where carries.size == cell_count
  claim every cell in 0..cell_count {
    if grid.is_on_border(cell) { @carries[cell] == rock }
  }

// The border of the grid is always rock, so that the cave is closed.
pub fn Cave.new(is_hollow: fn(Cell) -> Bool) -> Cave {
  claim every cell in 0..cell_count {
    result.is_open(cell) == (is_hollow(cell) and not grid.is_on_border(cell))
  }

  hollow = List.filled_by(cell_count, cell => is_hollow(cell))
  Cave { carries: List.filled_by(cell_count, cell => carry_at(hollow, cell)) }
}

fn carry_at(hollow: [Bool], cell: Cell) -> u8 {
  require hollow.size == cell_count

  if grid.is_on_border(cell) or not hollow[cell] { return rock }
  is_clear = hollow[cell - 1] and hollow[cell + 1] and hollow[cell - width] and hollow[cell + width]
  if is_clear { open_air } else { beside_rock }
}

pub fn Cave.is_open(self, cell: Int) -> Bool { 0 <= cell < cell_count and @carries[cell] != rock }

// A bird covers the cells whose middles are within this distance of its own cell's.
pub const bird_radius = 4

pub data Offset { x: i8, y: i8 }

pub const bird_shape: List<Offset> = disc(bird_radius)

fn disc(radius: i8) -> List<Offset> {
  var offsets = List<Offset>()
  for y in -radius..=radius {
    for x in -radius..=radius {
      if x * x + y * y <= radius * radius { offsets.push(Offset { x, y }) }
    }
  }

  offsets
}

pub fn Offset.from(self, cell: Cell) -> Int { cell + Int(@y) * width + Int(@x) }

// Whether a bird can be at this cell without touching rock.
pub fn Cave.has_room(self, cell: Cell) -> Bool {
  claim result == every y in -bird_radius..=bird_radius {
    every x in -bird_radius..=bird_radius {
      if x * x + y * y <= bird_radius * bird_radius { @is_open(cell + y * width + x) }
    }
  }

  bird_shape.all(offset => @is_open(offset.from(cell)))
}

// Each cell under a bird, or none if it couldn't move there. That's all that it learns by touch.
pub fn Cave.room_under(self, perch: Cell) -> List<Cell?> {
  claim result.size == bird_shape.size
  claim every k, offset in bird_shape { result[k] == @if_roomy(offset.from(perch)) }

  bird_shape.map(offset => @if_roomy(offset.from(perch)))
}

fn Cave.if_roomy(self, at: Int) -> Cell? {
  cell = try Cell.of(at)
  if @has_room(cell) { cell } else { none }
}

// `part` has a Bool for each cell, which says whether it's included. It's walled off if it's all
// open air, and has nothing beside it but more of itself, or rock.
pub spec fn Cave.walls_off(self, part: [Bool]) -> Bool {
  part.size == cell_count and every cell in 0..cell_count {
    if part[cell] {
      @is_open(cell)
        and @holds(part, cell + 1)
        and @holds(part, cell - 1)
        and @holds(part, cell + width)
        and @holds(part, cell - width)
    }
  }
}

pub spec fn Cave.holds(self, part: [Bool], cell: Int) -> Bool {
  not @is_open(cell) or part.get(cell) == true
}

pub spec fn Cave.surrounds_bird(self, part: [Bool], perch: Cell) -> Bool {
  @walls_off(part) and part[perch] and @has_room(perch)
}

// A bird that fits at a cell is wholly in the same part as that cell.
pub proof fn Cave.holds_bird(self, part: [Bool], perch: Cell, x: Int, y: Int) {
  require @surrounds_bird(part, perch)
  require x.abs() <= bird_radius and y.abs() <= bird_radius
  require x * x + y * y <= bird_radius * bird_radius
  claim part.get(perch + y * width + x) == true
  decreases x.abs() + y.abs()

  if x > 0 {
    @holds_bird(part, perch, x - 1, y)
  } else if x < 0 {
    @holds_bird(part, perch, x + 1, y)
  } else if y > 0 {
    @holds_bird(part, perch, x, y - 1)
  } else if y < 0 {
    @holds_bird(part, perch, x, y + 1)
  }
}

pub proof fn Cave.holds_shape(self, part: [Bool], perch: Cell) {
  require @surrounds_bird(part, perch)
  claim every offset in bird_shape { part.get(offset.from(perch)) == true } by {
    @holds_bird(part, perch, offset.x, offset.y)
  }
}
