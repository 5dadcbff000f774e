// Which cells are rock, and which are open to the air.
import ./grid { Cell, cell_count, width }

// A cell's carry is how much of a flow through it survives a tick, in 256ths. Air drags along a
// wall, which keeps a tunnel from ringing for long. These are bytes and not a variant's cases,
// because the page reads them all several times in each frame.
pub const rock: u8 = 0
const beside_rock: u8 = 190
const open_air: u8 = 252

pub type Cave { pub readonly carries: List<u8> } where carries.size == cell_count
  claim every cell in 0..cell_count {
    if grid.is_on_border(cell) { @carries[cell] == rock }
  }

// The border of the grid is always rock, so that the cave is closed.
pub fn Cave.new(is_hollow: fn(Cell) -> Bool) -> Cave {
  claim every cell in 0..cell_count {
    result.is_open(cell) == (is_hollow(cell) and not grid.is_on_border(cell))
  }

  hollow = List.filled_by(cell_count, cell => is_hollow(cell))
  Cave { carries: List.filled_by(cell_count, cell => carry_at(hollow, cell)) }
}

fn carry_at(hollow: [Bool], cell: Cell) -> u8 {
  require hollow.size == cell_count

  if grid.is_on_border(cell) or not hollow[cell] { return rock }
  is_clear = hollow[cell - 1] and hollow[cell + 1] and hollow[cell - width] and hollow[cell + width]
  if is_clear { open_air } else { beside_rock }
}

pub fn Cave.is_open(self, cell: Int) -> Bool { 0 <= cell < cell_count and @carries[cell] != rock }

// A bird covers the cells whose middles are within this distance of its own cell's.
pub const bird_radius = 4

pub data Offset { x: i8, y: i8 }

pub const bird_shape: List<Offset> = disc(bird_radius)

fn disc(radius: i8) -> List<Offset> {
  var offsets = List<Offset>()
  for y in -radius..=radius {
    for x in -radius..=radius {
      if x * x + y * y <= radius * radius { offsets.push(Offset { x, y }) }
    }
  }

  offsets
}

pub fn Offset.from(self, cell: Cell) -> Int { cell + Int(@y) * width + Int(@x) }

// Whether a bird can be at this cell without touching rock.
pub fn Cave.has_room(self, cell: Cell) -> Bool {
  bird_shape.all(offset => @is_open(offset.from(cell)))
}
