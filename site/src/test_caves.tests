// Plain caves whose echoes can be worked out by hand.
import ./cave { Cave }
import ./grid { Cell, width }

// It covers the columns from `left` up to `right`, and the rows from `top` up to `bottom`.
pub data Box { left: Int, top: Int, right: Int, bottom: Int }

pub fn Box.has(self, cell: Cell) -> Bool {
  @left <= cell % width < @right and @top <= cell / width < @bottom
}

pub fn cell(x: Int, y: Int) -> Cell { y * width + x }

pub fn cave_of(rooms: [Box], pillars: [Box] = []) -> Cave {
  Cave(at => rooms.any(room => room.has(at)) and not pillars.any(pillar => pillar.has(at)))
}

pub const hall = Box { left: 20, top: 20, right: 241, bottom: 241 }
