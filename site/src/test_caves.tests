// Plain caves whose echoes can be worked out by hand.
import shading { Vec2, vec2 }
import ./air { Air }
import ./carving { Layout, Sketch }
import ./cave { Cave }
import ./chart { Arc }
import ./ear { Ear, Echo }
import ./grid { Cell, width }
import ./search

// It covers the columns from `left` up to `right`, and the rows from `top` up to `bottom`.
pub data Box { left: Int, top: Int, right: Int, bottom: Int }

pub fn Box.has(self, cell: Cell) -> Bool {
  @left <= cell % width < @right and @top <= cell / width < @bottom
}

pub fn cell(x: Int, y: Int) -> Cell { y * width + x }

pub fn cave_of(rooms: [Box], pillars: [Box] = []) -> Cave {
  Cave(at => rooms.any(room => room.has(at)) and not pillars.any(pillar => pillar.has(at)))
}

pub const hall = Box { left: 20, top: 20, right: 241, bottom: 241 }

// It stands across the way east from (130, 130), 20 cells off.
pub const short_wall = Box { left: 150, top: 125, right: 152, bottom: 136 }

// Clicks at (130, 130), and listens while drifting by this much in each tick.
pub fn echoes_in(cave: Cave, drift: Vec2 = Vec2.zero()) -> List<Echo> {
  var air = Air(cave), place = grid.middle_of(cell(130, 130)), ear = Ear(place)
  air.click(cell(130, 130))
  while ear.is_listening() {
    place += drift
    perch = grid.cell_at(place)
    before = air.feel(perch)
    air.tick()
    _ = ear.hear(grid.middle_of(perch), before, air.feel(perch))
  }

  ear.echoes
}

// Its depths are true distances from the walls, as a carved cave's roughly are.
pub fn sketch_of(rooms: [Box], pillars: [Box] = []) -> Sketch {
  depths = List.filled_by(grid.cell_count, at => {
    place = grid.middle_of(at)
    var depth = rooms.map(room => room.distance(place)).min() else never
    for pillar in pillars { depth = max(depth, -pillar.distance(place)) }
    depth
  })

  Sketch { depths, start: cell(130, 130), nest: cell(130, 110) }
}

// It's negative inside.
pub fn Box.distance(self, place: Vec2) -> F32 {
  max(
    max(F32(@left) - place.x, place.x - F32(@right)),
    max(F32(@top) - place.y, place.y - F32(@bottom)),
  )
}

// The same cave, but with solid rock where its sealed chamber was.
pub fn without_sealed_chamber(layout: Layout) -> Sketch {
  is_near = search.distances_from(grid.cell_at(layout.sealed_chamber), at => layout.depths[at] < 3)
  depths = List<F32>.filled_by(grid.cell_count, at => if is_near[at] is none {
    layout.depths[at]
  } else {
    3
  })

  Sketch { depths, start: layout.start, nest: layout.nest, chambers: layout.chambers }
}

// The bird starts at (130, 130).
pub fn layout_of(cave: Cave, nest: Cell = cell(230, 230)) -> Layout {
  depths = List<F32>.filled_by(grid.cell_count, at => if cave.is_open(at) { -1 } else { 1 })
  Layout(Sketch { depths, start: cell(130, 130), nest })
}

// A loud arc, 14 cells from a place.
pub fn wall_east_of(place: Vec2, is_ghost: Bool) -> Arc {
  Arc {
    center: place,
    direction: vec2(1, 0),
    radius: 14,
    half_angle: 0.6,
    strength: 1,
    is_ghost,
    painted_at: 0,
  }
}
