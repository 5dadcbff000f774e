// The bird's map. It takes nothing but echoes, which only the ear can make, and is never shown the
// cave.
import shading { Vec2, smoothstep }
import ./ear { Echo }
import ./grid { Cell, cell_count }

// A long stay in one cave would otherwise slow the drawing without limit.
const most_arcs = 4000

// A full map forgets where it's most crowded, which is judged by squares of this many cells a side.
// They're numbered in rows from the top left.
const square_side = 16
const squares_across = grid.width / square_side
const square_count = squares_across * (grid.height / square_side)

type Square = Int where 0 <= it < square_count

// An arc runs this far to each side of its echo, in cells, unless it would curl around the bird.
const arc_reach: F32 = 9
const widest_angle: F32 = 0.6

// A piece of the circle on which an echo's source lies. It spans `half_angle` radians to each side
// of `direction`.
pub data Arc {
  center: Vec2,
  direction: Vec2,
  radius: F32,
  half_angle: F32,
  strength: F32,
  is_ghost: Bool,
  painted_at: F32,
}

pub fn Arc.of(echo: Echo, time: F32) -> Arc {
  Arc {
    center: echo.center,
    direction: echo.direction(),
    radius: echo.distance(),
    half_angle: min(arc_reach / echo.distance(), widest_angle),
    strength: echo.strength,
    is_ghost: echo.is_double,
    painted_at: time,
  }
}

pub fn Arc.middle(self) -> Vec2 { @center + @direction * @radius }

// The square that its middle is in, or the nearest one if that's off the grid.
fn Arc.square(self) -> Square {
  cell = grid.cell_at(@middle())
  cell / grid.width / square_side * squares_across + cell % grid.width / square_side
}

// How far a place is beyond the arc's circle. It's negative on the bird's side.
pub fn Arc.beyond(self, place: Vec2) -> F32 { (place - @center).length() - @radius }

// How far round the arc a place is: 0.0 in line with its middle, and 1.0 with either end.
pub fn Arc.sideways(self, place: Vec2) -> F32 {
  offset = place - @center
  @direction.cross(offset).abs().atan2(@direction.dot(offset)) / @half_angle
}

// `clearness` goes from 0.0 toward 1.0 as more echoes show that a cell is open air.
pub type Chart { pub readonly arcs: List<Arc>, pub readonly clearness: List<F32> }
  where clearness.size == cell_count
  claim @arcs.size <= most_arcs
  claim every pub method { @has_kept(old self) }

pub fn Chart.new() -> Chart { Chart { arcs: [], clearness: List.filled(cell_count, 0) } }

pub fn Chart.paint_all(edit self, echoes: [Echo], time: F32) {
  claim if echoes.is_empty() { identical(self, old self) }
  claim every arc in @arcs {
    (any kept in old @arcs { identical(arc, kept) })
      or any echo in echoes { identical(arc, Arc.of(echo, time)) }
  }

  // Each echo gets an arc, and one arc goes for each that there's no room for.
  claim @arcs.size == min(old @arcs.size + echoes.size, 4000)

  for echo in echoes { @paint(echo, time) }
}

pub fn Chart.paint(edit self, echo: Echo, time: F32) {
  // It adds this echo's arc and no other.
  claim @arcs.last() is some(newest) and identical(newest, Arc.of(echo, time))
  claim every arc in @arcs {
    identical(arc, Arc.of(echo, time)) or any earlier in old @arcs { identical(arc, earlier) }
  }

  // It loses no arc until it has 4,000, and then just the one that's first to go.
  claim if old @arcs.size < 4000 {
    identical(@arcs, old @arcs + [Arc.of(echo, time)])
  } else {
    any gone in 0..4000 {
      is_first_to_go(old @arcs, gone)
        and identical(@arcs, (old @arcs).swap_removed(gone) + [Arc.of(echo, time)])
    }
  }

  // A square that has eight arcs or fewer never loses one.
  claim every square in 0..square_count {
    before = crowd(old @arcs, square)
    before > 8 or crowd(@arcs, square) == before + Int(Arc.of(echo, time).square() == square)
  }

  arc = Arc.of(echo, time)
  if @arcs.size >= most_arcs { @arcs.swap_remove(first_to_go(@arcs)) }
  @arcs.push(arc)
  if not arc.is_ghost { @clear_up_to(arc) }
}

// The position of the faintest arc in the most crowded squares, or the earliest of several.
fn first_to_go(arcs: [Arc]) -> Int {
  proved require not arcs.is_empty()
  claim 0 <= result < arcs.size and is_first_to_go(arcs, result)
  claim arcs.size <= 8 * square_count or crowd(arcs, arcs[result].square()) > 8 by {
    fit_in_squares(arcs, square_count, crowd(arcs, arcs[result].square()))
  }

  squares = arcs.map(arc => arc.square())
  var crowds = List.filled(square_count, 0)
  for k, square in squares {
    invariant every other in 0..square_count { crowds[other] == crowd(arcs[..k], other) }

    crowds[square] += 1
  }

  var first = 0
  for k, arc in arcs {
    invariant every done in 0..k {
      crowds[squares[done]] < crowds[squares[first]]
        or (crowds[squares[done]] == crowds[squares[first]]
          and not arcs[done].fades_before(arcs[first]))
    }

    (here, most) = (crowds[squares[k]], crowds[squares[first]])
    if here > most or (here == most and arc.fades_before(arcs[first])) { first = k }
  }

  first
}

fn Arc.fades_before(self, other: Arc) -> Bool {
  if @strength == other.strength {
    @painted_at < other.painted_at
  } else {
    @strength < other.strength
  }
}

// The echo came straight back, so the wedge between the bird and the arc is open.
fn Chart.clear_up_to(edit self, arc: Arc) {
  halfway = arc.center.mix(arc.middle(), 0.5)
  for cell in grid.cells_around(halfway, arc.radius / 2 + arc_reach) {
    place = grid.middle_of(cell)
    if arc.beyond(place) > 0 { continue }
    share = smoothstep(0, -3, arc.beyond(place)) * smoothstep(1.2, 0.2, arc.sideways(place))
    @clearness[cell] += (1 - @clearness[cell]) * share * min(0.15 + arc.strength, 0.6)
  }
}

// ## The words that those claims use

// The map never shrinks, and until it's full, it begins with all the arcs that it had before. No
// square is ever thinned to fewer than eight.
pub spec fn Chart.has_kept(self, earlier: Chart) -> Bool {
  @arcs.size >= earlier.arcs.size
    and (@arcs.size == 4000 or identical(@arcs[..earlier.arcs.size], earlier.arcs[..]))
    and every square in 0..square_count {
      crowd(@arcs, square) >= min(crowd(earlier.arcs, square), 8)
    }
}

spec fn crowd(arcs: [Arc], square: Int) -> Int { arcs.count(arc => arc.square() == square) }

// No square has more arcs than this one's. In those that have as many, no arc is fainter, or as
// faint and earlier.
spec fn is_first_to_go(arcs: [Arc], at: Int) -> Bool {
  require 0 <= at < arcs.size

  (arc, most) = (arcs[at], crowd(arcs, arcs[at].square()))
  every other in arcs {
    is_fainter = other.strength < arc.strength
      or (other.strength == arc.strength and other.painted_at < arc.painted_at)
    crowd(arcs, other.square()) < most or (crowd(arcs, other.square()) == most and not is_fainter)
  }
}

// If no square has more than `most` arcs, the first few squares hold only so many between them.
proof fn fit_in_squares(arcs: [Arc], squares: Int, most: Int) {
  require 0 <= squares <= square_count and most >= 0
  require every arc in arcs { crowd(arcs, arc.square()) <= most }
  claim arcs.count(arc => arc.square() < squares) <= squares * most

  if squares > 0 { fit_in_squares(arcs, squares - 1, most) }
}
