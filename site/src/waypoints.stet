// A lattice that's coarser than the grid, so that the cheapest way across it is quick to find.
import shading { Vec2, vec2 }
import ./grid

// They're this many cells apart.
pub const spacing = 4
const columns = grid.width / spacing
const rows = grid.height / spacing
pub const waypoint_count = columns * rows

pub type Waypoint = Int where 0 <= it < waypoint_count

pub fn place_of(waypoint: Waypoint) -> Vec2 {
  (vec2(F32(waypoint % columns), F32(waypoint / columns)) + 0.5) * spacing
}

pub fn nearest(place: Vec2) -> Waypoint {
  at = place / spacing
  at.y.to_int_clamped(0, rows - 1) * columns + at.x.to_int_clamped(0, columns - 1)
}

data Visit { waypoint: Waypoint, cost: F32 }

fn is_cheaper(a: Visit, b: Visit) -> Bool { a.cost < b.cost }

// Searches out from the goal, by Dijkstra's method, until it gets to `start`. The result gives the
// next waypoint after each one that it reached.
pub fn ways_to(goal: Waypoint, start: Waypoint, toll_at: fn(Waypoint) -> F32) -> List<Waypoint?> {
  var onward = List<Waypoint?>.filled(waypoint_count, none)
  var costs = List<F32>.filled(waypoint_count, 1e30), frontier = Heap<Visit>()
  costs[goal] = 0
  frontier.push(Visit { waypoint: goal, cost: 0 }, is_cheaper)
  while frontier.pop(is_cheaper) is some(visit) and visit.waypoint != start {
    if visit.cost > costs[visit.waypoint] { continue }
    toll = toll_at(visit.waypoint)
    for (x, y) in moves {
      (column, row) = (visit.waypoint % columns + x, visit.waypoint / columns + y)
      if not (0 <= column < columns and 0 <= row < rows) { continue }
      (next, cost) = (row * columns + column, visit.cost + toll * F32(x * x + y * y).sqrt())
      if cost >= costs[next] { continue }
      (costs[next], onward[next]) = (cost, visit.waypoint)
      frontier.push(Visit { waypoint: next, cost }, is_cheaper)
    }
  }

  onward
}

const moves: List<(Int, Int)> = [
  (1, 0), (1, 1), (0, 1), (-1, 1), (-1, 0), (-1, -1), (0, -1), (1, -1),
]
