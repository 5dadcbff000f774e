// Finds how far each cell is from one of them, in moves from a cell to one beside it.
import ./grid { Cell, cell_count, sides, width }

// How many moves it takes to reach each cell through those that pass, or none if there's no way.
pub fn distances_from(start: Cell, passes: fn(Cell) -> Bool) -> List<Int?> {
  claim result.size == cell_count and result[start] is not none
  claim every cell in 0..cell_count {
    if result[cell] is not none {
      (cell == start or passes(cell)) and has_spread(result, cell, passes)
    }
  }

  // Each cell that it reaches, but the start, is one move further than a cell beside it.
  claim every cell in 0..cell_count {
    if result[cell] is some(far) {
      if far <= 0 { cell == start } else { passes(cell) and has_beside(result, cell, far - 1) }
    }
  }

  var distances = List<Int?>.filled(cell_count, none), frontier = Deque<(Cell, Int)>()
  distances[start] = 0
  frontier.push_back((start, 0))
  while frontier.pop_front() is some((cell, distance)) {
    invariant every other in 0..cell_count {
      if distances[other] is not none {
        has_spread(distances, other, passes)
          or any waiting in frontier.items() { waiting.0 == other }
      }
    }

    invariant every waiting in frontier.items() {
      distances[waiting.0] == waiting.1 and waiting.1 >= 0
    }

    for k, side in sides {
      invariant every waiting in frontier.items() {
        distances[waiting.0] == waiting.1 and waiting.1 >= 0
      }

      invariant distances[cell] == distance
      invariant every other in 0..cell_count {
        if distances[other] is not none { other == start or passes(other) }
      }

      invariant every other in 0..cell_count {
        if distances[other] is not none and other != cell {
          has_spread(distances, other, passes)
            or any waiting in frontier.items() { waiting.0 == other }
        }
      }

      invariant every done in 0..k { is_settled(distances, cell + sides[done], passes) }

      next = Cell.of(cell + side) else continue
      if distances[next] is not none or not passes(next) { continue }
      distances[next] = distance + 1
      frontier.push_back((next, distance + 1))
    }
  }

  distances
}

// ## The words that those claims use

pub spec fn has_beside(distances: [Int?], cell: Int, far: Int) -> Bool {
  is_at(distances, cell + 1, far)
    or is_at(distances, cell - 1, far)
    or is_at(distances, cell + width, far)
    or is_at(distances, cell - width, far)
}

pub spec fn is_at(distances: [Int?], cell: Int, far: Int) -> Bool {
  0 <= cell < distances.size and distances[cell] == far
}

// The search has gone on from this cell to each neighbor that passes.
spec fn has_spread(distances: [Int?], cell: Int, passes: fn(Cell) -> Bool) -> Bool {
  is_settled(distances, cell + 1, passes)
    and is_settled(distances, cell - 1, passes)
    and is_settled(distances, cell + width, passes)
    and is_settled(distances, cell - width, passes)
}

spec fn is_settled(distances: [Int?], cell: Int, passes: fn(Cell) -> Bool) -> Bool {
  not (0 <= cell < min(cell_count, distances.size) and passes(cell)) or distances[cell] is not none
}
