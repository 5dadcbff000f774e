// Searches the grid outward from a cell. Each move goes to one of the four cells beside the last.
import ./grid { Cell, cell_count, sides, width }

// How many moves it takes to reach each cell through those that pass, or none if there's no way.
pub fn distances_from(start: Cell, passes: fn(Cell) -> Bool) -> List<Int?> {
  claim result.size == cell_count and result[start] is not none
  claim every cell in 0..cell_count {
    if result[cell] is not none {
      (cell == start or passes(cell)) and has_spread(result, cell, passes)
    }
  }

  // Each answer leads back to the start.
  claim counts_up_from(result, start, passes)

  var distances = List<Int?>.filled(cell_count, none), frontier = Deque<(Cell, Int)>()
  distances[start] = 0
  frontier.push_back((start, 0))
  while frontier.pop_front() is some((cell, distance)) {
    invariant every other in 0..cell_count {
      if distances[other] is not none {
        has_spread(distances, other, passes)
          or any waiting in frontier.items() { waiting.0 == other }
      }
    }

    invariant every waiting in frontier.items() {
      distances[waiting.0] == waiting.1 and waiting.1 >= 0
    }

    for k, side in sides {
      invariant every waiting in frontier.items() {
        distances[waiting.0] == waiting.1 and waiting.1 >= 0
      }

      invariant distances[cell] == distance
      invariant every other in 0..cell_count {
        if distances[other] is not none { other == start or passes(other) }
      }

      invariant every other in 0..cell_count {
        if distances[other] is not none and other != cell {
          has_spread(distances, other, passes)
            or any waiting in frontier.items() { waiting.0 == other }
        }
      }

      invariant every done in 0..k { is_settled(distances, cell + sides[done], passes) }

      next = Cell.of(cell + side) else continue
      if distances[next] is not none or not passes(next) { continue }
      distances[next] = distance + 1
      frontier.push_back((next, distance + 1))
    }
  }

  distances
}

// Following a search's answers back, one move at a time, gives a way from the start.
pub proof fn leads_back(
  distances: [Int?],
  start: Cell,
  at: Int,
  moves: Int,
  passes: fn(Cell) -> Bool,
) {
  require counts_up_from(distances, start, passes) and is_at(distances, at, moves)
  claim has_way(start, at, moves, passes)
  decreases moves

  if moves > 0 {
    back = moves - 1
    if is_at(distances, at - 1, back) { leads_back(distances, start, at - 1, back, passes) }
    if is_at(distances, at + 1, back) { leads_back(distances, start, at + 1, back, passes) }
    if is_at(distances, at - width, back) { leads_back(distances, start, at - width, back, passes) }
    if is_at(distances, at + width, back) { leads_back(distances, start, at + width, back, passes) }
  }
}

// ## The words that those claims use

// There's a way here from the start in this many moves, each to a cell that's beside the last and
// that passes.
pub spec fn has_way(start: Cell, at: Int, moves: Int, passes: fn(Cell) -> Bool) -> Bool {
  if moves <= 0 { return at == start }
  Cell.of(at) is some(cell)
    and passes(cell)
    and (has_way(start, at - 1, moves - 1, passes)
      or has_way(start, at + 1, moves - 1, passes)
      or has_way(start, at - width, moves - 1, passes)
      or has_way(start, at + width, moves - 1, passes))
}

// Each cell that was reached, but the start, is one move further than a cell beside it.
spec fn counts_up_from(distances: [Int?], start: Cell, passes: fn(Cell) -> Bool) -> Bool {
  distances.size == cell_count and every cell in 0..cell_count {
    if distances[cell] is some(far) {
      if far <= 0 { cell == start } else { passes(cell) and has_beside(distances, cell, far - 1) }
    }
  }
}

spec fn has_beside(distances: [Int?], cell: Int, far: Int) -> Bool {
  is_at(distances, cell + 1, far)
    or is_at(distances, cell - 1, far)
    or is_at(distances, cell + width, far)
    or is_at(distances, cell - width, far)
}

spec fn is_at(distances: [Int?], cell: Int, far: Int) -> Bool {
  0 <= cell < distances.size and distances[cell] == far
}

// The search has gone on from this cell to each neighbor that passes.
spec fn has_spread(distances: [Int?], cell: Int, passes: fn(Cell) -> Bool) -> Bool {
  is_settled(distances, cell + 1, passes)
    and is_settled(distances, cell - 1, passes)
    and is_settled(distances, cell + width, passes)
    and is_settled(distances, cell - width, passes)
}

spec fn is_settled(distances: [Int?], cell: Int, passes: fn(Cell) -> Bool) -> Bool {
  not (0 <= cell < min(cell_count, distances.size) and passes(cell)) or distances[cell] is not none
}
