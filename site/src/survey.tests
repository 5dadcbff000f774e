import shading { direction }
import ./cave { Cave }
import ./test_caves { Box, cell, layout_of }

// A round chamber, with a second that's sealed off from it.
fn round_chamber() -> Layout {
  middle = grid.middle_of(cell(130, 130))
  sealed = Box { left: 300, top: 20, right: 400, bottom: 200 }
  layout_of(Cave(at => (grid.middle_of(at) - middle).length() < 30 or sealed.has(at)))
}

// Each arc is an eighth of a circle.
fn ring(eighths: Int, radius: F32, is_ghost: Bool = false) -> List<Arc> {
  List.filled_by(eighths, k => Arc {
    center: grid.middle_of(cell(130, 130)),
    direction: direction(F32(k) * 0.7854),
    radius,
    half_angle: 0.393,
    strength: 1,
    is_ghost,
    painted_at: 0,
  })
}

test "arcs on the wall count, and the sealed chamber's wall is left out" {
  expect percent_charted(round_chamber(), ring(8, 30)) == 100
  expect 49 <= percent_charted(round_chamber(), ring(4, 30)) <= 51
}

test "ghosts, and arcs that miss the wall, count for nothing" {
  expect percent_charted(round_chamber(), ring(8, 30, is_ghost: true)) == 0
  expect percent_charted(round_chamber(), ring(8, 24) + ring(8, 35)) == 0
}
