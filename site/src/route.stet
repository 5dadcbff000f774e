// A route is a list of places, with a straight leg from each to the next.
import shading { Vec2 }

// A short cut may be this much riskier, since the faintest hint of rock isn't worth a bend.
const slack: F32 = 2

// Where a route still has to bend, once it takes the longest short cuts that are no riskier.
// `risk_at` is the risk of going one cell at a place.
pub fn bends(route: [Vec2], risk_at: fn(Vec2) -> F32) -> List<Vec2> {
  require route.size >= 2

  var so_far: List<F32> = [0]
  for k in 1..route.size {
    so_far.push(so_far[k - 1] + risk_of_leg(route[k - 1], route[k], risk_at))
  }

  last = route.size - 1
  var kept = List<Vec2>(), from = 0
  while from < last {
    var to = last
    while to > from + 1 {
      if risk_of_leg(route[from], route[to], risk_at) <= so_far[to] - so_far[from] + slack { break }
      to -= 1
    }

    if to < last { kept.push(route[to]) }
    from = to
  }

  kept
}

// It tries at least one place in every two cells.
fn risk_of_leg(from: Vec2, to: Vec2, risk_at: fn(Vec2) -> F32) -> F32 {
  length = (to - from).length()
  pieces = (length / 2).ceil().to_int() else never
  var risk: F32 = 0
  for k in 0..pieces {
    risk += risk_at(from.mix(to, (F32(k) + 0.5) / F32(pieces))) * (length / F32(pieces))
  }

  risk
}
