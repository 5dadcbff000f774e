// A route is a list of places, with a straight leg from each to the next.
import shading { Vec2 }

// A short cut may be this much riskier, since the faintest hint of rock isn't worth a bend.
const slack: F32 = 2

// Where a route still has to bend, once it has been pulled taut. `risk_at` is the risk of going one
// cell at a place.
pub fn bends(route: [Vec2], risk_at: fn(Vec2) -> F32) -> List<Vec2> {
  require route.size >= 2

  // A short cut runs on past the corner that it clears, so more are then taken from the other end.
  outward = with_short_cuts(route, risk_at)
  taut = with_short_cuts(dots(outward, 4) + [route[0]], risk_at).reversed()
  taut.filter(place => place != route[0] and place != route[route.size - 1])
}

// From each place that it keeps, it takes the longest short cut that's no riskier.
fn with_short_cuts(route: [Vec2], risk_at: fn(Vec2) -> F32) -> List<Vec2> {
  var so_far: List<F32> = [0]
  for k in 1..route.size {
    so_far.push(so_far[k - 1] + risk_of_leg(route[k - 1], route[k], risk_at))
  }

  last = route.size - 1
  var kept: List<Vec2> = [route[0]], from = 0
  while from < last {
    var to = last
    while to > from + 1 {
      if risk_of_leg(route[from], route[to], risk_at) <= so_far[to] - so_far[from] + slack { break }
      to -= 1
    }

    kept.push(route[to])
    from = to
  }

  kept
}

// It tries at least one place in every two cells.
fn risk_of_leg(from: Vec2, to: Vec2, risk_at: fn(Vec2) -> F32) -> F32 {
  length = (to - from).length()
  pieces = (length / 2).ceil().to_int() else never
  var risk: F32 = 0
  for k in 0..pieces {
    risk += risk_at(from.mix(to, (F32(k) + 0.5) / F32(pieces))) * (length / F32(pieces))
  }

  risk
}

// Places along a route, from its end back to its start, that are at most `gap` apart. Each leg's
// are measured from its far end, so that they stay still while the route's start moves along it.
pub fn dots(route: [Vec2], gap: F32) -> List<Vec2> {
  require gap > 0

  var places = List<Vec2>()
  for k in reverse 1..route.size {
    back = route[k - 1] - route[k]
    for n in 0..((back.length() / gap).ceil().to_int() else never) {
      places.push(route[k] + back.normalize_or_zero() * (F32(n) * gap))
    }
  }

  places
}
