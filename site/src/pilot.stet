// How the bird finds its own way when nobody guides it. It knows only its map and the rock that it
// has brushed against, so a gap in the map can lure it into a wall, and a ghost can turn it back.
import shading { Vec2, direction, smoothstep, vec2 }
import ./chart { Arc, Chart }
import ./ear { Echo }
import ./grid
import ./route
import ./trail { Trail }

// It plans over a lattice of waypoints that are this many cells apart.
const spacing = 4
const columns = grid.width / spacing
const rows = grid.height / spacing

type Waypoint = Int where 0 <= it < columns * rows

// It steers at the waypoint that's this many along its route, which rounds off the corners.
const look_ahead = 3

// What it believes of one waypoint. `suspicion` comes from echoes, and stops at 1.0 because they
// can mislead. `bruises` has no limit, so it will try every false wall before it gives up on a real
// one.
data Belief { suspicion: F32 = 0, bruises: F32 = 0 }

// Where it ran into rock, and how often it has since, until it gets `snag_radius` cells away.
data Snag { place: Vec2, bumps: Int = 0 }

const snag_radius = 10

// It gives up on a way after this many bumps, which take about two seconds.
const patience = 20

// Turning by this many radians again and again tries every side, and never the same way twice.
const golden_angle: F32 = 2.4

pub type Pilot { beliefs: List<Belief>, snag: Snag? = none } where beliefs.size == columns * rows

pub fn Pilot.new() -> Pilot { Pilot { beliefs: List.filled(columns * rows, Belief {}) } }

fn place_of(waypoint: Waypoint) -> Vec2 {
  (vec2(F32(waypoint % columns), F32(waypoint / columns)) + 0.5) * spacing
}

fn nearest(place: Vec2) -> Waypoint {
  at = place / spacing
  at.y.to_int_clamped(0, rows - 1) * columns + at.x.to_int_clamped(0, columns - 1)
}

// ## Learning

pub fn Pilot.heed_all(edit self, echoes: [Echo], time: F32) {
  for echo in echoes { @heed(Arc.of(echo, time)) }
}

// A wall needs a wide berth, and there's probably more rock behind it. Only an arc's middle is
// trusted, since its ends often reach across the mouth of a tunnel. From far off, the two sides of
// a mouth can even sound like one wall between them.
pub fn Pilot.heed(edit self, arc: Arc) {
  if arc.is_ghost { return }
  trust = arc.strength * smoothstep(50, 8, arc.radius)
  for waypoint, edit belief in @beliefs {
    offset = place_of(waypoint) - arc.middle()
    (behind, aside) = (offset.dot(arc.direction), offset.cross(arc.direction).abs())
    if aside > 10 { continue }
    share = smoothstep(-9, -2, behind) * smoothstep(18, 8, behind) * smoothstep(10, 3, aside)
    belief.suspicion = min(belief.suspicion + share * trust, 1)
  }
}

pub fn Pilot.bump(edit self, place: Vec2, toward_rock: Vec2) {
  snag = @snag else Snag { place }
  @snag = Snag { ..snag, bumps: snag.bumps + 1 }

  rock = place + toward_rock * 6
  for waypoint, edit belief in @beliefs {
    belief.bruises += smoothstep(9, 4, (place_of(waypoint) - rock).length())
  }
}

// ## Planning

// The place to fly toward for now, on the safest way that it knows to `goal`.
pub fn Pilot.steer(edit self, chart: Chart, place: Vec2, goal: Vec2) -> Vec2 {
  if @way_out_of_snag(place) is some(way) { return place + way * (look_ahead * spacing) }

  onward = ways_to(nearest(goal), nearest(place), at => @toll(chart, at))
  var waypoint = nearest(place)
  for _ in 0..look_ahead { waypoint = onward[waypoint] else return goal }
  place_of(waypoint)
}

// Where the safest way that it knows has to bend. Unlike steering, this leaves the pilot as it was,
// and takes the trail for open air, whatever the signs of rock there.
pub fn Pilot.bends(self, chart: Chart, trail: Trail, place: Vec2, goal: Vec2) -> List<Vec2> {
  onward = ways_to(nearest(goal), nearest(place), at => {
    2 - clearness_at(chart, at) + @risk_given(trail, chart, place_of(at))
  })

  var places: List<Vec2> = [place], waypoint = nearest(place)
  while onward[waypoint] is some(next) and next != nearest(goal) {
    places.push(place_of(next))
    waypoint = next
  }

  route.bends(places + [goal], at => @risk_given(trail, chart, at))
}

// The waypoints are too far apart to show the way out of a nook. So a bird that's getting nowhere
// sets its route aside, and tries one way after another until it's clear.
fn Pilot.way_out_of_snag(edit self, place: Vec2) -> Vec2? {
  Snag { place: snagged_at, bumps } = try @snag
  if (place - snagged_at).length() > snag_radius {
    @snag = none
    return none
  }

  if bumps < patience { none } else { direction(F32(bumps / patience) * golden_angle) }
}

data Visit { waypoint: Waypoint, cost: F32 }

fn is_cheaper(a: Visit, b: Visit) -> Bool { a.cost < b.cost }

// Searches out from the goal, by Dijkstra's method, until it gets to `start`. The result gives the
// next waypoint after each one that it reached.
fn ways_to(goal: Waypoint, start: Waypoint, toll_at: fn(Waypoint) -> F32) -> List<Waypoint?> {
  var onward = List<Waypoint?>.filled(columns * rows, none)
  var costs = List<F32>.filled(columns * rows, 1e30), frontier = Heap<Visit>()
  costs[goal] = 0
  frontier.push(Visit { waypoint: goal, cost: 0 }, is_cheaper)
  while frontier.pop(is_cheaper) is some(visit) and visit.waypoint != start {
    if visit.cost > costs[visit.waypoint] { continue }
    toll = toll_at(visit.waypoint)
    for (x, y) in moves {
      (column, row) = (visit.waypoint % columns + x, visit.waypoint / columns + y)
      if not (0 <= column < columns and 0 <= row < rows) { continue }
      (next, cost) = (row * columns + column, visit.cost + toll * F32(x * x + y * y).sqrt())
      if cost >= costs[next] { continue }
      (costs[next], onward[next]) = (cost, visit.waypoint)
      frontier.push(Visit { waypoint: next, cost }, is_cheaper)
    }
  }

  onward
}

const moves: List<(Int, Int)> = [
  (1, 0), (1, 1), (0, 1), (-1, 1), (-1, 0), (-1, -1), (0, -1), (1, -1),
]

// Known air is cheapest to cross, and the unknown is cheaper than anything that looks like rock.
fn Pilot.toll(self, chart: Chart, waypoint: Waypoint) -> F32 {
  clearness = clearness_at(chart, waypoint)
  belief = @beliefs[waypoint]
  2 - clearness + belief.suspicion * 90 * (1 - clearness * 0.7) + belief.bruises * 150
}

// The part of the toll that comes from signs of rock.
fn Pilot.risk(self, chart: Chart, waypoint: Waypoint) -> F32 {
  @toll(chart, waypoint) - (2 - clearness_at(chart, waypoint))
}

// Signs of rock count for nothing in the middle of the trail. They count for a little toward its
// edge, which may have brushed a wall, so that the way leaves the bird room at a corner.
fn Pilot.risk_given(self, trail: Trail, chart: Chart, place: Vec2) -> F32 {
  risk = @risk(chart, nearest(place))
  squared_gap = trail.squared_gap(grid.cell_at(place)) else return risk
  min(risk, F32(max(squared_gap - 2, 0)))
}

fn clearness_at(chart: Chart, waypoint: Waypoint) -> F32 {
  chart.clearness[grid.cell_at(place_of(waypoint))]
}
