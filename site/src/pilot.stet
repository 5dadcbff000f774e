// How the bird finds its own way when nobody guides it. It knows only its map and the rock that it
// has brushed against, so a gap in the map can lure it into a wall, and a ghost can turn it back.
import shading { Vec2, direction }
import ./beliefs { Beliefs }
import ./chart { Arc, Chart }
import ./ear { Echo }
import ./waypoints { nearest, place_of, spacing, ways_to }

// It steers at the waypoint that's this many along its route, which rounds off the corners.
const look_ahead = 3

// Where it ran into rock, and how often it has since, until it gets `snag_radius` cells away.
data Snag { place: Vec2, bumps: Int = 0 }

const snag_radius = 10

// It gives up on a way after this many bumps, which take about two seconds.
const patience = 20

// Turning by this many radians again and again tries every side, and never the same way twice.
const golden_angle: F32 = 2.4

pub type Pilot { pub readonly beliefs: Beliefs, snag: Snag? = none }

pub fn Pilot.new() -> Pilot { Pilot { beliefs: Beliefs() } }

// ## Learning

pub fn Pilot.heed_all(edit self, echoes: [Echo], time: F32) {
  for echo in echoes { @beliefs.heed(Arc.of(echo, time)) }
}

pub fn Pilot.bump(edit self, place: Vec2, toward_rock: Vec2) {
  snag = @snag else Snag { place }
  @snag = Snag { ..snag, bumps: snag.bumps + 1 }
  @beliefs.bruise(place, toward_rock)
}

// ## Steering

// The place to fly toward for now, on the safest way that it knows to `goal`.
pub fn Pilot.steer(edit self, chart: Chart, place: Vec2, goal: Vec2) -> Vec2 {
  if @way_out_of_snag(place) is some(way) { return place + way * (look_ahead * spacing) }

  onward = ways_to(nearest(goal), nearest(place), at => @beliefs.toll(chart, at))
  var waypoint = nearest(place)
  for _ in 0..look_ahead { waypoint = onward[waypoint] else return goal }
  place_of(waypoint)
}

// The waypoints are too far apart to show the way out of a nook. So a bird that's getting nowhere
// sets its route aside, and tries one way after another until it's clear.
fn Pilot.way_out_of_snag(edit self, place: Vec2) -> Vec2? {
  Snag { place: snagged_at, bumps } = try @snag
  if (place - snagged_at).length() > snag_radius {
    @snag = none
    return none
  }

  if bumps < patience { none } else { direction(F32(bumps / patience) * golden_angle) }
}
