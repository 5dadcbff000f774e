// What the bird believes of the rock, from what it has heard and touched, and what that makes each
// place cost to cross. Both the pilot and the line to the nest go by it.
import shading { Vec2, smoothstep }
import ./chart { Arc, Chart }
import ./grid
import ./waypoints { Waypoint, place_of, waypoint_count }

// A cell of known air costs 1 to cross, and a dark one 2. Beside those, this is so high that a
// detour through a whole chamber is cheaper than the few cells of a wall that's been clearly heard.
const suspicion_toll: F32 = 90

// Where echoes have passed freely, this share of the suspicion is waived. It isn't all of it, since
// air that's marked as clear can overlap a real wall.
const waived_when_clear: F32 = 0.7

// A touch is surer than an echo, so one bruise outweighs the strongest suspicion.
const bruise_toll: F32 = 150

// What it believes of one waypoint. `suspicion` comes from echoes, and stops at 1.0 because they
// can mislead. `bruises` has no limit, so it will try every false wall before it gives up on a real
// one.
data Belief { suspicion: F32 = 0, bruises: F32 = 0 }

pub type Beliefs { all: List<Belief> } where all.size == waypoint_count

pub fn Beliefs.new() -> Beliefs { Beliefs { all: List.filled(waypoint_count, Belief {}) } }

// ## Learning

// A wall needs a wide berth, and there's probably more rock behind it. Only an arc's middle is
// trusted, since its ends often reach across the mouth of a tunnel. From far off, the two sides of
// a mouth can even sound like one wall between them.
pub fn Beliefs.heed(edit self, arc: Arc) {
  if arc.is_ghost { return }
  trust = arc.strength * smoothstep(50, 8, arc.radius)
  for waypoint, edit belief in @all {
    offset = place_of(waypoint) - arc.middle()
    (behind, aside) = (offset.dot(arc.direction), offset.cross(arc.direction).abs())
    if aside > 10 { continue }
    share = smoothstep(-9, -2, behind) * smoothstep(18, 8, behind) * smoothstep(10, 3, aside)
    belief.suspicion = min(belief.suspicion + share * trust, 1)
  }
}

pub fn Beliefs.bruise(edit self, place: Vec2, toward_rock: Vec2) {
  rock = place + toward_rock * 6
  for waypoint, edit belief in @all {
    belief.bruises += smoothstep(9, 4, (place_of(waypoint) - rock).length())
  }
}

// ## What it costs to cross one cell

pub fn clearness_at(chart: Chart, waypoint: Waypoint) -> F32 {
  chart.clearness[grid.cell_at(place_of(waypoint))]
}

// Known air is cheaper than the dark, and both are cheaper than anything that looks like rock.
pub fn effort(clearness: F32) -> F32 { 2 - clearness }

// What the signs of rock add to the effort.
pub fn Beliefs.risk(self, chart: Chart, waypoint: Waypoint) -> F32 {
  belief = @all[waypoint]
  belief.heard_risk(clearness_at(chart, waypoint)) + belief.touched_risk()
}

// It's the effort and the risk. Adding them in another order would round differently, which could
// change a flight.
pub fn Beliefs.toll(self, chart: Chart, waypoint: Waypoint) -> F32 {
  (belief, clearness) = (@all[waypoint], clearness_at(chart, waypoint))
  effort(clearness) + belief.heard_risk(clearness) + belief.touched_risk()
}

fn Belief.heard_risk(self, clearness: F32) -> F32 {
  @suspicion * suspicion_toll * (1 - clearness * waived_when_clear)
}

fn Belief.touched_risk(self) -> F32 { @bruises * bruise_toll }
