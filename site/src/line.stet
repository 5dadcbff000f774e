// Plans the line that shows the way home. It weighs the signs of rock as the pilot does, except
// that it takes the trail for open air.
import shading { Vec2 }
import ./beliefs { Beliefs, clearness_at, effort }
import ./chart { Chart }
import ./grid
import ./route
import ./trail { Trail }
import ./waypoints { nearest, place_of, ways_to }

// The middle of the trail is each cell that the bird has perched in, and the eight around that. The
// corner ones are furthest, at this squared gap.
const middle_of_trail = 2

// Where the safest way that the bird knows has to bend.
pub fn bends(beliefs: Beliefs, chart: Chart, trail: Trail, place: Vec2, goal: Vec2) -> List<Vec2> {
  onward = ways_to(nearest(goal), nearest(place), at => {
    effort(clearness_at(chart, at)) + risk_at(beliefs, chart, trail, place_of(at))
  })

  var places: List<Vec2> = [place], waypoint = nearest(place)
  while onward[waypoint] is some(next) and next != nearest(goal) {
    places.push(place_of(next))
    waypoint = next
  }

  route.bends(places + [goal], at => risk_at(beliefs, chart, trail, at))
}

// Signs of rock count for nothing in the middle of the trail. They count for a little toward its
// edge, which may have brushed a wall, so that the way leaves the bird room at a corner.
fn risk_at(beliefs: Beliefs, chart: Chart, trail: Trail, place: Vec2) -> F32 {
  risk = beliefs.risk(chart, nearest(place))
  squared_gap = trail.squared_gap(grid.cell_at(place)) else return risk
  min(risk, F32(max(squared_gap - middle_of_trail, 0)))
}
