// The line that shows the way home. It's kept apart from the game, which it can only read, so it
// can't change a flight.
import shading { Vec2 }
import ./game { Game }

// A search is too slow for every frame, so its answer is kept for this many of the world's steps.
const steps_between_plans = 30

// The bends that were found in this `visit` to a cave, at this `step`.
data Plan { visit: Int, step: Int, bends: List<Vec2> }

pub type Hint { plan: Plan? = none }

pub fn Hint.new() -> Hint { Hint {} }

// The route to draw, which is empty if there's none to show.
pub fn Hint.line(edit self, game: Game, is_on: Bool) -> List<Vec2> {
  world = game.world
  if not is_on or world.homecoming is not none { return [] }
  if not (@plan is some(kept) and kept.is_fresh(game)) {
    @plan = Plan { visit: game.visit, step: world.steps, bends: world.bends_to_nest() }
  }

  [world.bird.place] + (@plan?.bends else never) + [world.nest()]
}

fn Plan.is_fresh(self, game: Game) -> Bool {
  @visit == game.visit and 0 <= game.world.steps - @step < steps_between_plans
}
