// The line that shows the way home. It's kept apart from the game, which it can only read, so it
// can't change a flight.
import shading { Vec2 }
import ./game { Game }

// A search is too slow for every frame, so its answer is kept for this many of the world's steps.
const steps_to_keep_bends = 30

// The bends that were found in this `visit` to a cave, at this `step`.
data Plan { visit: Int, step: Int, bends: List<Vec2> }

pub type Hint { plan: Plan? = none }

pub fn Hint.new() -> Hint { Hint {} }

// The route to draw, which is empty if there's none to show.
pub fn Hint.line(edit self, game: Game, is_on: Bool) -> List<Vec2> {
  // It shows just while it's on and the bird has yet to get home, and joins the bird to the nest.
  claim result.is_empty() == (not is_on or game.world.homecoming is not none)
  claim result.is_empty()
    or (identical(result[0], game.world.bird.place)
      and identical(result[result.size - 1], game.world.nest()))

  // Its bends were found in this visit to this cave, less than a second ago.
  claim result.is_empty()
    or (@plan is some(plan)
      and identical(result[1..result.size - 1], plan.bends[..])
      and plan.visit == game.visit
      and 0 <= game.world.steps - plan.step < 120)
  claim identical(@plan, old @plan)
    or (@plan is some(plan)
      and plan.visit == game.visit
      and plan.step == game.world.steps
      and identical(plan.bends, game.world.bends_to_nest()))

  world = game.world
  if not is_on or world.homecoming is not none { return [] }
  if not (@plan is some(kept) and kept.is_fresh(game)) {
    @plan = Plan { visit: game.visit, step: world.steps, bends: world.bends_to_nest() }
  }

  [world.bird.place] + (@plan?.bends else never) + [world.nest()]
}

fn Plan.is_fresh(self, game: Game) -> Bool {
  @visit == game.visit and 0 <= game.world.steps - @step < steps_to_keep_bends
}
