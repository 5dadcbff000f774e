// The fingers, pens or mouse that are pressed on the picture. Places run from (0, 0) to (1, 1)
// across the window.
import shading { Vec2 }

data Press { id: Int, place: Vec2 }

// The newest press comes last. Where one was lifted is kept until a frame has passed, since a quick
// tap can begin and end between two frames.
pub type Pointers {
  presses: List<Press> = [],
  lifted_at: Vec2? = none,
  pub readonly keeps_bird: Bool = false,
}

pub fn Pointers.new() -> Pointers { Pointers {} }

pub fn Pointers.press(edit self, id: Int, place: Vec2) {
  @lift(id)
  @presses.push(Press { id, place })
}

pub fn Pointers.drag(edit self, id: Int, place: Vec2) {
  if @find(id) is some(k) { @presses[k].place = place }
}

pub fn Pointers.lift(edit self, id: Int) {
  if @find(id) is some(k) { @lifted_at = @presses.remove(k).place }
}

fn Pointers.find(self, id: Int) -> Int? { @presses.find_where(press => press.id == id) }

// If any are steering, they keep the bird from flying by itself until all have been lifted.
pub fn Pointers.keep_bird(edit self) { @keeps_bird = @aim() is not none }

// Where the player wants the bird to go in this frame, if anywhere.
pub fn Pointers.take_aim(edit self) -> Vec2? {
  aim = @aim()
  @lifted_at = none
  if aim is none { @keeps_bird = false }
  aim
}

fn Pointers.aim(self) -> Vec2? {
  if @presses.last() is some(newest) { newest.place } else { @lifted_at }
}
