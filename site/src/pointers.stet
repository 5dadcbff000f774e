// The fingers, pens or mouse that are pressed on the picture. Places run from (0, 0) to (1, 1)
// across the window.
import shading { Vec2 }

// A press is kept until a frame has seen it, since a quick tap can begin and end between two
// frames.
pub type Pointers { place: Vec2? = none, is_pressed: Bool = false }

pub fn Pointers.new() -> Pointers { Pointers {} }

pub fn Pointers.press(edit self, id: Int, place: Vec2) {
  @is_pressed = true
  @drag(id, place)
}

pub fn Pointers.drag(edit self, _id: Int, place: Vec2) {
  if @is_pressed { @place = place }
}

pub fn Pointers.lift(edit self, _id: Int) { @is_pressed = false }

// Where the player wants the bird to go in this frame, if anywhere.
pub fn Pointers.take_aim(edit self) -> Vec2? {
  if @is_pressed { @place } else { @place.take() }
}
