import shading { vec2 }

type Finger = Int where 0 <= it < 3
type Touch = press(Finger) | drag(Finger) | lift(Finger)

test "the bird is sent to the newest finger that's still down, whatever the others do" (
  touches: List<Touch>,
) {
  var pointers = Pointers(), pressed_at: List<Int?> = [none, none, none], places = [Vec2.zero(); 3]
  for time, touch in touches {
    place = vec2(F32(time), 0)
    match touch {
      :press(finger) => {
        pointers.press(finger, place)
        (pressed_at[finger], places[finger]) = (time, place)
      }
      :drag(finger) => {
        pointers.drag(finger, place)
        places[finger] = place
      }
      :lift(finger) => {
        pointers.lift(finger)
        pressed_at[finger] = none
      }
    }

    newest = [0, 1, 2]
      .filter(finger => pressed_at[finger] is not none)
      .max_by(finger => pressed_at[finger] else 0)
    aim = pointers.take_aim()
    if newest is some(finger) {
      expect aim == places[finger]
    } else {
      expect pointers.take_aim() is none
    }
  }
}

test "a drag that begins and ends between two frames is seen once, where it ended" {
  var pointers = Pointers()
  pointers.press(1, vec2(0.2, 0.2))
  pointers.drag(1, vec2(0.3, 0.2))
  pointers.lift(1)
  pointers.drag(1, vec2(0.9, 0.9))
  expect pointers.take_aim() == vec2(0.3, 0.2)
  expect pointers.take_aim() is none
}

test "only fingers that are down keep the bird, and they do until the last has been lifted" {
  var pointers = Pointers()
  pointers.keep_bird()
  expect not pointers.keeps_bird

  pointers.press(1, vec2(0.2, 0.2))
  pointers.keep_bird()
  pointers.press(2, vec2(0.3, 0.2))
  for finger in [1, 2] {
    pointers.lift(finger)
    expect pointers.take_aim() is not none and pointers.keeps_bird
  }

  expect pointers.take_aim() is none and not pointers.keeps_bird
}
