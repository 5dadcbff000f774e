// A browser sends no click for a finger that has shared the screen with another, as with one that's
// steering. So these buttons notice such a tap for themselves.
import browser

// A finger that lifts further than this many pixels from where it came down hasn't tapped.
const longest_slip = 16.0

// What has been on the screen since it was last free of fingers.
type Gesture = one_finger | several_fingers | pinch_on_dialog

var gesture = Gesture.one_finger

task watch_fingers {
  document.on_touchstart(event => {
    if event.touches.size == 1 {
      @gesture = :one_finger
    } else if event.touches.count(is_on_dialog) > 1 {
      @gesture = :pinch_on_dialog
    } else {
      @gesture = :several_fingers
    }
  })

  // If some browser did send a click too, the tap would count twice.
  document.on_touchend(event => {
    if @gesture != :one_finger and event.cancelable { event.prevent_default() }
  })
}

fn is_on_dialog(finger: Touch) -> Bool {
  finger.target.as<browser.Element>()?.closest("dialog") is not none
}

data Landing { id: Int, x: F64, y: F64 }

pub view Button(on.press, children: view(), ...button) {
  var landing: Landing? = none

  fn lift(event: PointerEvent) {
    from = @landing.take() else return
    slip = (event.client_x - from.x).hypot(event.client_y - from.y)
    if @gesture == :several_fingers and event.id == from.id and slip <= longest_slip { on.press() }
  }

  <button
    type="button"
    ...
    on.click={on.press()}
    on.pointerdown={
      if event.touch {
        @landing = Landing { id: event.id, x: event.client_x, y: event.client_y }
      }
    }
    on.pointerup={lift(event)}
  >
    children()
  </button>
}
