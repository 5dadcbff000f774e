// What the player is doing with the pointer and the keys. Handlers note it here, and each frame
// passes it on to the game.
import shading { Vec2, vec2 }
import ./commands { Action }
import ./game { Game, Settings }
import ./logbook { Entry }
import ./numbering { CaveNumber }
import ./pointers { Pointers }

// The cave waits while one of these is open.
pub type Panel = help | logbook

// Several can come between two frames, and then their order matters.
type Request = next_cave | go_to(CaveNumber) | start_hunt | note_aid

pub var settings = Settings {}
pub var panel: Panel? = none

// This isn't among the settings, since the game has no need to know it.
pub var shows_way = false

var pressed = Pointers()
var is_new_press = false
var held_keys = Set<Text>()
var has_new_key_since_panel = true
var wants_click = false
var requests: List<Request> = []

// ## Commands

pub fn run(action: Action, is_key: Bool = false) {
  match action {
    :click => @wants_click = true
    :fly_itself => {
      switch_aid(edit @settings.flies_itself)

      // A finger on the cave goes on steering while another taps a button.
      if not is_key { @pressed.keep_bird() }
    }
    :whole_cave => @settings.shows_whole_cave = not @settings.shows_whole_cave
    :show_rock => switch_aid(edit @settings.shows_rock)
    :show_way => @shows_way = not @shows_way
    :slow_motion => @settings.is_slow = not @settings.is_slow
    :next_cave => @requests.push(:next_cave)
    :hunt => {
      // This can't wait for the frame, since the next key may switch an aid.
      @settings = @settings.unaided()
      @requests.push(:start_hunt)
    }
    :logbook => show(:logbook)
    :help => show(:help)
  }
}

// It may be off again by the next frame, so the game is told in its turn.
fn switch_aid(edit is_on: Bool) {
  is_on = not is_on
  if is_on { @requests.push(:note_aid) }
}

pub fn go_to(number: CaveNumber) {
  @requests.push(:go_to(number))
  close_panel()
}

pub fn close_panel() { show(none) }

// Whatever is being held down stops guiding the bird, until it's pressed again.
fn show(next: Panel?) {
  @panel = next
  (@pressed, @held_keys, @has_new_key_since_panel) = (Pointers(), Set(), false)
}

// A panel's dialog keeps its keys to itself, but one that's still down when it closes repeats
// here.
pub fn is_for_the_game(event: KeyEvent) -> Bool {
  if not event.repeat { @has_new_key_since_panel = true }
  @has_new_key_since_panel
}

// ## Steering

pub fn press(event: PointerEvent) {
  if event.button != 0 { return }
  @pressed.press(event.id, place_of(event))
  @is_new_press = true
  @settings.flies_itself = false
}

pub fn drag(event: PointerEvent) { @pressed.drag(event.id, place_of(event)) }

pub fn release(event: PointerEvent) { @pressed.lift(event.id) }

fn place_of(event: PointerEvent) -> Vec2 {
  vec2(F32(event.x / max(event.width, 1.0)), F32(event.y / max(event.height, 1.0)))
}

table direction_of(key: Str) -> Vec2? {
  "ArrowLeft"  => vec2(-1, 0)
  "ArrowRight" => vec2(1, 0)
  "ArrowUp"    => vec2(0, -1)
  "ArrowDown"  => vec2(0, 1)
  else         => none
}

pub fn key_down(event: KeyEvent) {
  if direction_of(event.key) is none or event.alt or event.meta { return }
  event.prevent_default()
  @held_keys.add(event.key)
  @settings.flies_itself = false
}

pub fn key_up(event: KeyEvent) { _ = @held_keys.swap_remove(event.key) }

// A key that's let go in another window is never reported.
task release_keys {
  loop {
    await Window.wait_for(["blur"])
    @held_keys = Set()
  }
}

// ## Each frame

// Passes it all on, and moves the game on. This returns what `Game.advance` does.
pub fn play_frame(edit game: Game, seconds: F32) -> Entry? {
  pass_on_requests(edit game)
  pass_on_clicks(edit game)
  pass_on_steering(edit game)
  flies_itself = @settings.flies_itself and not @pressed.keeps_bird
  game.advance(seconds, Settings { ..@settings, flies_itself })
}

fn pass_on_requests(edit game: Game) {
  for request in replace(edit @requests, []) {
    match request {
      :next_cave => game.next_cave()
      :go_to(number) => game.go_to(number)
      :start_hunt => game.start_hunt()
      :note_aid => game.note_aid()
    }
  }

  // An aid can still be on from the cave before, if its hunt was finished.
  if game.world.is_hunting() { @settings = @settings.unaided() }
}

fn pass_on_clicks(edit game: Game) {
  if replace(edit @wants_click, false) { game.click() }

  // In free play a press clicks too, unless that would spoil the echoes that are on their way.
  may_click = game.world.hunt is none and not game.world.ear.is_listening()
  if replace(edit @is_new_press, false) and may_click { game.click() }
}

fn pass_on_steering(edit game: Game) {
  if @pressed.take_aim() is some(at) { game.point(at) }

  var push = Vec2.zero()
  for key in @held_keys { push += direction_of(key) else Vec2.zero() }
  if not @held_keys.is_empty() { game.push(push) }
}
