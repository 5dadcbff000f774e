// One cave after another, with the camera and what the player has chosen.
import shading { Camera2d, Vec2, saturate }
import ./camera { Camera, Clearing }
import ./carving { Layout, Sketch }
import ./logbook { Entry }
import ./numbering { CaveNumber }
import ./world { World, step_seconds }

// A bird that's flying by itself rests this long at its nest, and then starts on the next cave.
const resting_seconds: F32 = 12

// A hidden tab gets no frames, and a slow machine few, so no frame makes up for more than this.
const longest_frame: F32 = 0.07

pub data Settings {
  flies_itself: Bool = true,
  shows_whole_cave: Bool = false,
  shows_rock: Bool = false,
  is_slow: Bool = false,
}

// The aids are the two settings that a hunt doesn't allow.
pub fn Settings.has_aid(self) -> Bool { @flies_itself or @shows_rock }

pub fn Settings.unaided(self) -> Settings {
  Settings { ..self, flies_itself: false, shows_rock: false }
}

// `visit` counts the caves that have been begun, even if they're the same one. `lamp` goes to 1.0
// while the rock is shown. `unspent` is the time that the world has yet to be stepped through.
pub type Game {
  pub readonly number: CaveNumber,
  pub readonly visit: Int = 1,
  pub readonly world: World,
  pub readonly lamp: F32 = 0,
  began_as_hunt: Bool = false,
  camera: Camera,
  aspect: F32 = 1.6,
  clearing: Clearing = Clearing {},
  unspent: F32 = step_seconds / 4,
}
  // Only beginning a cave throws the map away.
  claim every method except [begin, go_to, start_hunt] {
    @number == numbering.after(old @number)
      or (@number == old @number and @world.chart.has_kept(old @world.chart))
  }
  // A visit is to one cave, so what was worked out for it is never taken for another's.
  claim every method {
    @visit > old @visit or (@visit == old @visit and identical(@world.layout, old @world.layout))
  }

// The cave is carved from its number, unless there's a sketch of it.
pub fn Game.new(number: CaveNumber, take sketch: Sketch? = none) -> Game {
  world = World(if sketch is some(given) { Layout(given) } else { carving.carve(number) })
  Game { number, camera: Camera(world.bird.place), world }
}

// `aspect` is the window's width over its height.
pub fn Game.resize(edit self, aspect: F32) { @aspect = aspect }

pub fn Game.keep_bird_in(edit self, clearing: Clearing) { @clearing = clearing }

pub fn Game.view(self) -> Camera2d { @camera.view(@aspect, clearing: @clearing) }

// `at` runs from (0, 0) to (1, 1) across the window.
pub fn Game.point(edit self, at: Vec2) { @world.send_to(@view().top_left + @view().size * at) }

// The bird goes on a little way after it was last pushed.
pub fn Game.push(edit self, direction: Vec2) {
  @world.send_to(@world.bird.place + direction.normalize_or_zero() * 9)
}

pub fn Game.click(edit self) { @world.ask_for_click() }

pub fn Game.go_to(edit self, number: CaveNumber) {
  claim @number == number and @world.chart.arcs.is_empty()
  claim @visit > old @visit

  // From a hunt, finished or not, it's a hunt. From free play, it's free play.
  claim if old @world.hunt is none { @world.hunt is none } else { @world.is_hunting() }

  @begin(number, carving.carve(number), is_hunt: @world.hunt is not none)
}

pub fn Game.next_cave(edit self) { @go_to(numbering.after(@number)) }

pub fn Game.start_hunt(edit self) {
  claim @number == old @number and @world.chart.arcs.is_empty() and @world.is_hunting()
  claim @visit > old @visit

  @begin(@number, copy @world.layout, is_hunt: true)
}

fn Game.begin(edit self, number: CaveNumber, take layout: Layout, is_hunt: Bool) {
  world = World(layout, is_hunt: is_hunt)
  self = Game {
    number,
    visit: @visit + 1,
    camera: Camera(world.bird.place),
    world,
    began_as_hunt: is_hunt,
    aspect: @aspect,
    clearing: @clearing,
  }
}

// An aid ends a hunt for good, however briefly it's on. Nothing else gives one up.
pub fn Game.note_aid(edit self) { @world.give_up_hunt() }

pub fn Game.has_given_up(self) -> Bool { @began_as_hunt and @world.hunt is none }

// If a hunt reaches the nest in this frame, this returns its entry for the logbook.
pub fn Game.advance(edit self, frame_seconds: F32, settings: Settings) -> ignorable Entry? {
  // It stays in its cave, and keeps its map, unless it's flying by itself.
  claim settings.flies_itself
    or (@number == old @number and @world.chart.has_kept(old @world.chart))

  // An entry is for this cave, from a hunt that has just reached its nest with no help.
  claim if result is some(entry) {
    entry.cave == @number == old @number
      and old @world.is_hunting()
      and @world.homecoming is not none
      and @world.score() == entry.score
      and not (settings.flies_itself or settings.shows_rock)
  }

  claim if old @world.is_hunting() and @world.score() is not none { result is not none }

  was_hunting = @world.is_hunting()
  seconds = min(frame_seconds, longest_frame)
  if settings.has_aid() { @note_aid() }
  if settings.flies_itself { @world.let_go() } else { @world.send_to(@world.goal) }
  @unspent += if settings.is_slow { seconds / 4 } else { seconds }
  while @unspent >= step_seconds {
    @world.step()
    @unspent -= step_seconds
  }

  @camera.follow(@world.bird.place, settings.shows_whole_cave or @world.daylight() > 150, seconds)
  @lamp = saturate(@lamp + (if settings.shows_rock { seconds } else { -seconds }) * 3)
  if was_hunting and @world.score() is some(score) { return Entry { cave: @number, score } }
  if settings.flies_itself and @world.homecoming is some(homecoming) {
    if @world.time() > homecoming.time + resting_seconds { @next_cave() }
  }

  none
}
