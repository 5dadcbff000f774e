// Plays a game without a page.
import ./game { Game, Settings }

pub const left_alone = Settings {}
pub const guided = Settings { flies_itself: false }
pub const pulled_back = Settings { ..guided, shows_whole_cave: true }

// It has 20 frames a second, which is quicker to test than a page's 60.
pub const frame = 50ms

pub fn play(edit game: Game, time: Duration, settings: Settings) {
  require time.ms() % frame.ms() == 0

  for _ in 0..time.ms() / frame.ms() { game.advance(F32(frame.ms()) / 1000, settings) }
}
