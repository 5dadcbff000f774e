// A hunt is a flight on which clicks are scarce and rock hurts. Its times are in the world's steps.
import fields
import json { Json }
import ./world { steps_per_second }

pub const first_clicks = 12
pub const clicks_per_moth = 2

// After a knock, rock is harmless for this long.
const steps_of_grace = 2 * steps_per_second

// The result of a hunt that reached the nest.
pub data Score { moths: Size, clicks: Size, knocks: Size, seconds: Size }

pub Score is Json
pub Score is fields.Fields

pub fn Score.beats(self, other: Score) -> Bool {
  // More moths is better. Ties go to fewer clicks, then fewer knocks, then fewer seconds.
  claim if @moths != other.moths {
    result == (@moths > other.moths)
  } else if @clicks != other.clicks {
    result == (@clicks < other.clicks)
  } else if @knocks != other.knocks {
    result == (@knocks < other.knocks)
  } else {
    result == (@seconds < other.seconds)
  }

  (other.moths, @clicks, @knocks, @seconds) < (@moths, other.clicks, other.knocks, other.seconds)
}

pub type Hunt {
  pub readonly knocks: Size = 0,
  pub readonly last_knock: Int? = none,
  pub readonly score: Score? = none,
}

pub fn Hunt.new() -> Hunt { Hunt {} }

// Returns whether that's a knock. Once the bird is home, it never is.
pub fn Hunt.touch_rock(edit self, step: Int) -> Bool {
  claim result == (@score is none and not (old @last_knock is some(last) and step - last < 2 * 120))
  claim if result {
    identical(self, Hunt { ..old self, knocks: @knocks, last_knock: step })
      and @knocks == old @knocks + 1
  } else {
    identical(self, old self)
  }

  if @score is not none { return false }
  if @last_knock is some(last) and step - last < steps_of_grace { return false }
  (@knocks, @last_knock) = (@knocks + 1, step)
  true
}

// It's 1.0 at a knock, and has worn off to 0.0 by the time that there can be another.
pub fn Hunt.soreness(self, step: Int) -> F32 {
  last = @last_knock else return 0
  max(1 - F32(step - last) / steps_of_grace, 0)
}

pub fn Hunt.finish(edit self, moths: Size, clicks: Size, seconds: Size) {
  @score = Score { moths, clicks, knocks: @knocks, seconds }
}
