// The figures that the page shows beside the picture.
import ./air
import ./ear { Ear }
import ./game { Game }
import ./hunt { Score }
import ./numbering { CaveNumber }
import ./world { Homecoming, World }

pub data Report {
  cave: CaveNumber,
  clicks: Int,
  arcs: Int,
  moths_caught: Int,
  moths: Int,
  homecoming: Homecoming?,
  hunt: Tally?,
  has_given_up: Bool,
}

pub fn Report.of(game: Game) -> Report {
  Report {
    cave: game.number,
    clicks: game.world.clicks,
    arcs: game.world.chart.arcs.size,
    moths_caught: game.world.moths.caught.size,
    moths: game.world.moths.count(),
    homecoming: game.world.homecoming,
    hunt: tally_of(game.world),
    has_given_up: game.has_given_up(),
  }
}

// How a hunt stands. Its seconds stop at the nest.
pub data Tally { clicks_left: Int, knocks: Int, seconds: Int, score: Score? }

fn tally_of(world: World) -> Tally? {
  hunt = try world.hunt
  Tally {
    clicks_left: try world.clicks_left(),
    knocks: hunt.knocks,
    seconds: hunt.score?.seconds else world.whole_seconds(),
    score: hunt.score,
  }
}

pub data Mark { tick: Int, is_ghost: Bool }

// What has reached the bird since its last click. There's a level for each tick, from -1.0 to 1.0,
// and a mark for each echo.
pub data Recording { levels: List<F32> = [], marks: List<Mark> = [] }

pub fn Recording.of(heard: Ear) -> Recording {
  Recording {
    levels: heard.readings.map(reading => (F32(reading.pressure) / air.click_pressure * 14).tanh()),
    marks: heard.echoes.map(echo => Mark { tick: echo.tick, is_ghost: echo.is_double }),
  }
}
