// Each cave's best, worked out from the hunts that have been written down.
import fields
import json { Json }
import ./hunt { Score }
import ./numbering { CaveNumber }

// A hunt that reached this cave's nest.
pub data Entry { cave: CaveNumber, score: Score }

pub Entry is Json
pub Entry is fields.Fields

pub type Logbook { bests: Map<CaveNumber, Score> }

// The order of the entries doesn't matter.
pub fn Logbook.of(entries: [Entry]) -> Logbook {
  // Each cave's best is one of its own entries, and none of the others is better.
  claim every cave, score in result.bests { entries.has(Entry { cave, score }) }
  claim every entry in entries { not result.is_new_best(entry) }

  var book = Logbook { bests: Map() }
  for entry in entries {
    if book.is_new_best(entry) { book.bests[entry.cave] = entry.score }
  }

  book
}

pub fn Logbook.best(self, cave: CaveNumber) -> Score? { @bests.get(cave) }

pub fn Logbook.is_new_best(self, entry: Entry) -> Bool {
  if @best(entry.cave) is some(best) { entry.score.beats(best) } else { true }
}

// Each cave that has a best, in order of number.
pub fn Logbook.list(self) -> List<Entry> {
  claim result.size == @bests.size
  claim every entry in result { @best(entry.cave) == entry.score }
  claim every k in 1..result.size { result[k - 1].cave < result[k].cave }

  @bests.keys().sorted().map(cave => Entry { cave, score: @best(cave) else never })
}

// However many entries are added, and in whatever order, no cave's best is lost or gets worse.
pub proof fn never_gets_worse(earlier: [Entry], later: [Entry], cave: CaveNumber) {
  require every entry in earlier { later.has(entry) }
  claim if Logbook.of(earlier).best(cave) is some(was) {
    Logbook.of(later).best(cave) is some(now) and not was.beats(now)
  }
}
