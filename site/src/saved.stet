// What the browser keeps from one visit to the next, and shares between its tabs.
import storage
import ./logbook { Entry, Logbook }
import ./numbering { CaveNumber }

const first_cave: CaveNumber = 1

// Each new best is a record of its own, and none is ever replaced by another. So two tabs can save
// at the same moment, and neither can undo the other's.
live entries = storage.records<Entry>("bests", shows_notice: false)
live bookmark = storage.slot("cave", first_cave, shows_notice: false)

pub live book = Logbook.of(@entries.all.values())
pub live is_loading = @entries.is_loading
pub live cannot_save = @entries.has_failed or @bookmark.has_failed

pub live cannot_read =
  @entries.is_unavailable or not @entries.unreadable.is_empty() or @bookmark.is_unreadable

// Of the latest hunt that was finished in this tab.
pub var was_new_best = false

pub fn write_down(entry: Entry) {
  @was_new_best = @book.is_new_best(entry)
  if not @was_new_best { return }
  score = entry.score
  @entries.set("{entry.cave}-{score.moths}-{score.clicks}-{score.knocks}-{score.seconds}", entry)
}

pub fn note_cave(begun: CaveNumber) { @bookmark.set(begun) }

// The cave to begin as the page opens. Saving it shows at once whether the browser will save. One
// that can't be read is left for now, so that the logbook can say so.
pub fn resume() -> CaveNumber {
  if not @bookmark.is_unreadable { note_cave(@bookmark.value) }
  @bookmark.value
}
