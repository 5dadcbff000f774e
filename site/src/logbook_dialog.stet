// The logbook as the player sees it: each cave's best, and a way to any cave.
import extra/data_table { column }
import widgets/dialog
import ./buttons { Button }
import ./controls
import ./numbering { last_cave }
import ./saved

pub view LogbookDialog() {
  <dialog.Dialog class="logbook" aria-label="Your logbook" on.close={controls.close_panel()}>
    <h2>"Your best hunts"</h2>
    if saved.cannot_read {
      <p class="trouble" role="alert">"Some of what this browser saved can't be read."</p>
    }
    if saved.cannot_save {
      <p class="trouble" role="alert">
        "This browser won't save, so a reload may lose your progress."
      </p>
    }
    <Bests/>
    <footer>
      <CaveChooser/>
      <Button on.press={controls.close_panel()}>"Close"</Button>
    </footer>
  </dialog.Dialog>
}

view Bests() {
  live columns = [
    column("cave", "Cave", sortable: false),
    column("score.moths", "Moths", sortable: false),
    column("score.clicks", "Clicks", sortable: false),
    column("score.knocks", "Knocks", sortable: false),
    column("score.seconds", "Seconds", sortable: false),
  ]
  live rows = if saved.is_loading { none } else { some(saved.book.list()) }
  live table = data_table.table(@rows, entry => "{entry.cave}", @columns, is_paged: false)

  // This starts with the focus, so that the keys can scroll it, and a phone's keyboard stays shut.
  <data_table.Table
    table={@table}
    label="Bests"
    empty="No hunt has reached a nest yet."
    cards={false}
    class="bests"
    tabindex="0"
    autofocus
  >
    view cell(entry, field) {
      if field == "cave" {
        <Button
          class="link row-link"
          aria-label="Cave {entry.cave}"
          on.press={controls.go_to(entry.cave)}
        >
          "{entry.cave}"
        </Button>
      } else {
        "{@table.cell_text(entry, field)}"
      }
    }
  </data_table.Table>
}

view CaveChooser() {
  var typed = ""
  var is_refused = false

  fn go() {
    if numbering.parse(@typed) is some(number) {
      controls.go_to(number)
    } else {
      @is_refused = true
    }
  }

  <form on.submit={go()}>
    <input
      aria-label="Cave number"
      placeholder="Any cave"
      inputmode="numeric"
      autocomplete="off"
      aria-invalid={@is_refused}
      value={edit @typed}
      on.input={@is_refused = false}
    />
    <Button class="primary" on.press={go()}>"Go"</Button>
    if @is_refused {
      <p class="trouble" role="alert">"Enter a whole number from 1 to {last_cave}."</p>
    }
  </form>
}
