// The sentence that says what to do next, or how a flight went.
import ./buttons { Button }
import ./controls
import ./hunt { Score }
import ./numbering { CaveNumber }
import ./report { Report }
import ./saved
import ./world { Homecoming }

pub view Caption(report: Report) {
  <section class="caption" role="status">
    if report.homecoming is some(homecoming) {
      if report.hunt?.score is some(score) {
        <HuntResult cave={report.cave} score={score} percent_charted={homecoming.percent_charted}/>
      } else {
        <Home homecoming={homecoming} has_given_up={report.has_given_up}/>
      }
    } else if report.hunt is some(hunt) {
      if hunt.clicks_left == 0 {
        <p>"No clicks left. Each new moth gives two more."</p>
      } else {
        <p>"Guide it to the moths, and then to the nest. Keep off the rock."</p>
      }
    } else {
      <p>
        if report.has_given_up {
          "The hunt is over, and this flight won't count."
        } else if controls.settings.flies_itself {
          "The swiftlet is feeling its way home. Press anywhere to guide it."
        } else {
          "Press where it should fly. Catch moths, and follow the red light to the nest."
        }
        <Invitation/>
      </p>
    }
  </section>
}

view Invitation() {
  " "
  <Button class="link" on.press={controls.run(:hunt)}>"Try a hunt"</Button>
}

view Home(homecoming: Homecoming, has_given_up: Bool) {
  <p>
    <strong>
      "Home, with {homecoming.moths.with_noun("moth", "moths")} and {homecoming.percent_charted}% of the walls charted."
    </strong>
    if has_given_up {
      " The hunt ended before the nest, so this flight won't count."
    } else {
      " The crystal chamber is sealed. It returned no echo, so the map never showed it."
    }
    <Invitation/>
  </p>
  <Button class="primary" on.press={controls.run(:next_cave)}>"Fly on"</Button>
}

view HuntResult(cave: CaveNumber, score: Score, percent_charted: Int) {
  <p>
    <strong>{in_words(score)}</strong>
    " {percent_charted}% of the walls charted. "
    if saved.was_new_best {
      <em>"New best"</em>
    } else if saved.book.best(cave) is some(best) {
      "Best: {in_words(best)}"
    }
  </p>
  <div class="choices">
    <Button on.press={controls.run(:hunt)}>"Hunt again"</Button>
    <Button class="primary" on.press={controls.run(:next_cave)}>"Fly on"</Button>
  </div>
}

fn in_words(score: Score) -> Text {
  [
    score.moths.with_noun("moth", "moths"),
    score.clicks.with_noun("click", "clicks"),
    score.knocks.with_noun("knock", "knocks"),
    score.seconds.with_noun("second", "seconds"),
  ].join(", ")
}
