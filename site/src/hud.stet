// The words and buttons that lie over the picture.
import icons { Icon }
import page
import widgets/dialog
import widgets/shortcuts { Command }
import ./buttons { Button }
import ./camera { Clearing }
import ./controls { Action }
import ./ear { listening_ticks }
import ./hunt { Score, clicks_per_moth, first_clicks }
import ./numbering { CaveNumber }
import ./report { Recording, Report }
import ./saved
import ./world { Homecoming }

pub const commands: List<Command<Action>> = [
  Command { id: :click, label: "Click", keys: "space" },
  Command { id: :fly_itself, label: "Let it fly", keys: "f" },
  Command { id: :whole_cave, label: "Whole cave", keys: "m" },
  Command { id: :slow_motion, label: "Slow motion", keys: "s" },
  Command { id: :show_rock, label: "Show the rock", keys: "r" },
  Command { id: :show_way, label: "Show the way", keys: "w" },
  Command { id: :next_cave, label: "Next cave", keys: "n" },
  Command { id: :hunt, label: "Hunt", keys: "h" },
  Command { id: :logbook, label: "Logbook", keys: "l" },
  Command { id: :help, label: "Help", keys: "?" },
]

pub view Heading(report: Report) {
  <header>
    <h1>"A Cave Seen by Clicks"</h1>
    <ul class="figures">
      <li>"Cave {report.cave}"</li>
      if report.hunt is some(hunt) {
        <li class="air">{hunt.clicks_left.with_noun("click left", "clicks left")}</li>
      } else {
        <li class="air">{report.clicks.with_noun("click", "clicks")}</li>
        <li class="wall">{report.arcs.with_noun("arc", "arcs")}</li>
      }
      <li class="moth">"{report.moths_caught} of {report.moths} moths"</li>
      if report.hunt is some(hunt) {
        <li class="knock">{hunt.knocks.with_noun("knock", "knocks")}</li>
        <li>{hunt.seconds.with_noun("second", "seconds")}</li>
      }
    </ul>
  </header>
}

pub view Toolbar() {
  <nav aria-label="Controls">
    <Tool action={:fly_itself} is_on={controls.settings.flies_itself}>
      <Icon name={icons.bird}/>
    </Tool>
    <Tool action={:whole_cave} is_on={controls.settings.shows_whole_cave}>
      <Icon name={icons.map}/>
    </Tool>
    <Tool action={:slow_motion} is_on={controls.settings.is_slow}><Icon name={icons.snail}/></Tool>
    <Tool action={:show_rock} is_on={controls.settings.shows_rock}>
      <Icon name={icons.flashlight}/>
    </Tool>
    <Tool action={:show_way} is_on={controls.shows_way}><Icon name={icons.route}/></Tool>
    <Tool action={:next_cave}><Icon name={icons.skip_forward}/></Tool>
    <Tool action={:hunt}><Icon name={icons.crosshair}/></Tool>
    <Tool action={:logbook}><Icon name={icons.book_open}/></Tool>
    <Tool action={:help}><Icon name={icons.circle_question_mark}/></Tool>
  </nav>
}

view Tool(action: Action, children: view(), is_on: Bool? = none) {
  command = commands.first_where(each => each.id == action) else return

  <Button
    class="ghost icon"
    aria-label={command.label}
    aria-pressed={is_on}
    data-tip={command.label}
    data-tip-keys={command.keys.upper_ascii()}
    on.press={controls.use_tool(action)}
  >
    children()
  </Button>
}

// Unlike a `Button`, it acts as soon as it's pressed, by any finger. A click that no pointer made
// comes from the keyboard.
pub view ClickButton(clicks_left: Int) {
  <button
    class="clicker"
    class.spent={clicks_left == 0}
    on.pointerdown={if event.button == 0 { controls.run(:click) }}
    on.click={if event.click_count == 0 { controls.run(:click) }}
  >
    "Click"
  </button>
}

// A later echo is further to the right, as it's further from the bird on the map.
pub view Trace(recording: Recording) {
  <figure>
    <svg viewBox="0 -20 {listening_ticks} 40" preserveAspectRatio="none" aria-hidden="true">
      for k, mark in recording.marks key k {
        <line
          class={if mark.is_ghost { "phantom" } else { "wall" }}
          x1={mark.tick}
          x2={mark.tick}
          y1="-20"
          y2="20"
        />
      }
      <polyline class="air" points={points_of(recording.levels)}/>
    </svg>
    <figcaption>
      <span class="air">"What the bird feels"</span>
      <span class="wall">"wall"</span>
      <span class="phantom">"ghost"</span>
    </figcaption>
  </figure>
}

// The trace hides what's behind it, so this says how much of the window's height lies above it.
pub fn share_above_trace() -> F32 {
  trace = page.rect("figure") else return 1
  window = page.rect("main") else return 1
  F32(trace.y / max(window.height, 1.0))
}

// The style sheet gives this element the strip that the words and buttons leave free.
pub fn clearing() -> Clearing {
  strip = page.rect(".clearing") else return Clearing {}
  window = page.rect("main") else return Clearing {}
  height = max(window.height, 1.0)
  Clearing.between(F32(strip.y / height), F32((strip.y + strip.height) / height))
}

fn points_of(levels: [F32]) -> Text {
  var points = ""
  for tick, level in levels { points.add("{tick},{(level * -17).to_fixed(1)} ") }
  points
}

pub view Caption(report: Report) {
  <section class="caption" role="status">
    if report.homecoming is some(homecoming) {
      if report.hunt?.score is some(score) {
        <HuntResult cave={report.cave} score={score} percent_charted={homecoming.percent_charted}/>
      } else {
        <Home homecoming={homecoming} has_given_up={report.has_given_up}/>
      }
    } else if report.hunt is some(hunt) {
      if hunt.clicks_left == 0 {
        <p>"No clicks left. Each new moth gives two more."</p>
      } else {
        <p>"Guide it to the moths, and then to the nest. Keep off the rock."</p>
      }
    } else {
      <p>
        if report.has_given_up {
          "The hunt is over, and this flight won't count."
        } else if controls.settings.flies_itself {
          "The swiftlet is feeling its way home. Press anywhere to guide it."
        } else {
          "Press where it should fly. Catch moths, and follow the red light to the nest."
        }
        <Invitation/>
      </p>
    }
  </section>
}

view Invitation() {
  " "
  <Button class="link" on.press={controls.run(:hunt)}>"Try a hunt"</Button>
}

view Home(homecoming: Homecoming, has_given_up: Bool) {
  <p>
    <strong>
      "Home, with {homecoming.moths.with_noun("moth", "moths")} and {homecoming.percent_charted}% of the walls charted."
    </strong>
    if has_given_up {
      " The hunt ended before the nest, so this flight won't count."
    } else {
      " The crystal chamber is sealed. It returned no echo, so the map never showed it."
    }
    <Invitation/>
  </p>
  <Button class="primary" on.press={controls.run(:next_cave)}>"Fly on"</Button>
}

view HuntResult(cave: CaveNumber, score: Score, percent_charted: Int) {
  <p>
    <strong>{in_words(score)}</strong>
    " {percent_charted}% of the walls charted. "
    if saved.was_new_best {
      <em>"New best"</em>
    } else if saved.book.best(cave) is some(best) {
      "Best: {in_words(best)}"
    }
  </p>
  <div class="choices">
    <Button on.press={controls.run(:hunt)}>"Hunt again"</Button>
    <Button class="primary" on.press={controls.run(:next_cave)}>"Fly on"</Button>
  </div>
}

fn in_words(score: Score) -> Text {
  [
    score.moths.with_noun("moth", "moths"),
    score.clicks.with_noun("click", "clicks"),
    score.knocks.with_noun("knock", "knocks"),
    score.seconds.with_noun("second", "seconds"),
  ].join(", ")
}

pub view Help() {
  <dialog.Dialog aria-label="How to play" on.close={controls.close_panel()}>
    <h2>"Seeing by clicks"</h2>
    // Only this part scrolls. It starts with the focus, so that the keys can scroll it.
    <div class="instructions" role="region" aria-label="Instructions" tabindex="0" autofocus>
      <p>
        "Each click is a "
        <span class="air">"ripple of air"</span>
        ". When one comes back, the bird paints an "
        <span class="wall">"arc"</span>
        " at the distance that it must have come from. Arcs from several perches pile up into walls."
      </p>
      <p>
        "A ripple that bounces twice comes back late, and paints a "
        <span class="phantom">"ghost"</span>
        " where there may be nothing. Click again too soon, and old echoes are mistaken for new ones."
      </p>
      <p>
        "Press, drag or use the arrow keys to fly. Ripples light up "
        <span class="moth">"moths"</span>
        " for the chicks. Reach the nest, and you'll see how true your map was."
      </p>
      <p>
        <Icon name={icons.route}/>
        " Lost? “Show the way” draws a dotted line from the bird to the nest. It bends round the rock that the bird has heard or touched, trusts the air that it has flown through, and takes the dark for open, so click as you go. It never steers or costs a click, and a hunt still counts."
      </p>
      <h3>"Hunting"</h3>
      <p>
        <Icon name={icons.crosshair}/>
        " Hunt begins this cave afresh, with {first_clicks} clicks. The opening click takes one, and after that the bird clicks only for Space or the Click button. Each moth gives {clicks_per_moth} more, the first time that it's caught."
      </p>
      <p>
        "Touching rock is a "
        <span class="knock">"knock"</span>
        ", at most once in two seconds, and frees the moth that you caught last. Turn on “Let it fly” or “Show the rock” before the nest, and the hunt won't count. Slow motion is allowed."
      </p>
      <p>
        <Icon name={icons.book_open}/>
        " The logbook keeps your best in each cave, and can take you to any cave. More moths at the nest is better, then fewer clicks, fewer knocks and fewer seconds."
      </p>
      <shortcuts.Sheet commands={commands}/>
    </div>
    <footer><Button class="primary" on.press={controls.close_panel()}>"Close"</Button></footer>
  </dialog.Dialog>
}
