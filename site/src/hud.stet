// The heading, the buttons and the trace, which lie around the edges of the picture.
import icons { Icon }
import ./buttons { Button }
import ./commands { Action }
import ./controls
import ./ear { listening_ticks }
import ./report { Recording, Report }

pub view Heading(report: Report) {
  <header>
    <h1>"A Cave Seen by Clicks"</h1>
    <ul class="figures">
      <li>"Cave {report.cave}"</li>
      if report.hunt is some(hunt) {
        <li class="air">{hunt.clicks_left.with_noun("click left", "clicks left")}</li>
      } else {
        <li class="air">{report.clicks.with_noun("click", "clicks")}</li>
        <li class="wall">{report.arcs.with_noun("arc", "arcs")}</li>
      }
      <li class="moth">"{report.moths_caught} of {report.moths} moths"</li>
      if report.hunt is some(hunt) {
        <li class="knock">{hunt.knocks.with_noun("knock", "knocks")}</li>
        <li>{hunt.seconds.with_noun("second", "seconds")}</li>
      }
    </ul>
  </header>
}

pub view Toolbar() {
  <nav aria-label="Controls">
    <Tool action={:fly_itself} is_on={controls.settings.flies_itself}>
      <Icon name={icons.bird}/>
    </Tool>
    <Tool action={:whole_cave} is_on={controls.settings.shows_whole_cave}>
      <Icon name={icons.map}/>
    </Tool>
    <Tool action={:slow_motion} is_on={controls.settings.is_slow}><Icon name={icons.snail}/></Tool>
    <Tool action={:show_rock} is_on={controls.settings.shows_rock}>
      <Icon name={icons.flashlight}/>
    </Tool>
    <Tool action={:show_way} is_on={controls.shows_way}><Icon name={icons.route}/></Tool>
    <Tool action={:next_cave}><Icon name={icons.skip_forward}/></Tool>
    <Tool action={:hunt}><Icon name={icons.crosshair}/></Tool>
    <Tool action={:logbook}><Icon name={icons.book_open}/></Tool>
    <Tool action={:help}><Icon name={icons.circle_question_mark}/></Tool>
  </nav>
}

view Tool(action: Action, children: view(), is_on: Bool? = none) {
  command = commands.all.first_where(each => each.id == action) else return

  <Button
    class="ghost icon"
    aria-label={command.label}
    aria-pressed={is_on}
    data-tip={command.label}
    data-tip-keys={command.keys.upper_ascii()}
    on.press={controls.run(action)}
  >
    children()
  </Button>
}

// Unlike a `Button`, it acts as soon as it's pressed, by any finger. A click that no pointer made
// comes from the keyboard.
pub view ClickButton(clicks_left: Int) {
  <button
    class="clicker"
    class.spent={clicks_left == 0}
    on.pointerdown={if event.button == 0 { controls.run(:click) }}
    on.click={if event.click_count == 0 { controls.run(:click) }}
  >
    "Click"
  </button>
}

// A later echo is further to the right, as it's further from the bird on the map.
pub view Trace(recording: Recording) {
  <figure>
    <svg viewBox="0 -20 {listening_ticks} 40" preserveAspectRatio="none" aria-hidden="true">
      for k, mark in recording.marks key k {
        <line
          class={if mark.is_ghost { "phantom" } else { "wall" }}
          x1={mark.tick}
          x2={mark.tick}
          y1="-20"
          y2="20"
        />
      }
      <polyline class="air" points={points_of(recording.levels)}/>
    </svg>
    <figcaption>
      <span class="air">"What the bird feels"</span>
      <span class="wall">"wall"</span>
      <span class="phantom">"ghost"</span>
    </figcaption>
  </figure>
}

fn points_of(levels: [F32]) -> Text {
  var points = ""
  for tick, level in levels { points.add("{tick},{(level * -17).to_fixed(1)} ") }
  points
}
