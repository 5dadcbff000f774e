// Tapping the buttons, above all with a second finger while the first steers.
import test_tabs { BrowserTab, css, role, wait }
import ./app { FirstCave }
import ./commands
import ./test_pages {
  PlainRoom, figures, is_on, lift_both, open_phone, press_east, save_best, tools_that_are_on,
}
import ./test_pictures { shows_goal }

with test_tabs

fn hold_second_finger(tab: BrowserTab, button: Str) {
  box = tab.bounding_box(button)
  tab.finger_down(button, box.width / 2, box.height / 2, finger: 2)
}

fn tap_with_second_finger(tab: BrowserTab, button: Str) {
  hold_second_finger(tab, button)
  wait(100ms)
  tab.finger_up(finger: 2)
  wait(100ms)
}

test "while one finger steers, another works the buttons, and doesn't steer or click" {
  set_time_limit(12m)
  tab = open_phone()
  tab.tap("Hunt")
  wait(3s)
  tab.finger_down(css("canvas"), 195.0, 422.0)
  tools = ["Slow motion", "Show the way", "Whole cave"]
  for tool in tools { tap_with_second_finger(tab, tool) }
  expect tools.all(tool => is_on(tab, tool)) and figures(tab)[1] == "11 clicks left"

  expect not shows_goal(tab, 300.0, 480.0)
  tab.finger_move(css("canvas"), 300.0, 480.0)
  expect shows_goal(tab, 300.0, 480.0)

  tap_with_second_finger(tab, "Slow motion")
  expect not is_on(tab, "Slow motion") and shows_goal(tab, 300.0, 480.0)
  tap_with_second_finger(tab, "Logbook")
  tab.finger_up()
  wait(1s)
  expect tab.is_visible("Your best hunts")
}

test "with no finger on the cave, a tap, a click of the mouse and Enter each count once" {
  set_time_limit(12m)
  tab = open_phone()
  for way in ["tap", "mouse", "enter"] {
    for is_slow in [true, false] {
      match way {
        "tap" => tab.tap("Slow motion")
        "mouse" => tab.click("Slow motion")
        else => tab.press_in("Slow motion", "enter")
      }

      wait(500ms)
      expect is_on(tab, "Slow motion") == is_slow
    }
  }
}

fn tap_cave(tab: BrowserTab, keeps_finger_down: Bool) {
  tab.finger_down(css("canvas"), 195.0, 422.0)
  wait(50ms)
  if not keeps_finger_down { tab.finger_up() }
}

// What the buttons can change.
fn state_of(tab: BrowserTab) -> List<Text> {
  tools_that_are_on(tab)
    + figures(tab)[..1]
    + tab.texts(css("h2, .trouble, .caption, main:has(.clicker) li.air"))
}

// The names of the buttons that are in front.
fn buttons_in(tab: BrowserTab) -> List<Text> {
  front = if tab.count(css("dialog")) == 1 { "dialog" } else { "main" }
  tools = List.filled_by(tab.count(css("{front} nav button")), k => {
    tab.name_of(css("nav button:nth-child({k + 1})"))
  })

  tools + tab.texts(css("{front} button:not(nav button, .row-link)"))
}

// From a page that has just loaded, these buttons are tapped in turn while one finger stays down.
data Round { buttons: List<Text>, is_hunt: Bool = false, is_home: Bool = false }

const rounds: List<Round> = [
  Round {
    buttons: ["Try a hunt", "Click", "Show the way", "Slow motion", "Show the rock", "Hunt"],
  },
  Round { buttons: ["Let it fly", "Whole cave", "Next cave", "Help", "Close"], is_hunt: true },
  Round { buttons: ["Logbook", "Go", "Close", "Logbook", "Cave 7"] },
  Round { buttons: ["Try a hunt"], is_home: true },
  Round { buttons: ["Fly on"], is_home: true },
  Round { buttons: ["Hunt again"], is_hunt: true, is_home: true },
  Round { buttons: ["Fly on"], is_hunt: true, is_home: true },
]

test "every button does just the same for a second finger as for a finger that's alone"
    with FirstCave = PlainRoom {} {
  set_time_limit(20m)
  var seen = Set<Text>()
  for k, round in rounds {
    alone = open_phone(browser: "alone {k}")
    second = open_phone(browser: "second {k}")
    for tab in [alone, second] {
      save_best(tab, 7, 14, 40, 10, 300)
      tab.press(if round.is_hunt { "h" } else { "f" })
      if round.is_home { press_east(tab, 40) }
    }

    wait(if round.is_home { 3s } else { 500ms })
    tap_cave(alone, keeps_finger_down: false)
    tap_cave(second, keeps_finger_down: true)
    for button in round.buttons {
      for name in buttons_in(alone) { seen.add(name) }
      before = state_of(alone)
      for tab in [alone, second] { hold_second_finger(tab, button) }
      wait(400ms)
      for tab in [alone, second] { tab.finger_up(finger: 2) }
      wait(400ms)
      expect state_of(second) == state_of(alone) and state_of(alone) != before
    }

    second.finger_up()
    for tab in [alone, second] { tab.close() }
  }

  expect seen.all(name => rounds.any(round => round.buttons.has(name)))
}

test "the finger on the cave goes on steering after a tap on any button that opens nothing" {
  set_time_limit(12m)
  tab = open_phone()
  tap_cave(tab, keeps_finger_down: true)
  for k, command in commands.all.filter(command => command.id is not (:click | :logbook | :help)) {
    tap_with_second_finger(tab, command.label)
    (x, y) = (60.0 + F64(k % 2) * 270, 250.0)
    expect not shows_goal(tab, x, y)
    tab.finger_move(css("canvas"), x, y)
    expect shows_goal(tab, x, y)
  }
}

test "“Let it fly” is on at a second finger's tap, and takes over once the first is lifted" {
  set_time_limit(12m)
  tab = open_phone()
  tab.tap("Hunt")
  tab.finger_down(css("canvas"), 60.0, 250.0)
  tap_with_second_finger(tab, "Let it fly")
  expect is_on(tab, "Let it fly") and not tab.is_visible("Click") and shows_goal(tab, 60.0, 250.0)
  tab.finger_up()
  expect not shows_goal(tab, 60.0, 250.0) and is_on(tab, "Let it fly")
}

test "unlike its button, F lets the bird go while a finger is still down" {
  set_time_limit(12m)
  tab = open_phone()
  tab.finger_down(css("canvas"), 60.0, 250.0)
  expect shows_goal(tab, 60.0, 250.0)
  tab.press("f")
  expect not shows_goal(tab, 60.0, 250.0) and is_on(tab, "Let it fly")
}

test "a hunt that's begun while “Let it fly” waits for a finger goes on once that's lifted" {
  set_time_limit(12m)
  tab = open_phone()
  tab.tap("Hunt")
  tap_cave(tab, keeps_finger_down: true)
  tap_with_second_finger(tab, "Let it fly")
  expect tab.has_text(role(:status), "The hunt is over")
  tap_with_second_finger(tab, "Hunt")
  tab.finger_up()
  wait(2s)
  expect not is_on(tab, "Let it fly") and tab.is_visible("Click")
  expect figures(tab)[1] == "11 clicks left"
}

test "a second finger can open the logbook in a hunt, and go to a cave that's typed there" {
  set_time_limit(12m)
  tab = open_phone()
  tab.tap("Hunt")
  tap_cave(tab, keeps_finger_down: true)
  tap_with_second_finger(tab, "Logbook")
  wait(500ms)
  tab.type("Cave number", " 012 ")
  tap_with_second_finger(tab, "Go")
  expect not tab.is_visible("Your best hunts")
    and figures(tab)[..2] == ["Cave 12", "11 clicks left"]
}

test "a tap counts whichever finger came first, but a slide or a pinch presses nothing" {
  set_time_limit(12m)
  tab = open_phone()
  save_best(tab, 7, 14, 40, 10, 300)
  hold_second_finger(tab, "Slow motion")
  tap_cave(tab, keeps_finger_down: false)
  tab.finger_up(finger: 2)
  wait(500ms)
  expect is_on(tab, "Slow motion")

  tap_cave(tab, keeps_finger_down: true)
  hold_second_finger(tab, "Slow motion")
  tab.finger_move("Slow motion", 20.0, -60.0, finger: 2)
  lift_both(tab)
  expect is_on(tab, "Slow motion")

  // One of the pinching fingers stays still, on the cave's row.
  tab.tap("Logbook")
  wait(500ms)
  hold_second_finger(tab, "Cave 7")
  tab.finger_down("Cave 7", 100.0, 5.0)
  tab.finger_move("Cave 7", 180.0, 5.0)
  lift_both(tab)
  expect tab.is_visible("Your best hunts") and figures(tab)[0] == "Cave 1"
}
