// No pinch may zoom the page, since the buttons would then be out of view.
import test_tabs { BoundingBox, BrowserTab, css, wait }
import ./test_layouts { expect_to_fit }
import ./test_pages { figures, lift_both, open_phone, phones, save_best, upright_phone }

with test_tabs

// Puts two fingers down this far apart, on the middle of the target, and spreads them. They stay
// down, since a test's zoom ends when they lift.
fn spread(tab: BrowserTab, target: Str, from: F64, to: F64) {
  box = tab.bounding_box(target)
  (x, y) = (box.width / 2, box.height / 2)
  tab.finger_down(target, x - from / 2, y)
  tab.finger_down(target, x + from / 2, y, finger: 2)
  tab.finger_move(target, x - to / 2, y)
  tab.finger_move(target, x + to / 2, y, finger: 2)
  wait(100ms)
}

test "a pinch on the logbook or the help leaves every button in view, and one finger still scrolls" {
  set_time_limit(12m)
  window = upright_phone
  tab = open_phone(window: window)
  for cave in 1..=50 { save_best(tab, cave * 199, 14, 40, 10, 300) }
  tab.tap("Hunt")
  for (panel, text, piece) in [
    ("Logbook", ".bests", ".row-link"), ("Help", ".instructions", "h3"),
  ] {
    tab.tap(panel)
    wait(500ms)
    spread(tab, css(text), from: 100, to: 180)
    expect_to_fit(tab, "nav button, .clicker", window)
    lift_both(tab)

    before = tab.bounding_boxes(css(piece))[0]
    tab.finger_down(css(text), 150.0, 300.0)
    tab.finger_move(css(text), 150.0, 100.0)
    tab.finger_up()
    expect tab.bounding_boxes(css(piece))[0].y < before.y - 100

    tab.tap("Close")
    expect tab.count(css("nav button, .clicker")) == 10 and figures(tab)[0] == "Cave 1"
    expect_to_fit(tab, "nav button, .clicker", window)
  }
}

test "no pinch moves the page, whatever it begins on" {
  set_time_limit(12m)
  window = phones[each(0, 1)]
  tab = open_phone(window: window)
  save_best(tab, 7, 14, 40, 10, 300)
  page = tab.bounding_box(css("main"))
  for (key, parts) in [
    ("f", "main > *, button"),
    ("h", ".clicker"),
    ("l", "dialog > *, td, input"),
    ("?", "dialog > *"),
  ] {
    tab.press(key)
    wait(500ms)

    // Fingers are placed from the corner of what's in front. The last pinch is outside any dialog.
    front = css(if tab.count(css("dialog")) == 1 { "dialog" } else { "main" })
    corner = tab.bounding_box(front)
    for box in tab.bounding_boxes(css(parts)) + [BoundingBox { ..page, width: 12, height: 12 }] {
      (x, y) = (box.x + box.width / 2 - corner.x, box.y + box.height / 2 - corner.y)
      tab.finger_down(front, x - 4, y)
      tab.finger_down(front, x + 4, y, finger: 2)
      tab.finger_move(front, page.width - 2 - corner.x, 2 - corner.y, finger: 2)
      expect tab.bounding_box(css("main")) == page
      tab.cancel_touch()
    }

    tab.press("escape")
  }
}
