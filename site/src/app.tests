import test_tabs { BrowserTab, css, open_blank_tab, wait }

with test_tabs

fn open_cave() -> BrowserTab {
  tab = open_blank_tab()
  tab.add_gpu()
  tab.resize(500, 312)
  tab.visit("/")
  tab
}

test "the bird is drawn in the middle of the dark" {
  tab = open_cave()
  wait(100ms)
  expect tab.color_at(css("canvas"), 250.0, 156.0).r > 200
  expect tab.color_at(css("canvas"), 400.0, 156.0).b < 30
}
