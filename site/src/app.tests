import test_tabs { css, open_blank_tab, role, wait }
import ./test_games { left_alone }
import ./test_pages { figures, open_cave, trace_of }

with test_tabs

test "the figures and the trace follow the first click" {
  set_time_limit(8m)
  tab = open_cave()
  expect figures(tab) == ["Cave 1", "1 click", "0 arcs", "0 of 14 moths"]
  expect tab.has_text(role(:status), "feeling its way home")

  var twin = Game(1)
  for _ in 0..70 { twin.advance(1.0 / 60.0, left_alone) }
  wait(1120ms)
  echoes = twin.world.ear.echoes
  expect figures(tab)[2] == "{echoes.size} arcs"
  expect tab.count(css("line.wall")) == echoes.count(echo => not echo.is_double) > 0
  expect tab.count(css("line.phantom")) == echoes.count(echo => echo.is_double) > 0
  expect trace_of(tab).size > 130
}

test "a browser with no GPU is told so" {
  tab = open_blank_tab()
  tab.visit("/")
  expect tab.is_visible("This page needs WebGPU.")
}
