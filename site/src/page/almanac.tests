import shading { vec2 }
import test_tabs { css, wait }
import ../browsing { numbers_in, toggle_scoreboard }
import ../visit { Visit }

with test_tabs

test "after a glut, the pigment's figures are clear of each other at any width" {
  set_time_limit(1h)
  visit = Visit()
  tab = visit.tab
  toggle_scoreboard(tab)
  visit.point_at(vec2(100, 300))
  tab.pointer_down()
  for row in 0..60 {
    visit.point_at(vec2(F32(10 + row % 2 * 1_580), F32(20 + row * 16)))
  }

  tab.pointer_up()
  tab.press("h")
  tab.press("p")
  wait(48s)
  tab.press("p")
  [algae, birds, _, feathers] = numbers_in(tab, ".accounts dd") else panic("there are four figures")
  expect algae > 10_000_000 and birds > 1_000_000 and feathers > 1_000_000

  for width in [320, 344, 360, 375, 390, 412, 430, 560, 900, 901, 1_280] {
    tab.resize(width, 700)
    expect not tab.overflows_horizontally(css(".almanac, .almanac *"))
    figures = tab.bounding_boxes(css(".accounts dd"))
    for row, heading in tab.bounding_boxes(css(".accounts dt")) {
      expect figures[row].x - (heading.x + heading.width) >= 2.0
    }
  }
}
