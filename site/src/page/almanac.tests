import shading { vec2 }
import test_tabs { css, wait }
import ../life/helpers { east_shallows }
import ../browsing { numbers_in, toggle_scoreboard }
import ../visit { Visit }

with test_tabs

test "the panels give the census, and the hint goes once something has been painted" {
  set_time_limit(1h)
  var visit = Visit()
  (tab, hint) = (visit.tab, "Drag across the shallows to paint algae.")
  expect tab.is_visible(hint)
  expect tab.texts(css(".hues li")) == ["50,000 white", "0 rose", "0 coral"]
  expect tab.texts(css(".happenings li")) == ["0 feeding", "0 parades", "0 pairs", "0 fledged"]

  visit.paint(east_shallows)
  visit.hurry(135)
  wait(1.2s)
  Census { pigment, at_start, painted, by_band, by_hue, feeding, parades, pairs, fledged, .. } =
    Census(visit.twin)
  expect not tab.is_visible(hint)
  expect tab.texts(css(".accounts dt")) == ["Algae", "Birds", "Chicks", "Feathers"]
  expect numbers_in(tab, ".accounts dd")
    == [pigment.algae, pigment.birds, pigment.chicks, pigment.feathers]
  expect numbers_in(tab, ".accounts p") == [at_start, painted]
  expect numbers_in(tab, ".hues li") == by_hue.map(count => Int(count))
  expect numbers_in(tab, ".happenings li") == [feeding, parades, pairs, fledged]

  heights = tab.bounding_boxes(css(".spectrum span")).map(bar => bar.height)
  for band in 2..20 {
    if heights[band] > heights[band - 1] { expect by_band[band] > by_band[band - 1] }
  }

  expect heights[1..].max() == 20.0 and heights.min() == 2.0
}

test "after a glut, the pigment's figures are clear of each other at any width" {
  set_time_limit(1h)
  visit = Visit()
  tab = visit.tab
  toggle_scoreboard(tab)
  visit.point_at(vec2(100, 300))
  tab.pointer_down()
  for row in 0..60 {
    visit.point_at(vec2(F32(10 + row % 2 * 1_580), F32(20 + row * 16)))
  }

  tab.pointer_up()
  tab.press("h")
  tab.press("p")
  wait(48s)
  tab.press("p")
  [algae, birds, _, feathers] = numbers_in(tab, ".accounts dd") else panic("there are four figures")
  expect algae > 10_000_000 and birds > 1_000_000 and feathers > 1_000_000

  for width in [320, 344, 360, 375, 390, 412, 430, 560, 900, 901, 1_280] {
    tab.resize(width, 700)
    expect not tab.overflows_horizontally(css(".almanac, .almanac *"))
    figures = tab.bounding_boxes(css(".accounts dd"))
    for row, heading in tab.bounding_boxes(css(".accounts dt")) {
      expect figures[row].x - (heading.x + heading.width) >= 2.0
    }
  }
}
