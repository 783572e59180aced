import test_tabs { css, wait }
import ../life/helpers { east_shallows }
import ../visit { Visit }

with test_tabs

const surface = css("main > canvas")

// The panel's figure, once it has caught up.
fn units_painted(visit: Visit) -> Int {
  wait(600ms)
  visit.numbers_in(".accounts p")[1]
}

test "nothing is painted between a finger and a mouse that's moved at the same time" {
  set_time_limit(1h)
  visit = Visit()
  visit.tab.finger_down(surface, 260.0, 260.0)
  wait(400ms)
  visit.point_at(east_shallows)
  wait(200ms)
  visit.tab.finger_up()
  expect units_painted(visit) == 0
}

test "nothing is painted between the two places when the view jumps under a held brush" {
  set_time_limit(1h)
  visit = Visit()
  for _ in 0..5 { visit.tab.click("Zoom in") }

  // This is on the middle island, and then on the far shore.
  visit.tab.point_at(surface, 560.0, 490.0)
  visit.tab.pointer_down()
  wait(200ms)
  visit.tab.press("0")
  visit.tab.point_at(surface, 561.0, 490.0)
  visit.tab.pointer_up()
  expect units_painted(visit) == 0
}

test "a dab from the keyboard doesn't end the pointer's stroke" {
  set_time_limit(1h)
  visit = Visit()
  visit.point_at(east_shallows)
  visit.tab.pointer_down()
  visit.tab.press("a")
  at_first = units_painted(visit)
  expect units_painted(visit) > at_first
}
