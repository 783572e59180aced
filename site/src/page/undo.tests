import shading { Vec2, vec2 }
import test_tabs { TestColor, css, wait }
import ../life/helpers { deep_water, east_shallows, far_apart, starting_units }
import ../browsing { draw_frame, flags_shown, given, open_page, painted }
import ../visit { Visit, clear_of_almanac }

with test_tabs

test "U takes back the latest stroke or dab, once, and the panels show it at the next frame" {
  set_time_limit(1h)
  var visit = Visit(height: clear_of_almanac)
  tab = visit.tab
  tab.press("u")
  visit.dab(deep_water)
  wait(600ms)
  expect tab.is_disabled("Undo") and painted(tab) == 0 and given(tab) == [starting_units]

  for y in [620, 680] { visit.dab(vec2(1_340, F32(y))) }
  wait(600ms)
  expect tab.is_enabled("Undo") and given(tab) == [starting_units, 61_582]
  for _ in 0..2 {
    tab.press("u")
    wait(200ms)
    expect tab.is_disabled("Undo") and flags_shown(tab) == ["1"]
    expect painted(tab) == 30_792 and given(tab) == [starting_units, 30_792]
  }

  // This dab is undone before the button has had time to be enabled.
  tab.press("a")
  tab.press("u")
  wait(200ms)
  expect tab.is_disabled("Undo") and painted(tab) == 30_792

  // The brush holds still in the east, and the keyboard dabs in the middle.
  visit.point_at(east_shallows)
  tab.pointer_down()
  tab.press("a")
  wait(400ms)
  tab.pointer_up()
  tab.press("u")
  wait(200ms)
  expect flags_shown(tab) == ["1", "3"] and given(tab)[..2] == [starting_units, 30_792]
  expect painted(tab) == 30_792 + given(tab)[2]

  // The lake is running now.
  tab.press("p")
  visit.dab(far_apart[1])
  wait(400ms)
  expect flags_shown(tab) == ["1", "3", "4"]
  tab.click("Undo")
  wait(200ms)
  expect flags_shown(tab) == ["1", "3"] and tab.is_disabled("Undo")
}

fn colors_at(visit: Visit, places: [Vec2]) -> List<TestColor> {
  draw_frame(visit.tab)
  places.map(place => visit.color_at(place))
}

test "a long stroke can't be undone until it's lifted, and then goes with its flag, row and light" {
  set_time_limit(1h)
  visit = Visit()
  tab = visit.tab
  streak = [vec2(520, 790), vec2(740, 740), vec2(900, 820), vec2(1_040, 810)]
  birds = visit.twin.birds[..6].map(bird => bird.at())
  places = streak.map(place => place) + birds
  before = colors_at(visit, places)

  visit.point_at(streak[0])
  tab.pointer_down()
  for place in streak { visit.point_at(place) }
  wait(200ms)
  tab.key_down("u")
  wait(200ms)
  expect tab.is_disabled("Undo") and flags_shown(tab) == ["1"]
  tab.pointer_up()
  tab.key_repeat("u")
  tab.key_up("u")
  wait(200ms)

  tab.click("Ground 1")
  tab.click("Look around")
  lit = colors_at(visit, places)
  for index, color in lit { expect color != before[index] }

  tab.click("Undo")
  expect colors_at(visit, places) == before
  expect flags_shown(tab) == [] and given(tab) == [starting_units] and painted(tab) == 0
  expect tab.is_disabled("Undo") and tab.is_visible("Choose a row to light its flock.")

  // The keys still work, though the button that had the focus is disabled.
  tab.press("g")
  expect tab.is_visible("Unmarked is lit")
}

test "on a phone, Undo and every other control can be pressed while the grounds' panel is open" {
  set_time_limit(1h)
  tab = open_page(390, 800, has_touch: true)
  tab.tap(css(".scoreboard summary"))
  for (width, height) in [(390, 800), (800, 390), (320, 480), (568, 320)] {
    tab.resize(width, height)
    tab.press("0")
    tab.press("a")
    wait(600ms)
    toolbar = tab.bounding_box(css(".toolbar"))
    for other in tab.bounding_boxes(css(".title, .scoreboard, .zoom button, .spyglass")) {
      expect not toolbar.overlaps(other)
    }

    expect tab.count(css(".scoreboard tbody tr")) == 2
    tab.tap("Undo")
    wait(200ms)
    expect tab.count(css(".scoreboard tbody tr")) == 1 and tab.is_disabled("Undo")

    // A tap fails if something else covers its target.
    for label in [
      "Look around",
      "Paint algae",
      "Pause",
      "Hurry time",
      "Pause",
      "Zoom in",
      "Zoom out",
      "Zoom in",
      "Show all",
      "Follow another bird",
      "Unmarked",
      "About the lake",
      "Back to the lake",
    ] {
      tab.tap(label)
    }
  }
}
