// site/test/mouse.mjs has what needs two buttons, or a release that the page doesn't hear.
import shading { Vec2, vec2 }
import test_tabs { BrowserTab, becomes_true, css, wait }
import ../life/brush { Stroke }
import ../life/world { World }
import ../browsing {
  anything, canvas, click_at, flags_shown, is_first_flag_at, numbers_in, open_page, painted,
}
import ../spotting { place_of }

with test_tabs

test "hiding the tab ends a mouse's stroke or a finger's, and Undo can take it back" {
  set_time_limit(1h)
  tab = open_page()
  for is_finger in [false, true] {
    tab.point_at(canvas, 1_072.0, 496.0)
    if is_finger { tab.finger_down(canvas, 1_072.0, 496.0) } else { tab.pointer_down() }
    wait(1s)
    tab.hide()
    tab.show()
    wait(200ms)
    units = painted(tab)
    expect units > 0 and tab.is_enabled("Undo")

    if is_finger {
      tab.finger_move(canvas, 720.0, 656.0)
    } else {
      tab.point_at(canvas, 720.0, 656.0)
    }

    wait(1s)
    expect painted(tab) == units
    if is_finger { tab.finger_up() } else { tab.pointer_up() }
    tab.press("u")
    wait(200ms)
    expect painted(tab) == 0 and flags_shown(tab) == []
  }
}

test "a click on the panel of pigment does nothing, but a stroke may pass under it" {
  set_time_limit(1h)
  tab = open_page()
  click_at(tab, 240.0, 660.0, anything)
  wait(600ms)
  expect painted(tab) == 0 and flags_shown(tab) == [] and tab.is_disabled("Undo")

  bird = tab.texts(css(".caption h2"))
  tab.click("Look around")
  click_at(tab, 240.0, 660.0, anything)
  wait(200ms)
  expect tab.texts(css(".caption h2")) == bird

  tab.click("Paint algae")
  tab.point_at(canvas, 336.0, 640.0)
  tab.pointer_down()
  tab.point_at(canvas, 240.0, 660.0)
  tab.pointer_up()
  wait(200ms)
  var twin = World(1)
  var stroke = Stroke.begin(vec2(420, 800), 52.5, edit twin)
  stroke.drag_to(vec2(300, 825), edit twin)
  expect painted(tab) == twin.habitat.ledger.painted and flags_shown(tab) == ["1"]
  expect is_first_flag_at(tab, 336.0, 640.0)

  // The wheel still zooms about the panel's middle, which is below the flag and to its left.
  foot = tab.bounding_boxes(css(".flag"))[0]
  tab.scroll_by(css(".almanac"), 0.0, -100.0)
  moved = tab.bounding_boxes(css(".flag"))[0]
  expect moved.x > foot.x + 5.0 and moved.y < foot.y - 5.0
}

// Undo is disabled for as long as a stroke lasts, even one over dry land. The pointer leaves before
// it's let go, so that no button is clicked.
fn press_starts_stroke(tab: BrowserTab, x: F64, y: F64) -> Bool {
  tab.point_at(anything, x, y)
  tab.pointer_down()
  has_started = tab.is_disabled("Undo")
  tab.point_at(anything, 1.0, 1.0)
  tab.pointer_up()
  has_started
}

test "no press on any part of any panel starts a stroke, though one on the title does" {
  set_time_limit(1h)
  tab = open_page()
  click_at(tab, 1_072.0, 496.0)
  wait(200ms)
  for (width, height) in [(1_280, 800), (390, 800)] {
    tab.resize(width, height)
    wait(200ms)
    for box in tab.bounding_boxes(css(".panel, .zoom button")) {
      // The corners are rounded.
      for x in [box.x + 6.0, box.x + box.width / 2.0, box.x + box.width - 6.0] {
        for y in [box.y + 6.0, box.y + box.height / 2.0, box.y + box.height - 6.0] {
          expect not press_starts_stroke(tab, x, y)
        }
      }
    }

    expect press_starts_stroke(tab, 60.0, 24.0)
  }
}

const no_gpu = "This page needs WebGPU."

test "clicks and keys on the blank page aren't carried out when the lake comes back" {
  set_time_limit(1h)
  tab = open_page()
  click_at(tab, 1_072.0, 496.0)
  wait(200ms)
  units = painted(tab)
  tab.lose_gpu()
  expect becomes_true(3s, () => tab.is_visible(no_gpu))
  for (x, y) in [
    (720, 656), (336, 640), (720, 312), (560, 104), (560, 620), (900, 640), (1_072, 300),
  ] {
    click_at(tab, F64(x), F64(y), anything)
  }

  tab.press("a")
  tab.press("u")
  wait(6s)
  expect not tab.is_visible(no_gpu) and painted(tab) == units and flags_shown(tab) == ["1"]
  tab.press("u")
  wait(200ms)
  expect painted(tab) == 0
}

fn try_every_way_to_paint(tab: BrowserTab) {
  click_at(tab, 720.0, 656.0, anything)
  tab.finger_down(anything, 336.0, 640.0)
  tab.finger_move(anything, 720.0, 656.0)
  tab.finger_up()
  tab.press("a")
}

test "whenever the lake isn't shown, nothing paints or undoes, and no stroke carries over" {
  set_time_limit(1h)
  tab = open_page(gpu_missing_for: 1s)

  // The lake hasn't been drawn yet.
  try_every_way_to_paint(tab)
  wait(3s)
  expect painted(tab) == 0

  // This stroke is under way when the lake goes, and the button is still down when it's back.
  tab.point_at(canvas, 1_072.0, 496.0)
  tab.pointer_down()
  wait(400ms)
  tab.point_at(canvas, 1_072.0, 520.0)
  tab.lose_gpu()
  wait(200ms)
  units = painted(tab)
  tab.point_at(canvas, 720.0, 656.0)
  wait(7s)
  tab.point_at(canvas, 336.0, 640.0)
  wait(600ms)
  expect units > 0 and painted(tab) == units and tab.is_enabled("Undo")
  tab.pointer_up()

  // The toolbar stays for a while, before the page says what's wrong.
  tab.lose_gpu()
  expect tab.is_disabled("Undo")
  for is_explained in [false, true] {
    expect tab.is_visible(no_gpu) == is_explained
    tab.press("u")
    try_every_way_to_paint(tab)
    wait(2.2s)
  }

  // This press is made on the blank page, and held until the lake is back.
  expect tab.is_visible(no_gpu)
  tab.pointer_down()
  wait(3s)
  tab.point_at(canvas, 720.0, 312.0)
  wait(600ms)
  tab.pointer_up()
  expect not tab.is_visible(no_gpu) and painted(tab) == units and flags_shown(tab) == ["1"]

  tab.click("Undo")
  wait(200ms)
  expect painted(tab) == 0
}

// Puts two fingers down, this far apart in time, and then spreads and lifts them.
fn pinch(tab: BrowserTab, first: (F64, F64), gap: Duration, second: (F64, F64)) {
  tab.finger_down(anything, first.0, first.1)
  wait(gap)
  tab.finger_down(anything, second.0, second.1, finger: 2)
  tab.finger_move(anything, second.0 * 2.0 - first.0, second.1 * 2.0 - first.1, finger: 2)
  tab.finger_up()
  tab.finger_up(finger: 2)
  wait(80ms)
}

test "a pinch with either finger on the panel of pigment zooms, and paints nothing" {
  set_time_limit(1h)
  tab = open_page(has_touch: true)
  on_lake = (336.0, 640.0)
  on_panel = (240.0, 660.0)
  for (first, second) in [(on_lake, on_panel), (on_panel, on_lake)] {
    pinch(tab, first, 80ms, second)
    wait(600ms)
    expect painted(tab) == 0 and tab.is_enabled("Zoom out")
    tab.press("0")
  }
}

test "a quick second finger makes a pinch that paints nothing, and a late one ends the stroke" {
  set_time_limit(1h)
  tab = open_page(has_touch: true)
  tab.set_frame_rate(25)
  wait(200ms)
  pinch(tab, (1_072.0, 496.0), 80ms, (1_000.0, 560.0))
  wait(400ms)
  expect painted(tab) == 0 and tab.is_enabled("Zoom out")

  tab.press("0")
  pinch(tab, (1_072.0, 496.0), 320ms, (1_000.0, 560.0))
  expect painted(tab) > 0 and flags_shown(tab) == ["1"]
  tab.tap("Undo")
  wait(80ms)
  expect painted(tab) == 0 and flags_shown(tab) == []
}

test "turning the window upright sets the view afresh, wherever it was" {
  set_time_limit(1h)
  tab = open_page(390, 800)
  click_at(tab, 250.0, 330.0)
  wait(200ms)
  at_first = tab.bounding_boxes(css(".flag"))
  tab.resize(800, 390)
  wait(200ms)
  for key in ["+", "+", "left", "up"] { tab.press(key) }
  tab.resize(390, 800)
  wait(200ms)
  expect tab.bounding_boxes(css(".flag")) == at_first
}

test "on a phone the panels fit side by side, one finger paints, and two only zoom" {
  set_time_limit(1h)
  tab = open_page(390, 800, has_touch: true)
  tab.set_frame_rate(20)
  tab.press("p")
  wait(200ms)
  (almanac, spyglass) = (tab.bounding_box(css(".almanac")), tab.bounding_box(css(".spyglass")))
  expect not almanac.overlaps(spyglass) and almanac.x >= 0.0
  expect not tab.bounding_box(css(".title")).overlaps(tab.bounding_box(css(".toolbar")))

  hint = "Drag across the shallows to paint algae."
  tab.finger_down(canvas, 100.0, 430.0)
  wait(50ms)
  tab.finger_down(canvas, 300.0, 430.0, finger: 2)
  tab.finger_move(canvas, 120.0, 430.0, finger: 2)
  tab.finger_up()
  tab.finger_up(finger: 2)
  wait(600ms)
  expect tab.is_disabled("Zoom out") and tab.is_visible(hint)

  tab.finger_down(canvas, 326.0, 429.0)
  tab.finger_up()
  wait(600ms)
  expect not tab.is_visible(hint)
}

test "with Shift held, a drag moves the view and paints nothing" {
  set_time_limit(1h)
  tab = open_page()
  click_at(tab, 720.0, 312.0)
  tab.click("Zoom in")
  wait(600ms)
  units = painted(tab)
  expect units > 0 and is_first_flag_at(tab, 800.0, 224.0)

  tab.key_down("shift")
  tab.point_at(canvas, 800.0, 500.0)
  tab.pointer_down()
  tab.point_at(canvas, 760.0, 500.0)
  tab.pointer_up()
  tab.key_up("shift")
  wait(600ms)
  expect painted(tab) == units and is_first_flag_at(tab, 760.0, 224.0)
}

// The spyglass's number for the bird that's drawn nearest to a place, on a new lake.
fn number_of_bird_nearest(place: Vec2) -> Int {
  birds = World(1).birds
  nearest = birds.min_by(bird => (place_of(bird) - place).length()) else panic("there are birds")
  nearest.id + 1
}

test "a click with the right button or with Shift picks a bird, though the brush is in hand" {
  set_time_limit(1h)
  tab = open_page()
  tab.point_at(canvas, 1_072.0, 496.0)
  tab.right_click(canvas)
  wait(200ms)
  expect numbers_in(tab, ".caption h2") == [number_of_bird_nearest(vec2(1_340, 620))]

  tab.key_down("shift")
  click_at(tab, 720.0, 656.0)
  tab.key_up("shift")
  wait(600ms)
  expect numbers_in(tab, ".caption h2") == [number_of_bird_nearest(vec2(900, 820))]
  expect painted(tab) == 0 and tab.is_disabled("Undo")
}

test "a touch that's canceled at once paints nothing, and one that's canceled later can be undone" {
  set_time_limit(1h)
  tab = open_page(has_touch: true)
  tab.finger_down(canvas, 1_072.0, 496.0)
  tab.cancel_touch()
  wait(600ms)
  expect painted(tab) == 0 and flags_shown(tab) == []

  tab.finger_down(canvas, 1_072.0, 496.0)
  wait(1s)
  tab.cancel_touch()
  wait(200ms)
  units = painted(tab)
  wait(1s)
  expect units > 0 and painted(tab) == units and flags_shown(tab) == ["1"]
  tab.tap("Undo")
  wait(200ms)
  expect painted(tab) == 0
}
