import shading { vec2 }
import test_tabs { BoundingBox, BrowserTab, TestColor, css, wait }
import extra/gestures
import extra/zoomable/zoom { Extent, Zoom, point_at }
import ../life/brush { paint_bloom }
import ../life/dice { Dice }
import ../life/helpers { east_shallows }
import ../life/lake
import ../browsing { anything, canvas, draw_frame, open_page, painted, toggle_scoreboard }
import ../spotting { is_gray, is_green }
import ../visit { Visit }

with test_tabs

test "a drag paints a stripe that ends when the button is let go, and the wheel zooms" {
  set_time_limit(1h)
  visit = Visit()
  visit.point_at(east_shallows)
  visit.tab.pointer_down()
  visit.point_at(east_shallows - vec2(160, 0))
  visit.tab.pointer_up()
  visit.point_at(east_shallows + vec2(-160, 240))
  draw_frame(visit.tab)
  expect is_green(visit.color_at(east_shallows - vec2(80, 0)))
  expect not is_green(visit.color_at(east_shallows + vec2(-160, 180)))

  expect visit.tab.is_disabled("Zoom out")
  visit.tab.scroll_by(canvas, 0.0, -200.0)
  expect visit.tab.is_enabled("Zoom out")
}

test "holding the brush still goes on adding algae" {
  set_time_limit(1h)
  visit = Visit()
  visit.point_at(east_shallows)
  visit.tab.pointer_down()
  wait(600ms)
  at_first = painted(visit.tab)
  wait(600ms)
  expect painted(visit.tab) > at_first > 0
}

test "nothing is painted between a finger and a mouse that's moved at the same time" {
  set_time_limit(1h)
  visit = Visit()
  visit.tab.finger_down(canvas, 260.0, 260.0)
  wait(400ms)
  visit.point_at(east_shallows)
  wait(200ms)
  visit.tab.finger_up()
  wait(600ms)
  expect painted(visit.tab) == 0
}

test "nothing is painted between the two places when the view jumps under a held brush" {
  set_time_limit(1h)
  visit = Visit()
  for _ in 0..5 { visit.tab.click("Zoom in") }

  // This is on the middle island, and then on the far shore.
  visit.tab.point_at(canvas, 560.0, 490.0)
  visit.tab.pointer_down()
  wait(200ms)
  visit.tab.press("0")
  visit.tab.point_at(canvas, 561.0, 490.0)
  visit.tab.pointer_up()
  wait(600ms)
  expect painted(visit.tab) == 0
}

test "a dab from the keyboard doesn't end the pointer's stroke" {
  set_time_limit(1h)
  visit = Visit()
  visit.point_at(east_shallows)
  visit.tab.pointer_down()
  visit.tab.press("a")
  wait(600ms)
  at_first = painted(visit.tab)
  wait(600ms)
  expect painted(visit.tab) > at_first
}

// What a viewer of an 800 by 500 window can see of the brush, with no thought of events or queues.
// This model and its figures are kept apart from painter.stet and camera.stet on purpose.
data Onlooker { visit: Visit, zoom: Zoom = Zoom() }

fn Onlooker.brush_at(self, x: F64, y: F64) -> (Vec2, F32) {
  across = point_at(x, @zoom.x, @zoom.scale, Extent(800.0, 800.0))
  down = point_at(y, @zoom.y, @zoom.scale, Extent(500.0, 500.0))
  (vec2(F32(across), F32(down)) * lake.size, clamp(F32(84.0 / @zoom.scale), 12, 56))
}

fn Onlooker.expect_dab(edit self, x: F64, y: F64) {
  (center, radius) = @brush_at(x, y)
  paint_bloom(edit @visit.twin, center, radius, 600)
}

fn Onlooker.press(edit self, key: Str) {
  @visit.tab.press(key)
  if key == "a" { @expect_dab(400.0, 250.0) }
  if gestures.key(KeyEvent { key, target_is_self: true }, 800.0, 500.0) is some(motion) {
    @zoom.follow(motion, Extent(800.0, 800.0), Extent(500.0, 500.0), 32.0)
  }
}

fn roll_below(limit: Int, edit dice: Dice) -> Int { (dice.roll() * F32(limit)).to_int_clamped() }

fn point_on_lake(visit: Visit, edit dice: Dice) -> (F64, F64) {
  loop {
    (x, y) = (F64(60 + roll_below(560, edit dice)), F64(80 + roll_below(340, edit dice)))
    around = BoundingBox { x: x - 1.0, y: y - 1.0, width: 2.0, height: 2.0 }
    if not visit.tab.bounding_box(css(".almanac")).overlaps(around) { return (x, y) }
  }
}

test "a held brush paints under itself and nowhere else, whatever is done meanwhile" {
  set_time_limit(1h)
  var onlooker = Onlooker { visit: Visit() }, dice = Dice(1)
  tab = onlooker.visit.tab
  toggle_scoreboard(tab)
  keys = ["ArrowLeft", "ArrowRight", "ArrowUp", "ArrowDown", "+", "+", "-", "0", "a", "n"]
  for round in 0..24 {
    (x, y) = point_on_lake(onlooker.visit, edit dice)
    is_finger = round % 2 == 1
    if is_finger {
      tab.finger_down(canvas, x, y)
    } else {
      tab.point_at(canvas, x, y)
      tab.pointer_down()
    }

    onlooker.expect_dab(x, y)

    // A finger's paint is held back for its first frame.
    if is_finger { wait(200ms) }
    for _ in 0..3 {
      for _ in 0..roll_below(3, edit dice) {
        onlooker.press(keys[roll_below(keys.size, edit dice)])
      }

      // The mouse trembles if it holds the brush, and wanders off if it doesn't.
      if dice.chance(0.5) {
        tab.point_at(anything, if is_finger { 680.0 - x } else { x + 1.0 }, y)
        if not is_finger { tab.point_at(canvas, x, y) }
      }

      wait(200ms)
      (center, radius) = onlooker.brush_at(x, y)
      paint_bloom(edit onlooker.visit.twin, center, radius, 260)
    }

    if is_finger { tab.finger_up() } else { tab.pointer_up() }
    wait(600ms)
    expect painted(tab) == onlooker.visit.twin.habitat.ledger.painted
  }

  expect onlooker.visit.twin.habitat.ledger.painted > 100_000
}

// The colors where the outline would be, to the left and right of a point.
fn colors_beside(tab: BrowserTab, x: F64, y: F64) -> List<TestColor> {
  tab.point_at(canvas, x, y)
  draw_frame(tab)
  [x - 42.0, x + 42.0].map(side => tab.color_at(canvas, side, y))
}

test "the brush's outline is gray over deep water and green over shallows, and the hand has none" {
  set_time_limit(1h)
  tab = open_page()
  over_deep = colors_beside(tab, 416.0, 416.0)
  bare = [1_030.0, 1_114.0].map(x => tab.color_at(canvas, x, 496.0))
  over_shallows = colors_beside(tab, 1_072.0, 496.0)
  expect over_deep.all(is_gray) and over_shallows.all(is_green)

  tab.click("Look around")
  expect colors_beside(tab, 1_072.0, 496.0) == bare
}
