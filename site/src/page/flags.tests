import shading { Vec2, vec2 }
import test_tabs { BoundingBox, BrowserTab, css, wait }
import ../life/helpers { deep_water, east_shallows, far_apart }
import ../life/world { World }
import ../browsing { click_at, flags_shown, open_page, painted, toggle_scoreboard }
import ../visit { Visit, clear_of_almanac }

with test_tabs

fn is_planted_at(visit: Visit, index: Int, place: Vec2) -> Bool {
  (foot, (x, y)) = (visit.tab.bounding_boxes(css(".flag"))[index], visit.pixel_of(place))
  foot.x.is_near(x, 0.5) and foot.y.is_near(y, 0.5)
}

test "a flag stands where its ground was founded, at one size, and the brush paints through it" {
  set_time_limit(1h)
  var visit = Visit(height: clear_of_almanac)
  tab = visit.tab
  north_shore = vec2(760, 36)
  for at in [deep_water, east_shallows, north_shore] { visit.dab(at) }
  wait(200ms)
  expect flags_shown(tab) == ["1", "2"]
  expect is_planted_at(visit, 0, east_shallows) and is_planted_at(visit, 1, north_shore)
  [cloth, topmost] = tab.bounding_boxes(css(".flag span")) else panic("there are two flags")
  expect cloth.height >= 14.0 and topmost.y >= 0.0

  visit.dab(east_shallows + vec2(20, -36))
  wait(600ms)
  expect painted(tab) == visit.twin.habitat.ledger.painted

  visit.look_at(east_shallows - 10)
  expect is_planted_at(visit, 0, east_shallows)
  expect tab.bounding_boxes(css(".flag span"))[0].height == cloth.height

  tab.click("Ground 1")
  expect tab.texts(css(".flag.is-lit")) == ["1"]
  expect tab.bounding_box(css(".flag.is-lit span")).height > cloth.height + 4.0

  visit.show_all()
  toggle_scoreboard(tab)
  tab.click("Paint algae")
  for at in far_apart[1..6] { visit.dab(at) }
  wait(200ms)

  // Ground 1 was painted again after ground 2 was founded.
  expect flags_shown(tab) == ["1", "3", "4", "5", "6", "7"]
}

// No cloth lies on another, and no pole crosses another's number.
fn are_flags_readable(tab: BrowserTab) -> Bool {
  cloths = tab.bounding_boxes(css(".flag span"))
  for index, foot in tab.bounding_boxes(css(".flag")) {
    own = cloths[index]
    (top, bottom) = (min(own.y, foot.y), max(own.y + own.height, foot.y))
    pole = BoundingBox { x: foot.x - 2.0, y: top, width: 4.0, height: bottom - top }
    for other, cloth in cloths {
      number = BoundingBox { ..cloth, x: cloth.x + 5.0, width: cloth.width - 10.0 }
      if other != index and (own.overlaps(cloth) or pole.overlaps(number)) { return false }
    }
  }

  not tab.overflows_horizontally(css(".flag span"))
}

test "on a phone, flags 12 and 13 read in full from 16 pixels apart, with either one lit" {
  set_time_limit(1h)
  tab = open_page(390, 800)
  tab.click("Show all")
  for _ in 0..11 {
    click_at(tab, 327.0, 429.0)
    tab.press("u")
  }

  for x in [73.0, 89.0] { click_at(tab, x, 461.0) }
  wait(200ms)
  tab.press("g")
  lit_in_turn: List<List<Text>> = [[], ["12"], ["13"]]
  for lit in lit_in_turn {
    expect flags_shown(tab) == ["12", "13"] and tab.texts(css(".flag.is-lit")) == lit
    expect are_flags_readable(tab)
    for index, foot in tab.bounding_boxes(css(".flag")) {
      expect foot.x.is_near([73.0, 89.0][index], 0.5) and foot.y.is_near(461.0, 0.5)
    }

    tab.press("g")
  }
}

// Six points of a phone's full view, in the shallows and as close together as flags can be.
fn crowd_around(middle: Vec2) -> List<Vec2> {
  shallows = World(1).habitat.shallows
  around = List.filled_by(61 * 61, index => middle + vec2(F32(index % 61), F32(index / 61)) - 30)
  var crowd = List<Vec2>()
  for point in around.sorted_by(point => (point - middle).length()) {
    is_shallow = shallows.has((point - vec2(0, 278.125)) * 1_600 / 390)
    if is_shallow and crowd.all(other => (other - point).length() > 15) { crowd.push(point) }
  }

  crowd.truncate(6)
  crowd
}

test "six flags in a huddle all read in full, at each zoom and whichever is lit" {
  set_time_limit(1h)
  tab = open_page(390, 800)
  tab.click("Show all")
  for point in crowd_around(vec2(220, 385)) { click_at(tab, F64(point.x), F64(point.y)) }
  wait(200ms)
  expect tab.count(css(".flag")) == 6
  for _ in 0..4 {
    for _ in 0..8 {
      expect are_flags_readable(tab)
      tab.press("g")
    }

    tab.press("+")
  }
}
