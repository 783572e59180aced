// site/test/windows.mjs tries many more sizes, with the panels at their fullest.
import test_tabs { BoundingBox, BrowserTab, css, wait }
import ../browsing { anything, click_at, open_page, toggle_scoreboard }

with test_tabs

const windows = [
  (320, 400),
  (360, 400),
  (500, 400),
  (560, 400),
  (540, 360),
  (480, 320),
  (568, 232),
  (390, 800),
  (800, 390),
]

fn is_within(box: BoundingBox, width: Int, height: Int) -> Bool {
  box.x >= 0.0
    and box.y >= 0.0
    and box.x + box.width <= F64(width)
    and box.y + box.height <= F64(height)
}

fn expect_clear_buttons(tab: BrowserTab, width: Int, height: Int) {
  buttons = tab.bounding_boxes(css(".toolbar button, .zoom button"))
  panels = tab.bounding_boxes(css(".title, .panel:not(.toolbar)"))
  expect buttons.size == 9
  for button in buttons {
    expect is_within(button, width, height)
    expect buttons.count(other => other.overlaps(button)) == 1
    expect not panels.any(panel => panel.overlaps(button))
  }
}

test "in small windows every button is whole and clear, with the grounds open or folded" {
  set_time_limit(1h)
  for has_touch in [false, true] {
    tab = open_page(800, 390, has_touch)
    for (width, height) in windows {
      tab.resize(width, height)
      for is_open in [true, false] {
        // A click fails if something else covers its target.
        wait(600ms)
        toggle_scoreboard(tab)
        expect tab.is_visible(css(".scoreboard table")) == is_open
        expect_clear_buttons(tab, width, height)
        if tab.is_visible(css(".spyglass")) { tab.click("Follow another bird") }
      }
    }
  }
}

test "a button's tooltip doesn't keep the pointer from the next one" {
  set_time_limit(1h)
  tab = open_page(390, 800)
  tab.hover("Paint algae")
  wait(600ms)
  expect tab.is_visible(css("[role=tooltip]"))
  hand = tab.bounding_box("Look around")
  click_at(tab, hand.x + hand.width / 2.0, hand.y + hand.height / 2.0, anything)
  expect tab.attribute(css(".toolbar [aria-label='Look around']"), "aria-pressed") == "true"
}

test "each part is left out of just the windows that are too small for it" {
  set_time_limit(1h)
  tab = open_page()
  for (part, width, height, is_shown) in [
    (".spyglass", 479, 469, false),
    (".spyglass", 480, 469, true),
    (".spyglass", 479, 470, true),
    (".spyglass", 568, 319, false),
    (".spyglass", 568, 320, true),
    (".almanac", 568, 319, false),
    (".almanac", 568, 320, true),
    (".happenings", 560, 359, false),
    (".happenings", 561, 359, true),
    (".happenings", 560, 360, true),
  ] {
    tab.resize(width, height)
    expect tab.is_visible(css(part)) == is_shown
  }
}
