import test_tabs { BrowserTab, TestColor, css, open_blank_tab, open_tab, wait }

with test_tabs

// At this size, a pixel is two paces wide. Frames are few, since they're drawn in software.
fn open_lake() -> BrowserTab {
  tab = open_blank_tab()
  tab.add_gpu()
  tab.resize(800, 500)
  tab.set_frame_rate(5)
  tab.visit("/")
  wait(400ms)
  tab
}

fn color_at(tab: BrowserTab, x: Int, y: Int) -> TestColor {
  tab.color_at(css("main > canvas"), F64(x), F64(y))
}

// How many of the pixels in a square of 5 by 5, three pixels apart, pass the test.
fn count_near(tab: BrowserTab, x: Int, y: Int, passes: fn(TestColor) -> Bool) -> Int {
  List
    .filled_by(25, k => color_at(tab, x + k % 5 * 3 - 6, y + k / 5 * 3 - 6))
    .count(color => passes(color))
}

fn is_white(color: TestColor) -> Bool { color.r > 150 and color.g > 150 and color.b > 150 }

test "the lake has deep water, brighter shallows, an island and a shore" {
  set_time_limit(2m)
  tab = open_lake()
  (deep, shallow) = (color_at(tab, 260, 260), color_at(tab, 690, 290))
  expect deep.b > deep.r + 20 and deep.g < 50
  expect shallow.b > shallow.r + 30 and shallow.g > 65

  (island, shore) = (color_at(tab, 415, 255), color_at(tab, 520, 465))
  expect (island.r - island.b).abs() < 12 and island.r < 90
  expect shore.r > shore.b and shore.r > 120
}

test "white flocks stand in the shallows, and none in deep water" {
  set_time_limit(2m)
  tab = open_lake()
  expect count_near(tab, 440, 182, is_white) > 5
  expect count_near(tab, 260, 260, is_white) == 0
}

test "a browser with no GPU is told so" {
  expect open_tab("/").is_visible("This page needs WebGPU.")
}
