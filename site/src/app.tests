import test_tabs { BrowserTab, TestColor, css, open_blank_tab, open_tab, wait }

with test_tabs

// At this size, a pixel is two paces wide. Frames are few, since they're drawn in software.
fn open_lake() -> BrowserTab {
  tab = open_blank_tab()
  tab.add_gpu()
  tab.resize(800, 500)
  tab.set_frame_rate(5)
  tab.visit("/")
  wait(400ms)
  tab
}

fn color_at(tab: BrowserTab, x: Int, y: Int) -> TestColor {
  tab.color_at(css("main > canvas"), F64(x), F64(y))
}

// Lets time pass with nothing drawn, and then draws a frame.
fn skip(tab: BrowserTab, time: Duration) {
  tab.set_gpu_drawing(false)
  wait(time)
  tab.set_gpu_drawing(true)
  wait(200ms)
}

fn hold_at(tab: BrowserTab, x: Int, y: Int, time: Duration) {
  tab.point_at(css("main > canvas"), F64(x), F64(y))
  tab.pointer_down()
  skip(tab, time)
  tab.pointer_up()
}

// How many of nine pixels around this one pass the test.
fn count_near(tab: BrowserTab, x: Int, y: Int, passes: fn(TestColor) -> Bool) -> Int {
  colors = List.filled_by(9, k => color_at(tab, x + k % 3 * 3 - 3, y + k / 3 * 3 - 3))
  colors.count(color => passes(color))
}

fn is_deep_water(color: TestColor) -> Bool { color.b > color.r + 20 and color.g < 50 }
fn is_green(color: TestColor) -> Bool { color.g > color.b + 25 and color.g > color.r + 25 }
fn is_pink(color: TestColor) -> Bool { color.r > 160 and color.r > color.g + 40 }
fn is_mud(color: TestColor) -> Bool { (color.r - color.b).abs() < 12 and color.r < 90 }
fn is_white(color: TestColor) -> Bool { color.r > 150 and color.g > 150 and color.b > 150 }

test "the lake has deep water, brighter shallows, an island and a shore" {
  set_time_limit(8m)
  tab = open_lake()
  (deep, shallow) = (color_at(tab, 260, 260), color_at(tab, 690, 290))
  expect is_deep_water(deep)
  expect shallow.b > shallow.r + 30 and shallow.g > 65

  (island, shore) = (color_at(tab, 415, 255), color_at(tab, 520, 465))
  expect is_mud(island)
  expect shore.r > shore.b and shore.r > 120
}

test "white flocks stand in the shallows, and none in deep water" {
  set_time_limit(8m)
  tab = open_lake()
  expect count_near(tab, 460, 178, is_white) >= 2
  expect count_near(tab, 260, 260, is_white) == 0
}

test "zooming in fills the window with the middle island, and Show all goes back" {
  set_time_limit(8m)
  tab = open_lake()
  for _ in 0..4 { tab.click("Zoom in") }
  wait(200ms)
  expect is_mud(color_at(tab, 260, 300))

  tab.click("Show all")
  wait(200ms)
  expect is_deep_water(color_at(tab, 260, 300))
}

test "a bloom shows where it's painted, and is still there after the GPU has been lost" {
  set_time_limit(8m)
  tab = open_lake()
  tab.click("Pause")
  hold_at(tab, 670, 310, 1s)
  expect count_near(tab, 670, 310, is_green) >= 7
  expect not is_green(color_at(tab, 670, 350))

  tab.lose_gpu()
  skip(tab, 10s)
  expect count_near(tab, 670, 310, is_green) >= 7
}

test "birds gather on a bloom and turn pink, but not while time is paused" {
  set_time_limit(8m)
  tab = open_lake()
  tab.press("p")
  hold_at(tab, 670, 310, 3s)
  skip(tab, 16s)
  expect count_near(tab, 670, 310, is_pink) == 0

  tab.press("p")
  tab.click("Hurry time")
  skip(tab, 5s)
  expect count_near(tab, 670, 310, is_pink) >= 2
}

test "a browser with no GPU is told so" {
  expect open_tab("/").is_visible("This page needs WebGPU.")
}
