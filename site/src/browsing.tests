// How the page's tests open it, click on it and read it. Points are in the window's pixels. For a
// test that compares the page with the lake itself, see visit.tests.
import test_tabs { BrowserTab, css, open_blank_tab, wait }

const frames_per_second = 5
pub const frame = 1s / frames_per_second

// A step on this fails if a panel is in the way.
pub const canvas = css(".lake canvas")

// A point of this is a point of the window, whatever lies there.
pub const anything = css("body")

// A fresh page, paused, with the brush in hand. Frames are few and nothing is drawn, since that's
// done in software.
pub fn open_page(
  width: Int = 1_280,
  height: Int = 800,
  has_touch: Bool = false,
  gpu_missing_for: Duration? = none,
) -> BrowserTab {
  tab = open_blank_tab(browser: if has_touch { "phone" } else { "desktop" })
  tab.add_gpu()
  if has_touch { tab.add_touch_screen() }
  tab.resize(width, height)
  tab.set_frame_rate(frames_per_second)
  if gpu_missing_for is some(time) { tab.lose_gpu(missing_for: time) }
  tab.visit("/")
  tab.set_gpu_drawing(false)
  tab.press("p")
  wait(frame * 2)
  tab
}

// Draws one frame, so that its colors can be read.
pub fn draw_frame(tab: BrowserTab) {
  tab.set_gpu_drawing(true)
  wait(frame)
  tab.set_gpu_drawing(false)
}

pub fn click_at(tab: BrowserTab, x: F64, y: F64, target: Str = canvas) {
  tab.point_at(target, x, y)
  tab.pointer_down()
  tab.pointer_up()
}

// Folds the panel of feeding grounds, or opens it. When it's open, it covers the northwest.
pub fn toggle_scoreboard(tab: BrowserTab) { tab.click(css(".scoreboard summary")) }

pub fn numbers_in(tab: BrowserTab, selector: Str) -> List<Int> {
  tab.texts(css(selector))
    .join(" ")
    .replace(",", "")
    .split(' ')
    .list()
    .filter_map(word => word.to_int())
}

// While the brush is down, this figure may be two frames behind.
pub fn painted(tab: BrowserTab) -> Int {
  [_, units] =
    numbers_in(tab, ".accounts p") else panic("it says what's at first and what's painted")
  units
}

// The Units given of each row, starting with Unmarked's.
pub fn given(tab: BrowserTab) -> List<Int> {
  numbers_in(tab, ".scoreboard tbody tr > :nth-child(2)")
}

pub fn flags_shown(tab: BrowserTab) -> List<Text> { tab.texts(css(".flag")) }

// Whether the oldest flag's foot is at this point, to half a pixel.
pub fn is_first_flag_at(tab: BrowserTab, x: F64, y: F64) -> Bool {
  foot = tab.bounding_boxes(css(".flag"))[0]
  foot.x.is_near(x, 0.5) and foot.y.is_near(y, 0.5)
}
