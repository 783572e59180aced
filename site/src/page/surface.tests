// site/test/mouse.mjs has what needs two buttons, or a release that the page doesn't hear.
import test_tabs { BrowserTab, css, wait }
import ../visit { numbers_in, open_paused }

with test_tabs

const canvas = css("main > canvas")

fn painted(tab: BrowserTab) -> Int { numbers_in(tab, ".accounts p")[1] }
fn flags(tab: BrowserTab) -> List<Text> { tab.texts(css(".flag")) }

test "hiding the tab ends a mouse's stroke or a finger's, and Undo can take it back" {
  set_time_limit(1h)
  tab = open_paused(1_280, 800)
  for is_finger in [false, true] {
    tab.point_at(canvas, 1_072.0, 496.0)
    if is_finger { tab.finger_down(canvas, 1_072.0, 496.0) } else { tab.pointer_down() }
    wait(1s)
    tab.hide()
    tab.show()
    wait(200ms)
    units = painted(tab)
    expect units > 0 and tab.is_enabled("Undo")

    if is_finger {
      tab.finger_move(canvas, 720.0, 656.0)
    } else {
      tab.point_at(canvas, 720.0, 656.0)
    }

    wait(1s)
    expect painted(tab) == units
    if is_finger { tab.finger_up() } else { tab.pointer_up() }
    tab.press("u")
    wait(200ms)
    expect painted(tab) == 0 and flags(tab) == []
  }
}
