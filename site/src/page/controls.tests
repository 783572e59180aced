import shading { vec2 }
import test_tabs { BrowserTab, css, wait }
import ../browsing { draw_frame, flags_shown, is_first_flag_at, open_page, painted }
import ../spotting { is_green }
import ../visit { Visit }

with test_tabs

fn switches(tab: BrowserTab) -> List<Text?> {
  ["Paint algae", "Look around", "Pause", "Hurry time"].map(
    label => tab.attribute(css(".toolbar [aria-label='{label}']"), "aria-pressed")
  )
}

test "holding any key down leaves the toolbar as its first press did" {
  set_time_limit(1h)
  tab = open_page()
  for command in commands {
    tab.key_down(command.keys)
    after_press = switches(tab)
    tab.key_repeat(command.keys)
    expect switches(tab) == after_press
    tab.key_up(command.keys)
  }
}

test "the keyboard can move the view, paint and open the guide" {
  set_time_limit(1h)
  visit = Visit()
  tab = visit.tab
  tab.click("Zoom in")
  tab.press("left")
  for _ in 0..4 { tab.press("a") }
  wait(200ms)
  tab.press("0")
  draw_frame(tab)

  // A flock stands there, so some of these pixels show a bird.
  expect [490, 496, 502, 508].any(y => is_green(visit.color_at(vec2(716, F32(y)))))

  tab.press("?")
  expect tab.is_visible("Flamingos have to earn their pink")
  expect tab.has_text(css(".guide"), "founds a feeding ground")
  expect tab.is_visible("Light the next feeding ground")
  expect tab.has_text(css(".guide"), "Undo, or U, takes back your latest stroke")
  expect tab.is_visible("Undo the last stroke")
  tab.click("Back to the lake")
  expect not tab.is_visible("Flamingos have to earn their pink")
}

test "A dabs in the middle of the view, even on an island, and the view zooms in five times" {
  set_time_limit(1h)
  tab = open_page()
  tab.press("a")
  wait(200ms)
  expect painted(tab) == 4_889 and flags_shown(tab) == ["1"] and is_first_flag_at(tab, 640.0, 400.0)

  for _ in 0..5 {
    expect tab.is_enabled("Zoom in")
    tab.click("Zoom in")
  }

  expect tab.is_disabled("Zoom in")
}
