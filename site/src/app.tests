// The page as a whole. Each of its parts has its own tests, beside it in page/ or picture/.
import test_tabs { open_tab, wait }
import ./browsing { canvas, flags_shown, numbers_in, open_page }

with test_tabs

test "README.md's example: a bloom draws a flock, which mates and raises chicks" {
  set_time_limit(1h)
  tab = open_page()
  tab.press("p")
  tab.point_at(canvas, 1_072.0, 496.0)
  tab.pointer_down()
  wait(2s)
  tab.pointer_up()
  expect flags_shown(tab) == ["1"]

  tab.press("h")
  wait(1m)
  [_, _, flock, mated, fledged] = numbers_in(tab, ".scoreboard tbody tr:nth-child(2) > *")
    else panic("a row has its number and four figures")
  expect flock > 1_000 and mated > 1_000 and fledged > 0

  tab.click("Ground 1")
  expect tab.is_visible("Ground 1 is lit")
}

test "a browser with no GPU is told so" {
  expect open_tab("/").is_visible("This page needs WebGPU.")
}
