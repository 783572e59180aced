import test_tabs { BrowserTab, wait }
import ../browsing { numbers_in, open_page }

with test_tabs

fn algae_shown(tab: BrowserTab) -> Int {
  [algae, _, _, _] = numbers_in(tab, ".accounts dd") else panic("there are four figures")
  algae
}

test "the lake doesn't make up for the time that its tab was hidden" {
  set_time_limit(1h)
  tab = open_page()
  tab.press("p")
  wait(10s)
  expect algae_shown(tab) == 121_051

  tab.hide()
  wait(1m)
  tab.show()
  wait(400ms)

  // The algae are down to 112,736 at 11 seconds.
  expect 112_736 < algae_shown(tab) < 121_051
}
