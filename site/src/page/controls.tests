import test_tabs { BrowserTab, css }
import ../browsing { open_page }

with test_tabs

fn switches(tab: BrowserTab) -> List<Text?> {
  ["Paint algae", "Look around", "Pause", "Hurry time"].map(
    label => tab.attribute(css(".toolbar [aria-label='{label}']"), "aria-pressed")
  )
}

test "holding any key down leaves the toolbar as its first press did" {
  set_time_limit(1h)
  tab = open_page()
  for command in commands {
    tab.key_down(command.keys)
    after_press = switches(tab)
    tab.key_repeat(command.keys)
    expect switches(tab) == after_press
    tab.key_up(command.keys)
  }
}
