import test_tabs
import ../visit { Visit }

with test_tabs

test "holding P down doesn't pause and resume by turns" {
  set_time_limit(1h)
  tab = Visit().tab
  tab.key_down("p")
  expect tab.attribute("Pause", "aria-pressed") == "false"
  tab.key_repeat("p")
  expect tab.attribute("Pause", "aria-pressed") == "false"
}
