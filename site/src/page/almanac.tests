import test_tabs { css, wait }
import ../visit { Visit }

with test_tabs

test "on a small phone the pigment's figures stay inside their panel" {
  set_time_limit(1h)
  tab = Visit().tab
  tab.resize(320, 568)
  wait(200ms)
  expect not tab.overflows_horizontally(css(".accounts dl"))
}
