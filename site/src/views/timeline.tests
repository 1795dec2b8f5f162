import test_tabs { css, wait }
import ../pages { open_small_firm, reconciliation }

with test_tabs

test "before the first bill, nothing has been lost" {
  tab = open_small_firm()
  tab.type("As of", "0")
  expect tab.texts(css(".day")) == ["As of Jan 31, 2026"]
  expect reconciliation(tab) == "$4,200.00 $0.00 $0.00 $4,200.00 $0.00"
  tab.type("As of", "1")
  expect reconciliation(tab) == "$5,100.00 $0.00 $840.00 $4,260.00 $0.00"
}

test "a replay starts over, can be paused, and stops at the end" {
  tab = open_small_firm()
  tab.click("Replay")
  wait(1s)
  tab.click("Pause")
  wait(5s)
  expect tab.texts(css(".day")) == ["As of Feb 28, 2026"]
  tab.click("Replay")
  wait(5s)
  expect tab.texts(css(".day")) == ["As of Apr 30, 2026"] and tab.is_visible("Replay")
}

test "moving the slider takes over from a replay" {
  tab = open_small_firm()
  tab.click("Replay")
  tab.type("As of", "2")
  wait(5s)
  expect tab.texts(css(".day")) == ["As of Mar 31, 2026"]
}
