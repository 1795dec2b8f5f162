import test_tabs { css, open_tab }
import ./pages { open_small_firm, reconciliation }

with test_tabs

test "the page opens on the sample firm" {
  tab = open_tab("/")
  expect tab.is_visible("Harlow & Finch, a made-up law firm")
}

test "the reconciliation is written out to the cent" {
  tab = open_small_firm()
  expect reconciliation(tab) == "$5,700.00 $150.00 $1,960.00 $2,150.00 $1,740.00"
  expect tab.texts(css(".reconciliation .aside")) == [
    "6 time entries",
    "Fees above the work's value",
    "38.4% of billed work",
    "$600 unbilled, $1.6k unpaid",
    "30.5% of recorded value",
  ]
}

test "the page and a bill both fit a phone" {
  set_time_limit(120s)
  tab = open_small_firm()
  tab.resize(360, 800)
  expect not tab.overflows_horizontally(css("html"))
  tab.click("Open bill B2")
  expect not tab.overflows_horizontally(css("dialog"))
}

test "clicking and typing at random breaks nothing" {
  set_time_limit(120s)
  open_small_firm().run_random_steps(50)
}
