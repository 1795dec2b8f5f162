import test_tabs { css }
import ../pages { chips, choose_bar, open_small_firm }

with test_tabs

test "each kind of loss names the work that bears most beyond its share" {
  tab = open_small_firm()
  expect tab.texts(css(".finding")) == [
    "Work led by Pat bears 100% of rate discounts, and is 59% of the billed work.",
    "Work for Bolt bears 100% of fixed-fee overruns, and is 31% of the billed work.",
    "Research bears 100% of entry cuts, and is 27% of the billed work.",
    "Work led by Pat bears 100% of general cuts, and is 59% of the billed work.",
    "Work led by Pat bears 100% of write-offs, and is 59% of the billed work.",
  ]
}

test "a finding narrows the page to just that work and that step" {
  tab = open_small_firm()
  choose_bar(tab, "client", "Acme")
  choose_bar(tab, "client", "Bolt")
  tab.click(css(".finding.step-overrun"))
  expect chips(tab) == ["Step: Fixed-fee overruns", "Client: Bolt"]
  expect tab.is_visible("Nothing stands out in this work.")
}

test "a finding keeps the filters that it was found under" {
  tab = open_small_firm()
  choose_bar(tab, "task", "Research")
  tab.click(css(".finding.step-overrun"))
  expect chips(tab) == ["Step: Fixed-fee overruns", "Task: Research", "Client: Bolt"]
}
