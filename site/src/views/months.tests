import test_tabs { css }
import ../pages { chips, choose_bar, open_small_firm, reconciliation }

with test_tabs

test "a month has the work that was done in it, whenever that was cut or paid" {
  tab = open_small_firm()
  expect tab.texts(css("#months .name")) == ["Jan", "Feb", "Mar"]
  expect tab.attribute("January 2026", "data-tip") == "$1.7k cash, $675 outstanding, $1.9k lost"
  tab.click("February 2026")
  expect chips(tab) == ["Month: February 2026"]
  expect reconciliation(tab) == "$900.00 $150.00 $100.00 $875.00 $75.00"
}

test "the months are drawn to one scale" {
  tab = open_small_firm()
  cash = tab.bounding_box(css(".month:first-child .step-cash")).height
  unbilled = tab.bounding_box(css(".month:last-child .step-unbilled")).height
  expect cash > 50.0 and (unbilled - cash * 600.0 / 1665.0).abs() < 1.0
  expect tab.texts(css("#months b")) == ["$4.2k", "$1.1k", "$600"]
}

test "the months follow every filter but their own" {
  tab = open_small_firm()
  choose_bar(tab, "client", "Bolt")
  tab.click("January 2026")
  expect tab.texts(css("#months b")) == ["$1.2k", "$400"]
}
