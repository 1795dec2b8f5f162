import test_tabs { css, wait }
import ../pages { choose_bar, open_sheet, open_small_firm, table_rows }
import ../small_firm { agreed_by_others }

with test_tabs

test "a bill shows its history, and where each amount landed, whatever the filter" {
  tab = open_small_firm()
  choose_bar(tab, "task", "Research")
  tab.click("Open bill B1")
  expect tab.texts(css(".history li")) == [
    "Recorded $3,000.00 9.00 hours at standard rates",
    "Rate discount −$300.00 Agreed by Pat",
    "Cut to T1 −$300.00 Feb 1, 2026 · Pat · Too slow",
    "General cut −$240.00 Feb 1, 2026 · Quinn · Goodwill",
    "Payment −$1,440.00 Mar 15, 2026",
    "Write-off −$720.00 Apr 10, 2026 · Quinn · Disputed",
    "Still owed $0.00 As of Apr 30, 2026",
  ]
  expect table_rows(tab, "lines") == [
    "Ann T1 · 5.00 h · Research | $1,000.00 | $100.00 | $300.00 | $60.00 | $180.00 | $360.00",
    "Pat T2 · 4.00 h · Advice | $2,000.00 | $200.00 | – | $180.00 | $540.00 | $1,080.00",
  ]
  tab.press("escape")
  expect tab.count(css(".history")) == 0
}

test "a bill names who agreed its rates or its fee" {
  tab = open_sheet(agreed_by_others)
  tab.click("Open bill B1")
  expect tab.texts(css(".history li"))[1] == "Rate discount −$300.00 Agreed by Rae"
  tab.click("Close")
  tab.click("Open bill B2")
  expect tab.texts(css(".history li"))[1]
    == "Fixed-fee overrun −$400.00 A fee of $1,200.00, agreed by Pat"
}

test "an entry leads to its bill" {
  tab = open_small_firm()
  tab.click("Time entries")
  tab.click("Open bill B3")
  expect tab.texts(css(".history li"))[1]
    == "Fixed-fee gain +$150.00 A fee of $650.00, agreed by Quinn"
}

test "opening a bill pauses a replay, and leaves out what's still to happen" {
  tab = open_small_firm()
  tab.click("Replay")
  wait(1s)
  tab.click("Open bill B1")
  wait(5s)
  expect tab.texts(css(".history li"))[4..] == ["Still owed $2,160.00 As of Feb 28, 2026"]
  expect table_rows(tab, "lines") == [
    "Ann T1 · 5.00 h · Research | $1,000.00 | $100.00 | $300.00 | $60.00 | $540.00",
    "Pat T2 · 4.00 h · Advice | $2,000.00 | $200.00 | – | $180.00 | $1,620.00",
  ]
}

test "a bill's entries sort by the column that's chosen, and keep their own notes and shares" {
  tab = open_small_firm()
  tab.click("Open bill B2")
  tab.type("Try a change", "Entry cut")
  tab.type("Entry to cut", "T4, Ann, $300.00")
  tab.type("Amount", "20")
  tab.click("Add to the bill")
  tab.type("Amount", "5")
  (bo, ann) = (
    "Bo T3 · 4.00 h · Drafting | – | $1,200.00 | $300.00 | – | $675.00 | $225.00",
    "Ann T4 · 2.00 h · Research | $5.00 | $400.00 | $100.00 | $20.00 | $205.00 | $75.00",
  )
  tab.click(css("#lines th button", text: "Cash"))
  expect table_rows(tab, "lines") == [ann, bo]
  expect tab.attribute(css("#lines tr:first-child .who"), "data-tip") == "Check the register"
  tab.click(css("#lines th button", text: "Entry cuts"))
  expect table_rows(tab, "lines") == [bo, ann]
}
