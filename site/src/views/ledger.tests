import test_tabs
import ../pages { choose_bar, choose_step, open_small_firm, table_rows }

with test_tabs

test "bills are listed with the greatest loss first" {
  tab = open_small_firm()
  expect table_rows(tab, "ledger") == [
    "B1 | Feb 1, 2026 | Acme | Lease | $3,000.00 | – | $1,560.00 | – | $1,440.00",
    "B2 | Mar 1, 2026 | Bolt | Merger Fixed fee | $1,600.00 | – | $400.00 | $900.00 | $300.00",
    "B3 | Mar 1, 2026 | Acme | Patent Fixed fee | $500.00 | $150.00 | – | $650.00 | –",
  ]
}

test "a bill's row follows the filter and the step" {
  tab = open_small_firm()
  choose_bar(tab, "task", "Research")
  choose_step(tab, :write_off)
  expect table_rows(tab, "ledger")
    == ["B1 | Feb 1, 2026 | Acme | Lease | $180.00 | $1,000.00 | – | $640.00 | – | $360.00"]
}

test "unbilled work is among the entries, and on no bill" {
  tab = open_small_firm()
  choose_step(tab, :unbilled)
  expect tab.is_visible("No bills match.")
  tab.click("Time entries")
  expect table_rows(tab, "ledger") == [
    "T6 | Unbilled | Mar 2, 2026 | Cy | Cove | Research | 2.00 | $600.00 | $600.00 | – | – | $600.00 | –",
  ]
}

test "the entries follow the filter, with the most of the chosen step first" {
  tab = open_small_firm()
  choose_bar(tab, "task", "Research")
  choose_step(tab, :standard)
  tab.click("Time entries")
  expect table_rows(tab, "ledger") == [
    "T1 | B1 | Jan 5, 2026 | Ann | Acme | Research | 5.00 | $1,000.00 | $1,000.00 | – | $640.00 | – | $360.00",
    "T6 | Unbilled | Mar 2, 2026 | Cy | Cove | Research | 2.00 | $600.00 | $600.00 | – | – | $600.00 | –",
    "T4 | B2 | Feb 3, 2026 | Ann | Bolt | Research | 2.00 | $400.00 | $400.00 | – | $100.00 | $225.00 | $75.00",
  ]
}
