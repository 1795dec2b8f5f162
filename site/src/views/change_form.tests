import test_tabs { css, open_tab }
import ../pages {
  add_change, add_cut, add_to, open_small_firm, pay, reconciliation, save_elsewhere, stored,
  table_rows, type_change,
}

with test_tabs

const untouched = "$5,700.00 $150.00 $1,960.00 $2,150.00 $1,740.00"

test "a general cut is previewed, added once, kept after a reload, and undone" {
  tab = open_small_firm()
  tab.click("Open bill B2")
  tab.type("Approved by", "Pat")
  tab.type("Amount", "100.01")
  expect tab.texts(css(".share")) == ["$75.00", "$25.01"]
  tab.press_in("Amount", "enter")
  tab.press_in("Amount", "enter")
  tab.reload()
  expect reconciliation(tab) == "$5,700.00 $150.00 $2,060.01 $2,049.99 $1,740.00"
  tab.click("Open bill B2")
  expect tab.texts(css(".history li"))[3]
    == "General cut −$100.01 Apr 30, 2026 · Pat · Added by you"
  tab.click("Undo your last change")
  tab.click("Close")
  expect reconciliation(tab) == untouched
}

test "an entry cut stays on its entry, and can't be more than is owed and paid there" {
  tab = open_small_firm()
  tab.click("Open bill B2")
  tab.type("Try a change", "Entry cut")
  tab.type("Entry to cut", "T4, Ann, $300.00")
  tab.type("Amount", "300.01")
  expect tab.is_visible("That won't fit: at most $300.00 can be cut from that entry.")
  tab.type("Amount", "225")
  tab.click("Add to the bill")
  expect table_rows(tab, "lines") == [
    "Bo T3 · 4.00 h · Drafting | $1,200.00 | $300.00 | – | $675.00 | $225.00",
    "Ann T4 · 2.00 h · Research | $400.00 | $100.00 | $225.00 | – | $75.00",
  ]
}

test "a bad amount can't be added, and a form that's left half filled is forgotten" {
  tab = open_small_firm()
  tab.click("Open bill B2")
  for amount in ["", "0", "-5", "lots", "1.005", "900.01"] {
    tab.type("Amount", amount)
    expect tab.is_disabled("Add to the bill")
  }

  tab.type("Amount", "50")
  tab.press("escape")
  expect reconciliation(tab) == untouched
  tab.click("Open bill B3")
  expect tab.value("Amount") == ""
}

test "the past can't be changed" {
  tab = open_small_firm()
  tab.type("As of", "1")
  tab.click("Open bill B1")
  tab.click("Go to the latest month")
  expect tab.is_visible(
    "This bill is settled. To try a cut or a payment, open one with money outstanding."
  )
}

test "a bill with money owed has no form until the latest month" {
  tab = open_small_firm()
  tab.type("As of", "2")
  tab.click("Open bill B3")
  expect not tab.is_visible("Add to the bill")
  tab.click("Go to the latest month")
  expect tab.is_visible("Add to the bill")
}

test "a change can't be undone from a month in which it doesn't show" {
  tab = open_small_firm()
  add_cut(tab, "B3", "50")
  tab.type("As of", "2")
  tab.click("Open bill B3")
  expect not tab.is_visible("Undo your last change")
  tab.click("Go to the latest month")
  expect tab.is_visible("Undo your last change")
}

test "in the past, nothing on a bill alters what's saved" {
  set_time_limit(120s)  // Trying every control can take ten seconds.
  tab = open_small_firm()
  add_cut(tab, "B3", "50")
  saved = tab.stored(:local, "books")
  for place in 0..20 {
    tab.type("As of", "2")
    tab.click("Open bill B3")
    if place == tab.count(css("dialog :is(button, input, select, [tabindex])")) { return }
    for _ in 0..place { tab.press("tab") }
    tab.press("enter")
    expect tab.stored(:local, "books") == saved
    tab.press("escape")
  }

  panic("the bill has more controls than were tried")
}

test "each kind of cut is under the partner who was chosen to approve it" {
  tab = open_small_firm()
  tab.click("Open bill B3")
  tab.type("Approved by", "Pat")
  for (kind, amount) in [("Entry cut", "1"), ("General cut", "2"), ("Write-off", "4")] {
    add_change(tab, kind, amount)
  }

  expect tab.texts(css(".history li"))[2..] == [
    "Cut to T5 −$1.00 Apr 30, 2026 · Pat · Added by you",
    "General cut −$2.00 Apr 30, 2026 · Pat · Added by you",
    "Write-off −$4.00 Apr 30, 2026 · Pat · Added by you",
    "Still owed $643.00 As of Apr 30, 2026",
  ]
}

test "two tabs can't both collect the same balance" {
  tabs = [open_small_firm(), open_tab("/")]
  for tab in tabs {
    tab.click("Open bill B3")
    type_change(tab, "Payment", "600")
  }

  tabs[0].click("Add to the bill")
  expect tabs[1].is_visible("That won't fit: only $50.00 is still owed on it.")

  // No tab would save the payment again, but a copy that's been edited to have it counts it once.
  var saved = stored(tabs[0])
  saved.changes.push(copy saved.changes[0])
  save_elsewhere(tabs[1], saved)
  tabs[1].click("Close")
  expect reconciliation(tabs[1]) == "$5,700.00 $150.00 $1,960.00 $1,550.00 $2,340.00"
  expect tabs[1].has_text(css("#changes"), "1 no longer fit")
  tabs[1].click("Undo all")
  tabs[1].click("Undo them")
  expect reconciliation(tabs[1]) == untouched
}

test "undo takes back only the latest change to the open bill" {
  tab = open_small_firm()
  add_to(tab, "B2", "Write-off", "10")
  pay(tab, "B2", "20")
  pay(tab, "B3", "40")
  tab.click("Open bill B2")
  tab.click("Undo your last change")
  tab.click("Close")
  expect tab.is_visible("Write-offs: $730.00") and tab.is_visible("Cash: $1,780.00")
}

test "a change that can't be saved still counts, and the page says so" {
  tab = open_small_firm()
  tab.set_storage_full(true)
  tab.click("Open bill B3")
  add_change(tab, "General cut", "50")
  expect tab.has_text(css("dialog .unsaved"), "These books aren't saved.")
  expect tab.texts(css(".history li")).last() == "Still owed $600.00 As of Apr 30, 2026"
}
