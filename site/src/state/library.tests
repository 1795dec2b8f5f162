import json
import test_tabs { css, open_tab }
import ../pages {
  add_change, add_cut, choose_bar, choose_file, open_small_firm, open_stored, reconciliation,
  save_elsewhere, stored,
}
import ../small_firm { small_firm }

with test_tabs

test "a question that was left open doesn't discard what another tab has added since" {
  (ask, agree) = each(("Undo all", "Undo them"), ("Back to the sample", "Discard"))
  tab = open_small_firm()
  add_cut(tab, "B3", "50")
  tab.click(ask)
  other = open_tab("/")
  choose_file(other, small_firm.replace("Acme", "Zed"))
  other.click("Discard")
  add_cut(other, "B2", "7")
  tab.click(agree)
  expect stored(tab).changes.map(change => change.event.cents) == [7_00]
}

test "a cut isn't put on another firm's bill that has the same number" {
  tab = open_small_firm()
  tab.click("Open bill B3")
  tab.type("Amount", "50")
  theirs = Saved { sheet: Sheet { name: "zed.csv", text: small_firm.replace("Acme", "Zed") } }
  save_elsewhere(tab, theirs, is_heard: false)
  tab.click("Add to the bill")
  expect stored(tab) == theirs
  expect tab.texts(css(".masthead p")) == ["zed.csv"]
}

test "undo doesn't take back a change that this tab has never shown" {
  tab = open_small_firm()
  add_cut(tab, "B3", "50")
  var theirs = stored(tab)
  theirs.changes.push(copy theirs.changes[0])
  tab.click("Open bill B3")
  save_elsewhere(tab, theirs, is_heard: false)
  tab.click("Undo your last change")
  expect stored(tab) == theirs
  expect tab.is_visible("Another tab has changed the books, so that wasn't done.")
  tab.click("Undo your last change")
  expect stored(tab).changes.size == 1
}

const sample = "$4,268,222.50 $75,297.50 $828,039.86 $895,645.91 $2,619,834.23"

// Books that began as the sample's download have the sample's bill numbers.
const own_payment = `{"bill":"B-086","event":{"date":"2026-12-31","action":"payment","cents":100}}`

fn with_sheet(text: Str, changes: Str) -> Text {
  "\{\"sheet\":{json.encode(Sheet { name: "a.csv", text })},\"trials\":[{changes}]}"
}

test "changes to a sheet that can't be read aren't counted in the sample, and can be discarded" {
  tab = open_stored(with_sheet(small_firm.replace("B2,T3", "B9,T3"), own_payment))
  expect reconciliation(tab) == sample
  expect tab.is_visible("a.csv: Row 4: there's no such bill.")
  tab.click("Back to the sample")
  tab.click("Discard")
  expect stored(tab) == Saved {} and tab.count(css(".alert")) == 0
  add_cut(tab, "B-086", "5")
  expect stored(tab).changes.size == 1
}

test "whatever is wrong with what's saved, it and the sample leave no mark on each other" {
  damaged = each(
    "not JSON",
    with_sheet(small_firm, own_payment.replace("100", "0")),
    with_sheet("nonsense", ""),
    with_sheet("nonsense", own_payment),
  )

  tab = open_stored(damaged)
  expect reconciliation(tab) == sample and tab.count(css("#changes")) == 0
  tab.click("Open bill B-086")
  if tab.count(css("dialog form")) > 0 { add_change(tab, "General cut", "5") }

  // If it isn't even a Saved, the storage library moves it aside before the next save.
  key = if json.try_decode<Saved>(damaged) is none { "books.unread" } else { "books" }
  expect tab.stored(:local, key) == damaged
}

test "a sheet that can't be read is the reason given for refusing a change, even in the past" {
  remedy = "first open other books, or go back to the sample."
  tab = open_stored(with_sheet("nonsense", ""))
  tab.type("As of", "10")
  expect tab.texts(css(".day")) == ["As of Nov 30, 2026"]
  expect tab.texts(css("#ages .why, #write-off-hint"))
    == ["To raise a bill, {remedy}", "Choose one client to write off its old bills."]
  choose_bar(tab, "client", "Calder Shipping")
  expect tab.texts(css("#write-off-hint")) == ["To write anything off, {remedy}"]
  tab.click("Open unpaid bill B-069")
  expect tab.count(css("dialog form")) == 0 and tab.is_visible("To try a change, {remedy}")
}
