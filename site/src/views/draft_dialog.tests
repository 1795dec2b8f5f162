import test_tabs { BrowserTab, css, open_tab }
import ../pages {
  add_change, bands, choose_band, choose_bar, choose_file, download, losses, open_sheet,
  reconciliation, table_rows,
}
import ../quiet_firm { quiet_firm }
import ../waiting_firm { waiting_firm }

with test_tabs

const bill_acme = "Bill Acme: Lease, led by Pat"
const untouched = "$2,300.00 $0.00 $0.00 $1,900.00 $400.00"

fn open_draft() -> BrowserTab {
  tab = open_sheet(waiting_firm)
  tab.click(bill_acme)
  tab
}

fn totals(tab: BrowserTab) -> Text { tab.texts(css(".totals :is(dt, dd)")).join(" ") }

fn status(tab: BrowserTab) -> Text { tab.texts(css("#draft-hint")).join("") }

// The rows' amounts, without the entries that they're for.
fn amounts(tab: BrowserTab) -> List<Text> {
  table_rows(tab, "draft-lines").map(row => Text(row.cut_text(" | ").1 else ""))
}

fn unpaid(tab: BrowserTab) -> List<Text> {
  table_rows(tab, "unpaid").map(row => row.replace(" | Acme Lease · Pat", ""))
}

test "a draft has all of its matter's unbilled work, whatever is chosen, and closing discards it" {
  tab = open_sheet(waiting_firm)
  saved = tab.stored(:local, "books")
  choose_bar(tab, "task", "Research")
  choose_band(tab, "unbilled", "Over 90 days")
  tab.click(bill_acme)
  expect tab.has_text(css("dialog hgroup"), "all of that matter's unbilled entries, whatever")
  expect table_rows(tab, "draft-lines") == [
    "Ann T1 · Mar 31, 2026 · 1.00 h · Research | $100.00 | $10.00 | $90.00",
    "Bo T2 · Apr 1, 2026 · 2.00 h · Advice | $200.00 | $20.00 | $180.00",
    "Ann T3 · May 30, 2026 · 3.00 h · Research | $300.00 | $30.00 | $270.00",
    "Bo T4 · May 31, 2026 · 4.00 h · Advice | $400.00 | $40.00 | $360.00",
  ]
  expect totals(tab) == "Standard value $1,000.00 Discount $100.00 Price $900.00"
  tab.click("Bill T1, Ann")
  tab.type("Bill number", "X")
  tab.click("Close")
  expect tab.stored(:local, "books") == saved
  expect bands(tab, "unbilled") == "$0.00 $300.00 $0.00 $100.00"
  tab.click(bill_acme)
  expect tab.value("Bill number") == "B2" and tab.is_checked("Bill T1, Ann")
}

test "no bill can be raised in the past, or while the saved sheet can't be read" {
  tab = open_sheet(waiting_firm)
  for month in ["0", "2"] {
    tab.type("As of", month)
    expect tab.is_disabled(bill_acme) and tab.has_text(css("#ages"), "no bill can be raised")
  }

  tab.click("Show the latest month")
  expect not tab.is_disabled(bill_acme) and tab.count(css("#ages .why")) == 0
  tab.store(:local, "books", `{"sheet":{"name":"a.csv","text":"nonsense"}}`)
  expect tab.is_disabled("Bill Lumen Studios: Rights dispute, led by Tomás Ortega")
  expect tab.is_visible("To raise a bill, first open other books, or go back to the sample.")
}

test "an hourly bill opens once it's raised, and leaves out what was held back" {
  tab = open_draft()
  tab.click("Bill T4, Bo")
  expect amounts(tab)[3] == "$400.00 |  | Held back"
  expect totals(tab) == "Standard value $600.00 Discount $60.00 Price $540.00"
  tab.type("Bill number", " B2 ")
  tab.click("Raise the bill")
  expect tab.is_visible("Bill B2 in full, issued Jun 30, 2026")
  expect tab.texts(css(".history li"))[2] == "Bill raised $540.00 Jun 30, 2026 · Pat · Added by you"
  tab.click("Close")
  expect losses(tab) == ["Ann", "$40.00", "Bo", "$20.00"]
  tab.click("Show losses under who approved them")
  expect losses(tab) == ["Pat", "$60.00"]
  expect bands(tab, "unbilled") == "$400.00 $500.00 $0.00 $0.00"
  expect bands(tab, "unpaid") == "$540.00 $0.00 $400.00 $0.00"
  tab.type("As of", "2")
  expect bands(tab, "unbilled") == "$1,200.00 $200.00 $100.00 $0.00"
  expect bands(tab, "unpaid") == "$0.00 $800.00 $0.00 $0.00"
}

// All that the panels show as of May's end, with the ledger listing time entries.
fn may(tab: BrowserTab) -> List<Text> {
  tab.type("As of", "2")
  tab.click("Time entries")
  tab.texts(css(".reconciliation, .panel"))
}

test "an earlier month reads just as it did, down to the order of rows that tie" {
  tab = open_sheet(waiting_firm)
  before = may(tab)
  tab.click("Show the latest month")
  tab.click(bill_acme)
  tab.click("Bill T4, Bo")
  tab.click("Raise the bill")
  tab.click("Close")
  expect may(tab) == before
}

test "a fixed fee previews its gains or overruns, which go under whoever agreed it" {
  tab = open_draft()
  expect tab.value("Agreed by") == "Pat"
  tab.type("Terms", "Fixed fee")
  tab.type("Agreed by", "Quinn")
  tab.type("Fee", "1,200")
  expect totals(tab) == "Standard value $1,000.00 Overrun $0.00 Gain $200.00 Price $1,200.00"
  expect amounts(tab)[0] == "$100.00 | – | $20.00 | $120.00"
  tab.type("Fee", "800")
  expect amounts(tab) == [
    "$100.00 | $20.00 | – | $80.00",
    "$200.00 | $40.00 | – | $160.00",
    "$300.00 | $60.00 | – | $240.00",
    "$400.00 | $80.00 | – | $320.00",
  ]
  tab.click("Raise the bill")
  tab.click("Close")
  tab.click("Show losses under who approved them")
  expect table_rows(tab, "people") == ["Q Quinn | – | $200 | – | – | – | $200 | 100.0%"]
}

fn expect_refusal(tab: BrowserTab, reason: Str) {
  tab.press_in("Bill number", "enter")
  expect status(tab) == reason and tab.is_disabled("Raise the bill")
  expect tab.count(css("#changes")) == 0
}

test "a used or blank number, a bad fee and an empty bill are each refused, with the reason" {
  tab = open_draft()
  tab.type("Bill number", " B1 ")
  expect_refusal(tab, "Another bill already has that number.")
  tab.type("Bill number", " ")
  expect_refusal(tab, "The bill needs a number.")
  tab.type("Bill number", "B2")
  tab.type("Terms", "Fixed fee")
  tab.type("Fee", "abc")
  expect_refusal(tab, "Write a fee such as 1,250.50, of up to a billion dollars.")
  tab.type("Terms", "Hourly")
  tab.click("Untick all")
  expect_refusal(tab, "Tick at least one entry.")
  tab.click("Tick all")
  expect tab.is_visible("4 of 4 entries ticked") and not tab.is_disabled("Raise the bill")
}

fn expect_both_bills(tab: BrowserTab) {
  expect reconciliation(tab) == "$2,300.00 $0.00 $190.00 $1,485.00 $625.00"
  expect unpaid(tab) == ["B1 | 61 | $400.00", "B3 | 0 | $360.00", "B2 | 0 | $225.00"]
}

test "raised bills are cut and paid, outlast a reload and a download, and are undone" {
  tab = open_draft()
  tab.click("Bill T4, Bo")
  tab.click("Raise the bill")
  add_change(tab, "Entry cut", "90")
  add_change(tab, "Payment", "225")
  expect tab.texts(css("#lines tbody .step-cash")) == ["–", "$90.00", "$135.00"]
  tab.click("Close")
  tab.click(bill_acme)
  tab.click("Raise the bill")
  tab.click("Close")
  expect_both_bills(tab)
  tab.reload()
  expect_both_bills(tab)

  fresh = open_tab("/", browser: "fresh")
  choose_file(fresh, download(tab))
  expect_both_bills(fresh)

  tab.click("Open unpaid bill B2")
  for _ in 0..3 { tab.click("Undo your last change") }
  expect unpaid(tab) == ["B1 | 61 | $400.00", "B3 | 0 | $360.00"]
  expect bands(tab, "unbilled") == "$0.00 $800.00 $200.00 $100.00"
  tab.click(bill_acme)
  tab.type("Bill number", "B2")
  expect not tab.is_disabled("Raise the bill")
  tab.click("Close")
  tab.click("Undo all")
  tab.click("Undo them")
  expect reconciliation(tab) == untouched and unpaid(tab) == ["B1 | 61 | $400.00"]
  expect bands(tab, "unbilled") == "$400.00 $800.00 $200.00 $100.00"
}

test "raised bills are downloaded by date and number, and listed by age and amount" {
  tab = open_sheet("{quiet_firm}\ntime,2026-06-09,,T7,Acme,Lease,Pat,Bo,Associate,Advice,2,100,,")
  for number in ["B9", "B10"] {
    tab.click(bill_acme)
    if number == "B9" { tab.click("Bill T6, Ann") }
    tab.type("Bill number", number)
    tab.click("Raise the bill")
    tab.click("Close")
  }

  rows = download(tab).replace("\"", "").lines().map(row => row.split(',').list())
  expect rows.filter(cells => cells[0] == "bill").map(cells => Text(cells[2])).join(" ")
    == "'B1 'B4 'B2 'B3 'B10 'B9"
  expect tab.texts(css("#unpaid tbody .link")) == ["B4", "B1", "B2", "B3", "B9", "B10"]
}

test "two tabs can't both bill the same work, even if one hasn't heard of the other's bill" {
  (first, second) = (open_draft(), open_tab("/"))
  second.click(bill_acme)
  second.type("Bill number", "B3")
  before = first.stored(:local, "books") else ""
  first.click("Raise the bill")
  theirs = first.stored(:local, "books") else ""
  if each(false, true) {
    second.store(:local, "books", before)
    second.store(:local, "books", theirs, is_heard: false)
    second.click("Raise the bill")
    expect second.is_visible("Another tab has changed the books, so that wasn't done.")
  }

  expect_billed_elsewhere(second)
  expect second.stored(:local, "books") == theirs
  second.click("Close")
  expect unpaid(second) == ["B1 | 61 | $400.00", "B2 | 0 | $900.00"]
}

fn expect_billed_elsewhere(tab: BrowserTab) {
  tab.press_in("Bill number", "enter")
  expect status(tab) == "Another tab has billed this work, so this draft can't be raised."
  expect tab.is_disabled("Raise the bill")
}

test "a draft waits to be updated when another tab bills some of it, and closes with its books" {
  (first, second) = (open_draft(), open_tab("/"))
  second.click(bill_acme)
  second.type("Bill number", "B3")
  first.click("Bill T4, Bo")
  first.click("Raise the bill")
  expect second.is_disabled("Raise the bill")
  second.click("Update the draft")
  expect amounts(second) == ["$400.00 | $40.00 | $360.00"]
  expect not second.is_disabled("Raise the bill")
  first.click("Close")
  choose_file(first, waiting_firm)
  first.click("Discard")
  expect second.count(css("dialog")) == 0
}

test "a bill can be raised by keyboard, and a second press of Enter doesn't undo it" {
  tab = open_sheet(waiting_firm)
  tab.resize(360, 800)
  tab.press_in(css("#unbilled .band:last-child"), "space")

  // A table's own box is a stop too, so that it can be scrolled.
  for _ in 0..2 { tab.press("tab") }
  expect tab.is_focused(bill_acme)
  tab.press("enter")
  expect not tab.overflows_horizontally(css("dialog"))
  for _ in 0..8 { tab.press("tab") }
  expect tab.is_focused("Bill T1, Ann")
  tab.press("tab")
  tab.press("space")
  tab.press_in("Bill number", "enter")
  tab.press("enter")
  expect unpaid(tab) == ["B1 | 61 | $400.00", "B2 | 0 | $720.00"]
  expect not tab.overflows_horizontally(css("html"))

  // The matter's row has gone, so the focus stays with its list.
  expect tab.is_focused(css("#unbilled .waiting"))
}

test "billing the sample's oldest matter leaves little that's over 90 days" {
  tab = open_tab("/")
  tab.click("Bill Lumen Studios: Rights dispute, led by Tomás Ortega")
  expect tab.is_visible("74 of 74 entries ticked") and totals(tab).ends_with("Price $130,858.96")
  tab.click("Raise the bill")
  expect tab.texts(css(".reconciliation .sum"))[2] == "$839,418.90"
  expect bands(tab, "unbilled").ends_with(" $858.00")
}
