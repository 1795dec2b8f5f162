// What the page does when the browser won't keep the books.
import test_tabs { BrowserTab, css, open_tab }
import ../pages {
  add_change, cash, choose_bar, choose_file, click_if_there, download, notice, open_sheet, pay,
  reconciliation, table_rows,
}
import ../quiet_firm { quiet_firm }

with test_tabs

fn is_warned(tab: BrowserTab) -> Bool { tab.is_visible(css(".top .unsaved")) }

test "books that couldn't be saved go on saying so while they're changed, until others are saved" {
  tab = open_tab("/")
  tab.set_storage_full(true)
  choose_file(tab, quiet_firm)
  expect is_warned(tab)
  click_if_there(tab, "Dismiss")
  choose_bar(tab, "client", "Acme")
  tab.click("Write off over 90 days")
  tab.click("Write them off")
  expect reconciliation(tab) == "$1,700.00 $0.00 $900.00 $400.00 $400.00" and is_warned(tab)
  expect download(tab).lines().count(row => row.contains("write-off")) == 2
  expect is_warned(tab)

  tab.set_storage_full(false)
  choose_file(tab, quiet_firm)
  tab.click("Discard")
  expect not is_warned(tab)
  tab.reload()
  expect reconciliation(tab) == "$2,400.00 $0.00 $0.00 $2,000.00 $400.00" and not is_warned(tab)
}

test "a payment that found no room is saved with the next one that does" {
  tab = open_sheet(quiet_firm)
  tab.set_storage_full(true)
  pay(tab, "B3", "10")
  expect cash(tab) == "$410.00" and is_warned(tab)
  tab.set_storage_full(false)
  pay(tab, "B3", "20")
  expect not is_warned(tab)
  tab.reload()
  expect cash(tab) == "$430.00"
}

fn is_in_window(tab: BrowserTab, target: Str) -> Bool {
  box = tab.bounding_box(target)
  box.y >= 0.0 and box.y + box.height <= 568.0
}

test "on a phone, the warning is in sight wherever a change is added, and offers the download" {
  tab = open_sheet(quiet_firm)
  tab.resize(320, 568)
  tab.set_storage_full(true)
  tab.click("Open bill B1")
  add_change(tab, "Payment", "10")
  expect is_in_window(tab, css("dialog .unsaved")) and is_in_window(tab, "Add to the bill")
  tab.click(css("dialog .unsaved button"))
  expect tab.downloads()[0].text().contains("10.00")
  tab.click("Close")
  expect is_in_window(tab, css(".top .unsaved"))

  choose_bar(tab, "client", "Acme")
  for (ask, agree) in [
    ("Write off over 90 days", "Write them off"),
    ("Bill Acme: Lease, led by Pat", "Raise the bill"),
  ] {
    tab.click(ask)
    tab.focus(agree)
    expect is_in_window(tab, css("dialog .unsaved")) and is_in_window(tab, agree)
    tab.press("escape")
  }
}

// The first tab has Acme's books with Bolt renamed, which found no room. The second has since paid.
fn parted_tabs() -> (BrowserTab, BrowserTab) {
  (first, second) = (open_sheet(quiet_firm), open_tab("/"))
  first.set_storage_full(true)
  choose_file(first, quiet_firm.replace("Bolt", "Cog"))
  first.set_storage_full(false)
  pay(second, "B2", "200")
  (first, second)
}

fn clients_and_cash(tab: BrowserTab) -> Text {
  (tab.texts(css(".by-client .name")).sorted() + [cash(tab)]).join(" ")
}

test "a tab that couldn't save asks before it discards another's payment, and then saves again" {
  (first, second) = parted_tabs()
  choose_file(first, quiet_firm.replace("Acme", "Zed"))
  expect first.screen().contains("Another tab has changed the books")
  expect clients_and_cash(open_tab("/")) == "Acme Bolt $600.00"
  first.click("Discard")
  pay(first, "B3", "10")
  first.reload()
  for tab in [first, second] {
    expect clients_and_cash(tab) == "Bolt Zed $410.00" and not is_warned(tab)
  }
}

test "unsaved books can still be changed once another tab has saved, and neither's work is lost" {
  (first, second) = parted_tabs()
  theirs = second.stored(:local, "books")
  first.click("Open bill B3")
  add_change(first, "Payment", "10")
  expect first.has_text(css("dialog .unsaved"), "Another tab has changed the books")
  first.click("Close")
  for button in ["Keep these", "Show the other tab's", "Back to the sample"] {
    first.click(button)
    first.click("Cancel")
  }

  expect clients_and_cash(first) == "Acme Cog $410.00" and is_warned(first)
  expect first.stored(:local, "books") == theirs and not is_warned(second)
  first.click("Back to the sample")
  expect first.is_visible("Discard your changes, and the other tab's?")
}

test "either tab's books can be chosen, even from an open bill, and then both tabs have them" {
  (button, chosen) =
    each(("Keep these", "Acme Cog $410.00"), ("Show the other tab's", "Acme Bolt $600.00"))
  (first, second) = parted_tabs()
  first.click("Open bill B3")
  add_change(first, "Payment", "10")
  first.click(css("dialog button", text: button))
  first.click("Discard")
  for tab in [first, second] {
    expect clients_and_cash(tab) == chosen and not is_warned(tab)
  }
}

test "agreeing to discard one payment doesn't discard another that this tab hasn't heard of" {
  (first, second) = parted_tabs()
  one_payment = second.stored(:local, "books")
  pay(second, "B2", "5")
  two_payments = second.stored(:local, "books")
  first.store(:local, "books", one_payment)
  first.click(each("Keep these", "Back to the sample"))
  first.store(:local, "books", two_payments, is_heard: false)
  first.click("Discard")
  expect first.is_visible("Another tab has changed the books, so that wasn't done.")
  expect first.stored(:local, "books") == two_payments
  expect clients_and_cash(first) == "Acme Cog $400.00" and is_warned(first)
}

test "undoing the only unsaved change leaves nothing to warn of, though there's still no room" {
  tab = open_sheet(quiet_firm)
  tab.set_storage_full(true)
  tab.click("Open bill B3")
  add_change(tab, "Payment", "10")
  expect is_warned(tab)
  tab.click("Undo your last change")
  expect not is_warned(tab)
}

test "what's on show isn't passed off as saved once the browser's copy has been damaged" {
  tab = open_sheet(quiet_firm)
  tab.store(:local, "books", "not JSON")
  expect tab.is_visible("Harlow & Finch, a made-up law firm") and tab.count(css(".alert")) == 1
  tab.set_storage_full(true)
  choose_file(tab, quiet_firm)
  expect is_warned(tab) and tab.count(css(".alert")) == 1
}

test "a raised bill and its payment are kept over another tab's, which can then undo them" {
  (first, second) = (open_sheet(quiet_firm), open_tab("/"))
  first.set_storage_full(true)
  first.click("Bill Acme: Lease, led by Pat")
  first.click("Raise the bill")
  add_change(first, "Payment", "40")
  first.click("Close")
  first.set_storage_full(false)
  pay(second, "B2", "200")
  first.click("Keep these")
  first.click("Discard")

  second.reload()
  expect notice(second) == "You've added 2 changes to these books." and cash(second) == "$440.00"
  expect table_rows(second, "unpaid").has("B5 | Acme Lease · Pat | 0 | $60.00")
  expect table_rows(second, "unpaid").has("B2 | Acme Claim · Quinn | 91 | $500.00")
  second.click("Open bill B5")
  for _ in 0..2 { second.click("Undo your last change") }
  for tab in [first, second] {
    expect cash(tab) == "$400.00" and tab.count(css("#changes")) == 0
    expect tab.texts(css("#unbilled h3")) == ["Unbilled work $100.00"]
  }
}

test "undoing all that wasn't saved brings in the other tab's books, with no question" {
  (first, second) = (open_sheet(quiet_firm), open_tab("/"))
  first.set_storage_full(true)
  first.click("Open bill B3")
  add_change(first, "Payment", "10")
  first.set_storage_full(false)
  pay(second, "B2", "200")
  expect cash(first) == "$410.00"
  expect first.has_text(css("dialog .unsaved"), "Another tab has changed the books")
  first.click("Undo your last change")
  first.click("Close")
  expect cash(first) == "$600.00" and notice(first) == "You've added 1 change to these books."
  expect first.count(css("dialog, .unsaved")) == 0
}
