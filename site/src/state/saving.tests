// What the page does when the browser won't keep the books.
import test_tabs { BrowserTab, css, open_tab }
import ../pages { cash, choose_bar, choose_file, open_sheet, pay, reconciliation }
import ../quiet_firm { quiet_firm }

with test_tabs

fn is_warned(tab: BrowserTab) -> Bool { tab.is_visible(css(".top .unsaved")) }

fn dismiss_all(tab: BrowserTab) {
  if tab.count(css("button", text: "Dismiss")) > 0 { tab.click("Dismiss") }
}

test "books that couldn't be saved go on saying so while they're changed, until others are saved" {
  set_time_limit(120s)
  tab = open_tab("/")
  tab.set_storage_full(true)
  choose_file(tab, quiet_firm)
  expect is_warned(tab)
  dismiss_all(tab)
  choose_bar(tab, "client", "Acme")
  tab.click("Write off over 90 days")
  tab.click("Write them off")
  expect reconciliation(tab) == "$1,700.00 $0.00 $900.00 $400.00 $400.00" and is_warned(tab)
  tab.click("Download CSV")
  expect tab.downloads()[0].text().lines().count(row => row.contains("write-off")) == 2
  expect is_warned(tab)

  tab.set_storage_full(false)
  choose_file(tab, quiet_firm)
  tab.click("Discard")
  expect not is_warned(tab)
  tab.reload()
  expect reconciliation(tab) == "$2,400.00 $0.00 $0.00 $2,000.00 $400.00" and not is_warned(tab)
}

test "a payment that found no room is saved with the next one that does" {
  set_time_limit(120s)
  tab = open_sheet(quiet_firm)
  tab.set_storage_full(true)
  pay(tab, "B3", "10")
  expect cash(tab) == "$410.00" and is_warned(tab)
  tab.set_storage_full(false)
  tab.type("Amount", "20")
  tab.click("Add to the bill")
  expect not is_warned(tab)
  tab.reload()
  expect cash(tab) == "$430.00"
}

fn is_in_window(tab: BrowserTab, target: Str) -> Bool {
  box = tab.bounding_box(target)
  box.y >= 0.0 and box.y + box.height <= 568.0
}

test "on a phone, the warning is in sight wherever a change is added, and offers the download" {
  set_time_limit(120s)
  tab = open_sheet(quiet_firm)
  tab.resize(320, 568)
  tab.set_storage_full(true)
  pay(tab, "B1", "10")
  expect is_in_window(tab, css("dialog .unsaved")) and is_in_window(tab, "Add to the bill")
  tab.click(css("dialog .unsaved button"))
  expect tab.downloads()[0].text().contains("10.00")
  tab.click("Close")
  expect is_in_window(tab, css(".top .unsaved"))

  choose_bar(tab, "client", "Acme")
  for (ask, agree) in [
    ("Write off over 90 days", "Write them off"),
    ("Bill Acme: Lease, led by Pat", "Raise the bill"),
  ] {
    tab.click(ask)
    tab.focus(agree)
    expect is_in_window(tab, css("dialog .unsaved")) and is_in_window(tab, agree)
    tab.press("escape")
  }
}

// The first tab has Acme's books with Bolt renamed, which found no room. The second has since paid.
fn parted_tabs() -> (BrowserTab, BrowserTab) {
  (first, second) = (open_sheet(quiet_firm), open_tab("/"))
  first.set_storage_full(true)
  choose_file(first, quiet_firm.replace("Bolt", "Cog"))
  first.set_storage_full(false)
  pay(second, "B2", "200")
  second.click("Close")
  (first, second)
}

fn clients_and_cash(tab: BrowserTab) -> Text {
  (tab.texts(css(".by-client .name")).sorted() + [cash(tab)]).join(" ")
}

test "a tab that couldn't save asks before it discards another's payment, and then saves again" {
  set_time_limit(120s)
  (first, second) = parted_tabs()
  choose_file(first, quiet_firm.replace("Acme", "Zed"))
  expect first.screen().contains("Another tab has changed the books")
  expect clients_and_cash(open_tab("/")) == "Acme Bolt $600.00"
  first.click("Discard")
  pay(first, "B3", "10")
  first.reload()
  for tab in [first, second] {
    expect clients_and_cash(tab) == "Bolt Zed $410.00" and not is_warned(tab)
  }
}
