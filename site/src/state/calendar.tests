// Books whose last month isn't over yet.
import clock { FakeClock }
import test_tabs { BrowserTab, css, open_blank_tab, open_tab, wait }
import time
import ../pages {
  add_change, cash, choose_bar, choose_file, download, open_sheet, question, reconciliation,
  save_elsewhere,
}
import ../quiet_firm { quiet_firm }
import ../rules/changes { Change }
import ../rules/events { Event }
import ../rules/helpers { day }
import ../rules/saved { Saved, Sheet }

with test_tabs

const ask = "Write off over 90 days"

fn clock_at(moment: Str) -> FakeClock {
  FakeClock { ms: (time.parse(moment) else panic("that isn't a moment")).ms() }
}

// The device is in this time zone before the page loads.
fn open_in(zone: Str) -> BrowserTab {
  tab = open_blank_tab()
  tab.set_time_zone(zone)
  tab.visit("/")
  choose_file(tab, quiet_firm)
  tab
}

fn as_of(tab: BrowserTab) -> Text { tab.texts(css(".day b")).join("") }

// Each unpaid bill, with its age.
fn ages(tab: BrowserTab) -> Text {
  tab.texts(css("#unpaid tbody td:is(:nth-child(1), :nth-child(3))")).join(" ")
}

test "current books are aged to today, and a change keeps the day that it was made"
    with Clock = clock_at("2026-06-20T09:00:00Z") {
  tab = open_sheet(quiet_firm)
  expect as_of(tab) == "Jun 20, 2026" and ages(tab) == "B4 112 B1 112 B2 81 B3 80"
  choose_bar(tab, "client", "Acme")
  tab.click(ask)
  expect question(tab) == [
    "B1 | Lease · Pat | 112 | $400.00",
    "Total to write off $400.00 Still outstanding $900.00",
    "Pat",
  ]
  tab.click("Write them off")
  tab.click("Bill Acme: Lease, led by Pat")
  tab.click("Raise the bill")
  tab.click("Close")
  expect ages(tab) == "B2 81 B3 80 B5 0"
  sheet = download(tab).replace("\"", "")
  expect sheet.contains("write-off,'2026-06-20,'B1,") and sheet.contains("bill,'2026-06-20,'B5,")

  wait(24h)
  tab.reload()
  expect as_of(tab) == "Jun 21, 2026" and ages(tab) == "B4 113 B2 82 B3 81 B5 1"
  tab.click("Open bill B1")
  expect tab.texts(css(".history li")).has("Write-off −$400.00 Jun 20, 2026 · Pat · Added by you")

  tab.close()
  wait(24h * 18)
  later = open_tab("/")
  expect as_of(later) == "Jun 30, 2026"
  choose_bar(later, "client", "Acme")
  later.click(ask)
  expect question(later) == [
    "B2 | Claim · Quinn | 91 | $500.00",
    "Total to write off $500.00 Still outstanding $400.00",
    "Quinn",
  ]
}

test "books with a record that's later than today are as of that record"
    with Clock = clock_at("2026-06-12T09:00:00Z") {
  tab = open_sheet(quiet_firm)
  expect as_of(tab) == "Jun 15, 2026" and cash(tab) == "$400.00"
  expect ages(tab) == "B4 107 B1 107 B2 76 B3 75"
  tab.type("As of", "2")
  expect as_of(tab) == "Apr 30, 2026"
}

test "today is the device's own, and a page that's left open moves on at its midnight"
    with Clock = clock_at("2026-06-21T06:50:30Z") {
  tab = open_in("America/Los_Angeles")
  wait(9m)
  expect as_of(tab) == "Jun 20, 2026"
  wait(31s)
  tab.click("Open bill B3")
  add_change(tab, "Payment", "10")
  expect as_of(tab) == "Jun 21, 2026"
  expect tab.texts(css(".history li")).has("Payment −$10.00 Jun 21, 2026 · Added by you")
}

test "write-offs that are confirmed after midnight have the date that the question gave"
    with Clock = clock_at("2026-06-29T18:29:00Z") {
  tab = open_in("Asia/Kolkata")
  choose_bar(tab, "client", "Acme")
  tab.click(ask)
  expect question(tab) == [
    "B1 | Lease · Pat | 121 | $400.00",
    "Total to write off $400.00 Still outstanding $900.00",
    "Pat",
  ]
  wait(2m)
  tab.click("Write them off")
  expect reconciliation(tab) == "$1,700.00 $0.00 $400.00 $900.00 $400.00"
  expect as_of(tab) == "Jun 30, 2026"
  expect tab.is_visible("Acme owes $500.00 on bills over 90 days old.")
  tab.click("Open bill B1")
  expect tab.texts(css(".history li")).has("Write-off −$400.00 Jun 29, 2026 · Pat · Added by you")
}

test "a change that's dated later than today holds the last stop, until it's undone"
    with Clock = clock_at("2026-06-20T09:00:00Z") {
  tab = open_sheet(quiet_firm)
  change = Change {
    bill: "B3",
    event: Event { date: day("2026-06-30"), action: :payment, cents: 10_00 },
  }

  saved = Saved { sheet: Sheet { name: "a.csv", text: quiet_firm }, changes: [change] }
  save_elsewhere(tab, saved)
  expect as_of(tab) == "Jun 30, 2026" and cash(tab) == "$410.00"
  tab.click("Open bill B3")
  tab.click("Undo your last change")
  expect as_of(tab) == "Jun 20, 2026"
}

test "a record in a later month is the last stop, and this month is then read to its end"
    with Clock = clock_at("2026-06-20T09:00:00Z") {
  tab = open_sheet("{quiet_firm}\npayment,2026-08-05,B4,,,,,,,,,,1,")
  expect as_of(tab) == "Aug 5, 2026" and cash(tab) == "$401.00"
  tab.type("As of", "3")
  expect as_of(tab) == "Jun 30, 2026"
}
