import test_tabs { BrowserTab, css, open_tab }
import ../pages {
  bands, choose_band, choose_bar, choose_file, choose_step, download, losses, notice, open_saved,
  open_sheet, pay, question, reconciliation, table_rows,
}
import ../quiet_firm { quiet_firm, with_old_work }
import ../rules/bills { Terms }
import ../rules/helpers { day }
import ../rules/raising { Raised }
import ../rules/saved { Saved, Sheet }

with test_tabs

const ask = "Write off over 90 days"
const agree = "Write them off"
const outdated = "Another tab has changed the books, so that wasn't done."
const nothing = "There's nothing to write off, since Acme has no unpaid bill over 90 days old."

const first_question: List<Text> = [
  "B1 | Lease · Pat | 122 | $400.00",
  "B2 | Claim · Quinn | 91 | $500.00",
  "Total to write off $900.00 Still outstanding $400.00",
  "Pat",
]

fn open_acme(sheet: Str = quiet_firm) -> BrowserTab {
  tab = open_sheet(sheet)
  choose_bar(tab, "client", "Acme")
  tab
}

fn hint(tab: BrowserTab) -> Text { tab.texts(css("#write-off-hint")).join("") }

fn write_off_as_quinn(tab: BrowserTab) {
  tab.click(ask)
  tab.type("Approved by", "Quinn")
  tab.click(agree)
}

test "the question lists the client's old bills, and cancelling changes nothing" {
  tab = open_acme()
  saved = tab.stored(:local, "books")
  expect hint(tab) == "Acme owes $900.00 on bills over 90 days old."
  tab.click(ask)
  expect question(tab) == first_question
  expect tab.texts(css("dialog option")) == ["Pat", "Quinn"]
  tab.type("Approved by", "Quinn")
  tab.click("Cancel")
  expect tab.stored(:local, "books") == saved and tab.count(css("dialog, #changes")) == 0
  tab.click(ask)
  expect question(tab) == first_question
}

fn expect_written_off(tab: BrowserTab) {
  expect reconciliation(tab) == "$2,400.00 $0.00 $900.00 $1,100.00 $400.00"
  expect bands(tab, "unpaid") == "$0.00 $0.00 $300.00 $700.00"

  // Nothing happened in May, so the slider skips it. The rules' tests read May 31 itself.
  tab.type("As of", "2")
  expect tab.texts(css(".day")) == ["As of Apr 30, 2026"]
  expect reconciliation(tab) == "$2,300.00 $0.00 $0.00 $2,300.00 $0.00"
}

test "the write-offs are shared as usual, and outlast a reload and a download" {
  tab = open_acme()
  write_off_as_quinn(tab)
  expect losses(tab) == ["Bo", "$600", "Ann", "$300"]
  tab.click("Show losses under who approved them")
  expect table_rows(tab, "people") == ["Q Quinn | – | – | – | – | $900 | $900 | 100.0%"]
  expect table_rows(tab, "unpaid") == ["B3 | Acme Lease · Pat | 90 | $300.00"]
  expect tab.is_disabled(ask) and hint(tab) == nothing
  tab.click("Clear all")
  expect_written_off(tab)
  tab.reload()
  expect_written_off(tab)

  fresh = open_tab("/", browser: "fresh")
  choose_file(fresh, download(tab))
  expect_written_off(fresh)
}

test "each write-off is one of your changes, and is undone by itself" {
  tab = open_acme()
  write_off_as_quinn(tab)
  expect notice(tab) == "You've added 2 changes to these books."
  tab.click("Open bill B2")
  expect tab.texts(css(".history li")).has("Write-off −$500.00 Jun 30, 2026 · Quinn · Added by you")
  tab.click("Undo your last change")
  tab.click("Close")
  expect bands(tab, "unpaid") == "$0.00 $0.00 $300.00 $500.00"
  expect reconciliation(tab) == "$1,700.00 $0.00 $400.00 $900.00 $400.00"
  tab.click(ask)
  expect question(tab) == [
    "B2 | Claim · Quinn | 91 | $500.00",
    "Total to write off $500.00 Still outstanding $400.00",
    "Quinn",
  ]
}

test "other filters, a step and a band make no difference" {
  tab = open_acme()
  choose_bar(tab, "task", "Research")
  choose_band(tab, "unpaid", "61–90 days")
  choose_step(tab, :owed)
  tab.click(ask)
  expect question(tab) == first_question
  tab.click(agree)
  tab.click("Clear all")
  expect_written_off(tab)
}

test "it needs just one client, the latest month and books that can be read, and says so" {
  choose_one = "Choose one client to write off its old bills."

  // The payment puts May on the slider.
  tab = open_sheet("{quiet_firm}\npayment,2026-05-15,B4,,,,,,,,,,1,")
  expect tab.is_disabled(ask) and hint(tab) == choose_one
  choose_bar(tab, "client", "Acme")
  choose_bar(tab, "client", "Bolt")
  expect tab.is_disabled(ask) and hint(tab) == choose_one
  choose_bar(tab, "client", "Bolt")
  tab.type("As of", "3")
  expect tab.texts(css(".day")) == ["As of May 31, 2026"]
  expect tab.is_disabled(ask) and hint(tab) == "Nothing can be written off in the past."
  tab.click("Show the latest month")
  expect not tab.is_disabled(ask)
  tab.store(:local, "books", `{"sheet":{"name":"a.csv","text":"nonsense"}}`)
  choose_bar(tab, "client", "Calder Shipping")
  expect tab.is_disabled(ask)
  expect hint(tab) == "To write anything off, first open other books, or go back to the sample."
}

test "nothing is written off if another tab has paid since, even if this one hasn't heard" {
  (first, second) = (open_acme(), open_tab("/"))
  before = first.stored(:local, "books") else ""
  first.click(ask)
  pay(second, "B2", "200")
  theirs = second.stored(:local, "books") else ""
  if each(false, true) {
    first.store(:local, "books", before)
    first.store(:local, "books", theirs, is_heard: false)
  }

  expect question(first) == first_question
  first.click(agree)
  expect first.is_visible(outdated) and first.stored(:local, "books") == theirs
  first.click(ask)
  expect question(first) == [
    "B1 | Lease · Pat | 122 | $400.00",
    "B2 | Claim · Quinn | 91 | $300.00",
    "Total to write off $700.00 Still outstanding $400.00",
    "Pat",
  ]
}

test "a question isn't acted on once another tab has confirmed it too, or opened other books" {
  (first, second) = (open_acme(), open_tab("/"))
  first.click(ask)
  if each(false, true) {
    choose_file(second, quiet_firm.replace("Acme", "Zed"))
  } else {
    choose_bar(second, "client", "Acme")
    write_off_as_quinn(second)
  }

  theirs = second.stored(:local, "books")
  first.click(agree)
  expect first.is_visible(outdated) and first.stored(:local, "books") == theirs
}

test "old unbilled work stays, and both the question and the panel say so" {
  stays = "Its $200.00 of unbilled work over 90 days old stays, because unbilled work is never counted as lost. To give up on that, bill it, and write it off on that bill."
  tab = open_acme(sheet: with_old_work)
  tab.click(ask)
  expect question(tab)[2] == "Total to write off $900.00 Still outstanding $600.00"
  expect tab.texts(css("#write-off-totals p")) == [stays]
  tab.click(agree)
  expect reconciliation(tab) == "$1,900.00 $0.00 $900.00 $600.00 $400.00"
  expect bands(tab, "unbilled") == "$100.00 $0.00 $0.00 $200.00"
  expect tab.is_disabled(ask) and hint(tab) == "{nothing} {stays}"
}

test "an old bill that you raised is written off with the others" {
  terms = Terms { number: "B5", issued: day("2026-03-31"), basis: :hourly, agreed_by: "Pat" }
  sheet = Sheet { name: "a.csv", text: with_old_work }
  tab = open_saved(Saved { sheet, raised: [Raised { terms, entries: ["T7"] }] })
  choose_bar(tab, "client", "Acme")
  write_off_as_quinn(tab)
  expect reconciliation(tab) == "$1,900.00 $0.00 $1,100.00 $400.00 $400.00"
  expect notice(tab) == "You've added 4 changes to these books."
}

test "a long list has pages, and all of it is counted and written off" {
  bills = List.filled_by(
    99,
    i => "time,2026-03-02,C{i},U{i},Acme,Lease,Pat,Bo,Associate,Advice,1,100,,\nbill,2026-03-02,C{i},,,,,,,,,,,",
  )
  tab = open_acme(sheet: "{quiet_firm}\n{bills.join("\n")}")
  tab.click(ask)
  expect tab.is_visible("Write off 101 old bills for Acme?")
  tab.click(css("#old-bills [aria-label='Next page']"))
  expect question(tab) == [
    "B2 | Claim · Quinn | 91 | $500.00",
    "Total to write off $10,800.00 Still outstanding $400.00",
    "Pat",
  ]
  tab.click(agree)
  expect notice(tab) == "You've added 101 changes to these books."
}

test "it works by keyboard on a phone, and a second press of Enter only cancels" {
  tab = open_acme()
  tab.resize(360, 800)
  tab.press_in(ask, "enter")
  expect not tab.overflows_horizontally(css("dialog"))
  tab.press("enter")
  expect tab.is_focused(ask) and tab.count(css("dialog, #changes")) == 0
  tab.press("enter")
  tab.press("escape")
  expect tab.is_focused(ask) and tab.count(css("dialog, #changes")) == 0
  tab.press("enter")
  tab.press("shift+tab")
  expect tab.is_focused("Approved by")
  for _ in 0..2 { tab.press("tab") }
  tab.press("enter")
  expect hint(tab) == nothing and tab.is_focused(css("#write-off"))
  expect not tab.overflows_horizontally(css("html"))
}

test "the sample's Calder Shipping has one old bill" {
  tab = open_tab("/")
  choose_bar(tab, "client", "Calder Shipping")
  tab.click(ask)
  expect question(tab) == [
    "B-069 | Cargo arbitration · Margaret Harlow | 116 | $7,020.08",
    "Total to write off $7,020.08 Still outstanding $94,411.17",
    "Margaret Harlow",
  ]
  tab.click(agree)
  tab.click("Clear all")
  expect reconciliation(tab) == "$4,268,222.50 $75,297.50 $835,059.94 $888,625.83 $2,619,834.23"
}
