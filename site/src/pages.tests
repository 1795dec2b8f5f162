// Helpers for the page tests. Most of those open one of three firms whose figures are worked out by
// hand, in small_firm.tests, waiting_firm.tests and quiet_firm.tests.
//
// Each run of a test has 30 seconds. The few that take about ten set a longer limit, so that they
// still pass on a slower machine.
import json
import test_tabs { BrowserTab, css, open_blank_tab }
import ./rules/saved { Saved, Sheet }
import ./rules/steps { Step }
import ./small_firm { small_firm }

pub fn open_small_firm() -> BrowserTab { open_sheet(small_firm) }

pub fn open_sheet(text: Str, name: Str = "small.csv") -> BrowserTab {
  open_saved(Saved { sheet: Sheet { name, text } })
}

pub fn open_saved(saved: Saved) -> BrowserTab { open_stored(json.encode(saved)) }

// The browser has this text, which needn't be anything that the page can read.
pub fn open_stored(text: Str) -> BrowserTab {
  tab = open_blank_tab()
  tab.store(:local, "books", text)
  tab.visit("/")
  tab
}

pub fn stored(tab: BrowserTab) -> Saved { json.decode<Saved>(tab.stored(:local, "books") else "") }

// Another tab saves this. One that's out of sight may be frozen by the browser, and not hear of it.
pub fn save_elsewhere(tab: BrowserTab, saved: Saved, is_heard: Bool = true) {
  tab.store(:local, "books", json.encode(saved), is_heard: is_heard)
}

pub fn choose_file(tab: BrowserTab, text: Str) {
  tab.add_file("mine.csv", "text/csv", text.bytes)
  tab.type(css("input[type=file]"), "mine.csv")
}

pub fn download(tab: BrowserTab) -> Text {
  tab.click("Download CSV")
  file = tab.downloads().last() else panic("nothing was downloaded")
  file.text()
}

pub fn click_if_there(tab: BrowserTab, label: Str) {
  if tab.count(css("button", text: label)) > 0 { tab.click(css("button", text: label)) }
}

// Recorded value, gains, losses, what's outstanding, and cash.
pub fn reconciliation(tab: BrowserTab) -> Text { tab.texts(css(".reconciliation .sum")).join(" ") }

pub fn cash(tab: BrowserTab) -> Text { tab.texts(css(".reconciliation .sum"))[4] }

pub fn chart(tab: BrowserTab, dimension: Str) -> List<Text> {
  tab.texts(css(".by-{dimension} .group"))
}

pub fn choose_bar(tab: BrowserTab, dimension: Str, name: Str) {
  tab.click(css(".by-{dimension} .name", text: name))
}

pub fn choose_step(tab: BrowserTab, step: Step) { tab.click(css(".waterfall .step-{step.name}")) }

pub fn chips(tab: BrowserTab) -> List<Text> { tab.texts(css(".toolbar .choice")) }

// Each row of the table that's inside the element with this id, with bars between the cells.
pub fn table_rows(tab: BrowserTab, id: Str) -> List<Text> {
  cells = tab.texts(css("#{id} tbody td:not([colspan])"))
  cells.chunks(tab.count(css("#{id} thead th"))).map(row => row.join(" | "))
}

// The amount in each band of "unbilled" or "unpaid", youngest first.
pub fn bands(tab: BrowserTab, stage: Str) -> Text { tab.texts(css("#{stage} .band b")).join(" ") }

pub fn choose_band(tab: BrowserTab, stage: Str, label: Str) {
  tab.click(css("#{stage} .band .name", text: label))
}

// Each person's name and their whole loss.
pub fn losses(tab: BrowserTab) -> List<Text> { tab.texts(css("#people tbody :is(.name, b)")) }

// What the page says of the changes that have been added.
pub fn notice(tab: BrowserTab) -> Text { tab.texts(css("#changes span")).join("") }

// The write-off question's rows, its totals and its approver.
pub fn question(tab: BrowserTab) -> List<Text> {
  totals = tab.texts(css("#write-off-totals :is(dt, dd)")).join(" ")
  table_rows(tab, "old-bills") + [totals, tab.value("Approved by")]
}

// These two use the form of the bill that's open, and leave it open.
pub fn type_change(tab: BrowserTab, kind: Str, amount: Str) {
  tab.type("Try a change", kind)
  tab.type("Amount", amount)
}

pub fn add_change(tab: BrowserTab, kind: Str, amount: Str) {
  type_change(tab, kind, amount)
  tab.click("Add to the bill")
}

// These three open the bill, and close it again.
pub fn add_to(tab: BrowserTab, bill: Str, kind: Str, amount: Str) {
  tab.click("Open bill {bill}")
  add_change(tab, kind, amount)
  tab.click("Close")
}

pub fn add_cut(tab: BrowserTab, bill: Str, amount: Str) { add_to(tab, bill, "General cut", amount) }

pub fn pay(tab: BrowserTab, bill: Str, amount: Str) { add_to(tab, bill, "Payment", amount) }
