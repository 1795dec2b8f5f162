// Helpers for the page tests, which compare the page with the table in small_firm.tests.
import json
import test_tabs { BrowserTab, css, open_blank_tab }
import ./rules/saved { Saved, Sheet }
import ./rules/steps { Step }
import ./small_firm { small_firm }

pub fn open_small_firm() -> BrowserTab { open_sheet(small_firm) }

pub fn open_sheet(text: Str, name: Str = "small.csv") -> BrowserTab {
  tab = open_blank_tab()
  tab.store(:local, "books", json.encode(Saved { sheet: Sheet { name, text } }))
  tab.visit("/")
  tab
}

pub fn choose_file(tab: BrowserTab, text: Str) {
  tab.add_file("mine.csv", "text/csv", text.bytes)
  tab.type(css("input[type=file]"), "mine.csv")
}

// Recorded value, gains, losses, what's outstanding, and cash.
pub fn reconciliation(tab: BrowserTab) -> Text { tab.texts(css(".reconciliation .sum")).join(" ") }

pub fn chart(tab: BrowserTab, dimension: Str) -> List<Text> {
  tab.texts(css(".by-{dimension} .group"))
}

pub fn choose_bar(tab: BrowserTab, dimension: Str, name: Str) {
  tab.click(css(".by-{dimension} .name", text: name))
}

pub fn choose_step(tab: BrowserTab, step: Step) { tab.click(css(".waterfall .step-{step.name}")) }

pub fn add_cut(tab: BrowserTab, bill: Str, amount: Str) {
  tab.click("Open bill {bill}")
  tab.type("Amount", amount)
  tab.click("Add to the bill")
  tab.click("Close")
}

pub fn chips(tab: BrowserTab) -> List<Text> { tab.texts(css(".toolbar .choice")) }

// Each row of the table that's inside the element with this id, with bars between the cells.
pub fn table_rows(tab: BrowserTab, id: Str) -> List<Text> {
  cells = tab.texts(css("#{id} tbody td:not([colspan])"))
  cells.chunks(tab.count(css("#{id} thead th"))).map(row => row.join(" | "))
}

// The amount in each band of "unbilled" or "unpaid", youngest first.
pub fn bands(tab: BrowserTab, stage: Str) -> Text { tab.texts(css("#{stage} .band b")).join(" ") }

pub fn choose_band(tab: BrowserTab, stage: Str, label: Str) {
  tab.click(css("#{stage} .band .name", text: label))
}

// Pays an amount on a bill, and leaves the bill open.
pub fn pay(tab: BrowserTab, bill: Str, amount: Str) {
  tab.click("Open bill {bill}")
  tab.type("Try a change", "Payment")
  tab.type("Amount", amount)
  tab.click("Add to the bill")
}

pub fn cash(tab: BrowserTab) -> Text { tab.texts(css(".reconciliation .sum"))[4] }
