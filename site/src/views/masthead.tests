import test_tabs { css, open_tab }
import ../pages {
  add_cut, chips, choose_bar, choose_file, download, open_small_firm, reconciliation,
}
import ../small_firm { small_firm }

with test_tabs

const one_entry = """
  record,date,entry,client,matter,partner,person,seniority,task,hours,standard_rate
  time,2031-07-01,X1,Zed,Will,Pat,Ann,Trainee,Advice,1.5,100
  """

test "opening a sheet clears the filters, and the sheet outlasts a reload" {
  tab = open_small_firm()
  choose_bar(tab, "client", "Acme")
  choose_file(tab, one_entry)
  expect chips(tab).is_empty()
  tab.reload()
  expect reconciliation(tab) == "$150.00 $0.00 $0.00 $150.00 $0.00"
  expect tab.is_visible("mine.csv") and tab.is_disabled("Replay")
  tab.click("Back to the sample")
  expect tab.is_visible("Harlow & Finch, a made-up law firm")
}

test "a sheet with a mistake leaves the books as they were" {
  tab = open_small_firm()
  choose_file(tab, small_firm.replace("B2,T3", "B9,T3"))
  expect tab.is_visible("mine.csv wasn't opened. Row 4: there's no such bill.")
  expect tab.is_visible("small.csv")
}

test "a misspelled column doesn't make the discounts vanish without a word" {
  tab = open_small_firm()
  expect tab.count(css("#unused")) == 0
  choose_file(tab, small_firm.replace("agreed_rate", "agreed rate"))
  tab.reload()
  expect tab.texts(css("#unused li")) == ["agreed rate, in row 2 and 2 more"]
}

test "changes are in the download, and aren't discarded without asking" {
  tab = open_small_firm()
  add_cut(tab, "B3", "12.34")
  choose_file(tab, one_entry)
  tab.click("Cancel")
  tab.click("Back to the sample")
  tab.click("Cancel")
  sheet = download(tab).replace("\"", "")
  expect sheet.contains("general cut,'2026-04-30,'B3,,,,,,,,,,,12.34,Quinn")
  choose_file(tab, small_firm)
  tab.click("Discard")
  expect reconciliation(tab) == "$5,700.00 $150.00 $1,960.00 $2,150.00 $1,740.00"
}

test "saved books that can't be read are replaced by the sample, with a warning" {
  tab = open_small_firm()
  tab.store(:local, "books", each("not JSON", `{"sheet":{"name":"a.csv","text":"nonsense"}}`))
  expect tab.is_visible("The books saved in this browser couldn't be read, so this is the sample.")
}

test "a half-typed change isn't carried over to books that another tab opens" {
  tab = open_small_firm()
  choose_bar(tab, "client", "Acme")
  tab.click("Open bill B3")
  tab.type("Amount", "50")
  choose_file(open_tab("/"), small_firm.replace("Acme", "Zed"))
  expect not tab.is_visible("Add to the bill") and chips(tab).is_empty()
}

test "other books open at their latest month" {
  tab = open_small_firm()
  tab.type("As of", "0")
  choose_file(tab, small_firm.replace("Acme", "Zed"))
  expect tab.texts(css(".day")) == ["As of Apr 30, 2026"]
}
