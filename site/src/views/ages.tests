import test_tabs { BrowserTab, css }
import ../pages {
  bands, chips, choose_band, choose_bar, choose_file, choose_step, open_sheet, reconciliation,
  table_rows,
}
import ../waiting_firm { waiting_firm }

with test_tabs

// Each listed matter, with its age and its amount.
fn matters(tab: BrowserTab) -> List<Text> {
  table_rows(tab, "unbilled").map(row => row.replace(" | Bill", ""))
}

const both: List<Text> = ["Acme Lease · Pat | 91 | $1,000.00", "Bolt Lease · Quinn | 60 | $500.00"]

test "unbilled work and unpaid bills are charted and listed by age, and a bill opens" {
  tab = open_sheet(waiting_firm)
  expect tab.texts(css("#ages h3")) == ["Unbilled work $1,500.00", "Unpaid bills $400.00"]
  expect tab.texts(css("#unbilled .band"))
    == ["0–30 days $400.00", "31–60 days $800.00", "61–90 days $200.00", "Over 90 days $100.00"]
  expect tab.attribute(css("#unbilled .band:first-child .track span"), "style") == "width: 50%;"
  expect matters(tab) == both
  expect bands(tab, "unpaid") == "$0.00 $0.00 $400.00 $0.00"
  expect table_rows(tab, "unpaid") == ["B1 | Acme Lease · Pat | 61 | $400.00"]
  tab.click("Open unpaid bill B1")
  expect tab.texts(css(".history li")).last() == "Still owed $400.00 As of Jun 30, 2026"
}

test "a band narrows its own list and nothing else, until it's chosen again" {
  tab = open_sheet(waiting_firm)
  choose_band(tab, "unbilled", "31–60 days")
  expect matters(tab) == ["Bolt Lease · Quinn | 60 | $500.00", "Acme Lease · Pat | 31 | $300.00"]
  expect bands(tab, "unbilled") == "$400.00 $800.00 $200.00 $100.00"
  expect table_rows(tab, "unpaid") == ["B1 | Acme Lease · Pat | 61 | $400.00"]
  expect reconciliation(tab) == "$2,300.00 $0.00 $0.00 $1,900.00 $400.00" and chips(tab).is_empty()
  choose_band(tab, "unbilled", "31–60 days")
  choose_band(tab, "unpaid", "0–30 days")
  expect matters(tab) == both
  expect tab.is_visible("No bill here is waiting to be paid.")
}

test "ages are as of the slider's day" {
  tab = open_sheet(waiting_firm)
  tab.type("As of", "0")
  expect bands(tab, "unbilled") == "$900.00 $0.00 $0.00 $0.00"
  expect table_rows(tab, "unpaid").is_empty()
  tab.type("As of", "2")
  expect bands(tab, "unbilled") == "$1,200.00 $200.00 $100.00 $0.00"
  expect bands(tab, "unpaid") == "$0.00 $800.00 $0.00 $0.00"
}

test "ages follow the filters, and not the step or the approver" {
  tab = open_sheet("{waiting_firm}\nentry cut,2026-06-20,B1,T7,,,,,,,,,,10,Quinn")
  tab.click("Show losses under who approved them")
  tab.click("Filter by Quinn")
  choose_step(tab, :aimed_cut)
  expect matters(tab) == both
  choose_bar(tab, "task", "Research")
  expect bands(tab, "unbilled") == "$0.00 $300.00 $0.00 $100.00"
  expect bands(tab, "unpaid") == "$0.00 $0.00 $300.00 $0.00"
  expect table_rows(tab, "unpaid") == ["B1 | Acme Lease · Pat | 61 | $300.00"]
}

test "a bill isn't listed if nothing is owed on the work that's filtered" {
  tab = open_sheet("{waiting_firm}\nentry cut,2026-06-20,B1,T7,,,,,,,,,,100,Pat")
  expect table_rows(tab, "unpaid") == ["B1 | Acme Lease · Pat | 61 | $300.00"]
  choose_bar(tab, "task", "Advice")
  expect table_rows(tab, "unpaid").is_empty()
}

test "other books start with no band chosen" {
  tab = open_sheet(waiting_firm)
  choose_band(tab, "unbilled", "0–30 days")
  choose_file(tab, waiting_firm)
  expect matters(tab) == both
}

test "a long list has pages" {
  work = List.filled_by(9, i => "time,2026-06-30,,U{i},Cove,M{i},Pat,Bo,Partner,Advice,1,100,,,")
  tab = open_sheet("{waiting_firm}\n{work.join("\n")}")
  expect matters(tab).size == 10
  tab.click(css("#unbilled [aria-label='Next page']"))
  expect matters(tab) == ["Cove M8 · Pat | 0 | $100.00"]
}
