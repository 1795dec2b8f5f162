// A table shows its page controls only once its rows need a second page.
import test_tabs { BrowserTab, css }
import ../pages { choose_bar, open_sheet }
import ../quiet_firm { quiet_firm }

with test_tabs

// The books have one unbilled entry on Acme's Lease, and this adds one to each of these matters.
fn open_with_work_on(matters: [Text]) -> BrowserTab {
  work = List.filled_by(
    matters.size,
    i => "time,2026-06-10,,U{i},Acme,{matters[i]},Pat,Bo,Associate,Advice,1,100,,",
  )

  open_sheet("{quiet_firm}\n{work.join("\n")}")
}

fn has_pages(tab: BrowserTab, rows: Str) -> Bool {
  tab.is_visible(css("[aria-label='Pages of {rows}']"))
}

test "a draft and its bill have pages with 101 entries, and not with 100" {
  count = each(100, 101)
  tab = open_with_work_on(List.filled(count - 1, Text("Lease")))
  tab.click("Bill Acme: Lease, led by Pat")
  expect tab.is_visible("{count} of {count} entries ticked")
  expect has_pages(tab, "entries") == (count == 101)
  tab.click("Raise the bill")
  expect tab.is_visible("Bill B5 in full, issued Jun 30, 2026")
  expect has_pages(tab, "entries") == (count == 101)
}

test "the list of unbilled work has pages with 11 matters, and not with 10" {
  count = each(10, 11)
  tab = open_with_work_on(List.filled_by(count - 1, i => "M{i}"))
  expect has_pages(tab, "unbilled work") == (count == 11)
}

test "a list by age keeps its controls once a longer page has all of its rows" {
  tab = open_with_work_on(List.filled_by(10, i => "M{i}"))
  tab.type(css("#unbilled select"), "25")
  expect tab.count(css("#unbilled tbody tr")) == 11 and has_pages(tab, "unbilled work")
}

test "the table of people has controls just while its rows don't fit the chosen page" {
  work = List.filled_by(24, i => "time,2026-06-10,,U{i},Cove,Will,Pat,P{i},Trainee,Advice,1,100,,")
  tab = open_sheet("{quiet_firm}\n{work.join("\n")}")
  tab.type(css("#people select"), "10")
  choose_bar(tab, "client", "Cove")
  expect tab.count(css("#people tbody tr")) == 10 and has_pages(tab, "people")
  tab.type(css("#people select"), "50")
  tab.click("Clear all")
  expect tab.count(css("#people tbody tr")) == 26 and not has_pages(tab, "people")
}
