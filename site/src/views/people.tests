import test_tabs { BrowserTab, css }
import ../pages {
  chart, chips, choose_bar, choose_step, open_sheet, open_small_firm, reconciliation, table_rows,
}
import ../small_firm { agreed_by_others, small_firm }

with test_tabs

const switch = "Show losses under who approved them"

fn heat_map(tab: BrowserTab) -> List<Text> {
  names = tab.texts(css("#people .name"))
  cells = tab.texts(css("#people tbody td:not(:first-child)"))
  List.filled_by(names.size, i => "{names[i]} {cells[7 * i..7 * i + 7].join(" ")}")
}

test "the switch moves each loss from its worker to its approver" {
  tab = open_small_firm()
  expect heat_map(tab) == [
    "Pat $200 – – $180 $540 $920 36.8%",
    "Ann $100 $100 $300 $60.00 $180 $740 52.9%",
    "Bo – $300 – – – $300 25.0%",
    "Cy – – – – – $0 –",
  ]
  expect tab.texts(css("#people hgroup b")) == ["$1,960.00"]
  tab.click(switch)
  expect heat_map(tab) == ["Quinn – $400 – $240 $720 $1.4k 69.4%", "Pat $300 – $300 – – $600 30.6%"]
  expect tab.texts(css("#people hgroup b")) == ["$1,960.00"]
}

test "discounts and overruns are under who agreed the terms, and not who leads the matter" {
  tab = open_sheet(agreed_by_others)
  tab.click(switch)
  expect heat_map(tab) == [
    "Quinn – – – $240 $720 $960 49.0%",
    "Pat – $400 $300 – – $700 35.7%",
    "Rae $300 – – – – $300 15.3%",
  ]
  expect chart(tab, "partner") == ["Pat $1.6k 52.0%", "Quinn $400 19.0%"]
  tab.click("Filter by Pat")
  expect chart(tab, "partner") == ["Quinn $400 19.0%", "Pat $300 10.0%"]
}

test "choosing a worker shows who cut their work" {
  tab = open_small_firm()
  tab.click("Filter by Ann")
  expect reconciliation(tab) == "$1,400.00 $0.00 $740.00 $225.00 $435.00"
  expect tab.texts(css("#people hgroup b")) == ["$740.00"]
  tab.click(switch)
  expect heat_map(tab)
    == ["Pat $100 – $300 – – $400 54.1%", "Quinn – $100 – $60.00 $180 $340 45.9%"]
}

test "choosing an approver shows whose work they cut, and the books still reconcile" {
  tab = open_small_firm()
  tab.click(switch)
  tab.click("Filter by Pat")
  expect tab.texts(css("#charts h2")) == ["All losses approved by Pat"]
  expect chart(tab, "task") == ["Research $400 28.6%", "Advice $200 8.0%", "Drafting $0 0.0%"]
  expect tab.texts(css(".waterfall .approved")) == ["$300", "$0", "$300", "$0", "$0"]
  expect reconciliation(tab) == "$5,700.00 $150.00 $1,960.00 $2,150.00 $1,740.00"
  expect tab.texts(css("#people hgroup b")) == ["$600.00"]
  tab.click(switch)
  expect heat_map(tab)[0] == "Ann $100 – $300 – – $400 28.6%"
  choose_step(tab, :cash)
  expect chips(tab) == ["Step: Cash"]
}

// What a keyboard is shown on reaching this step of the waterfall.
fn tip_at(tab: BrowserTab, step: Step) -> Text {
  tab.attribute(css(".waterfall button.step-{step.name}"), "data-tip") else ""
}

test "a keyboard can find exactly what a partner approved at a step" {
  tab = open_sheet(
    small_firm.replace(",240,Quinn", ",239.99,Quinn")
      + "\ngeneral cut,2026-04-01,B2,,,,,,,,,,,10,Pat,"
  )
  tab.click(switch)
  tab.press_in("Filter by Quinn", "enter")
  expect tip_at(tab, :general_cut).starts_with("$249.99, of which Quinn approved $239.99. ")
}

test "every figure that a pointer finds in the table is there for a keyboard that chooses its row" {
  tab = open_sheet(agreed_by_others)
  if each(false, true) { tab.click(switch) }
  for i, name in tab.texts(css("#people .name")) {
    tab.press_in("Filter by {name}", "enter")
    row = "#people tbody tr:nth-child({i + 1})"
    expect tab.attribute(css("{row} b"), "data-tip") == tab.texts(css("#people hgroup b")).first()
    for kind in LossKind.all {
      figure = tab.attribute(css("{row} .step-{kind.name}"), "data-tip") else "missing"
      (amounts, _) = tip_at(tab, Step.of(kind)).cut_text(". ")
      expect amounts.ends_with(figure)
    }

    tab.click("Clear all")
  }

  // Every other tooltip is on a button, which a keyboard can reach.
  expect tab.count(css("[data-tip]:not(button, #people td *)")) == 0
}

test "a cell is shaded by its size beside the largest" {
  tab = open_small_firm()
  tab.click(switch)
  style = tab.attribute(css("#people tbody tr:first-child .step-general_cut"), "style") else ""
  expect style.contains("--heat: 33.3")
}

test "an approver's tags and rows follow the filter, and clearing all removes the approver too" {
  tab = open_small_firm()
  choose_bar(tab, "task", "Research")
  tab.click(switch)
  tab.click("Filter by Quinn")
  expect tab.texts(css(".waterfall .approved")) == ["$0", "$100", "$0", "$60.00", "$180"]
  expect table_rows(tab, "ledger") == [
    "B1 | Feb 1, 2026 | Acme | Lease | $240.00 | $1,000.00 | – | $640.00 | – | $360.00",
    "B2 | Mar 1, 2026 | Bolt | Merger Fixed fee | $100.00 | $400.00 | – | $100.00 | $225.00 | $75.00",
  ]
  tab.click("Clear all")
  expect chips(tab).is_empty()
}

test "people and a bill's entries get a second page when they need one" {
  work = List.filled_by(
    101,
    i => "time,2026-01-05,B1,T{i},Acme,Lease,Pat,P{i % 26},Trainee,Advice,1,100,90",
  )
  header = "record,date,bill,entry,client,matter,partner,person,seniority,task,hours,standard_rate,agreed_rate"
  tab = open_sheet("{header}\n{work.join("\n")}\nbill,2026-02-01,B1,,,,,,,,,,")
  expect tab.texts(css("#people hgroup b")) == ["$1,010.00"]
  expect tab.is_visible(css("[aria-label='Pages of people']"))
  tab.click("Open bill B1")
  expect tab.is_visible(css("[aria-label='Pages of entries']"))
}
