import test_tabs { BrowserTab, css, open_tab }
import ./pages { choose_bar, choose_step, open_sheet, open_small_firm, reconciliation }
import ./rules/figures { read_hundredths }

with test_tabs

test "the page opens on the sample firm" {
  tab = open_tab("/")
  expect tab.is_visible("Harlow & Finch, a made-up law firm")
}

test "the reconciliation is written out to the cent" {
  tab = open_small_firm()
  expect reconciliation(tab) == "$5,700.00 $150.00 $1,960.00 $2,150.00 $1,740.00"
  expect tab.texts(css(".reconciliation .aside")) == [
    "6 time entries",
    "Fees above the work's value",
    "38.4% of billed work",
    "$600 unbilled, $1.6k unpaid",
    "30.5% of recorded value",
  ]
}

test "the largest amounts are exact to the cent in the browser's own arithmetic" {
  tab = open_sheet("""
    record,date,bill,entry,client,matter,partner,person,seniority,task,hours,standard_rate,amount,approver
    time,2026-01-05,B1,T1,Acme,Lease,Pat,Ann,Trainee,Research,24,100000,,
    time,2026-01-05,B1,T2,Acme,Lease,Pat,Bo,Partner,Advice,12,100000,,
    bill,2026-02-01,B1,,,,,,,,,,999999999.99,
    general cut,2026-02-01,B1,,,,,,,,,,333333333.33,Pat
    payment,9999-12-31,B1,,,,,,,,,,666666666.63,
    """)
  expect reconciliation(tab)
    == "$3,600,000.00 $996,399,999.99 $333,333,333.33 $0.03 $666,666,666.63"
  choose_bar(tab, "task", "Advice")
  expect reconciliation(tab)
    == "$1,200,000.00 $332,133,333.33 $111,111,111.11 $0.01 $222,222,222.21"
}

test "the page and a bill both fit a phone" {
  tab = open_small_firm()
  tab.resize(360, 800)
  expect not tab.overflows_horizontally(css("html"))
  tab.click("Open bill B2")
  expect not tab.overflows_horizontally(css("dialog"))
}

test "clicking and typing at random breaks nothing" {
  set_time_limit(120s)  // Fifty steps in Chromium can take ten seconds.
  open_small_firm().run_random_steps(50)
}

fn is_reconciled(tab: BrowserTab) -> Bool {
  figures = tab.texts(css(".reconciliation .sum")).filter_map(text => read_hundredths(text))
  [recorded, gains, lost, outstanding, cash] = figures else return false
  recorded > 0 and recorded + gains - lost - outstanding == cash
}

test "the sample's figures reconcile on the screen as the reader digs in" {
  tab = open_tab("/")
  expect is_reconciled(tab)
  choose_step(tab, :aimed_cut)
  expect is_reconciled(tab)
  choose_bar(tab, "task", "Research")
  expect is_reconciled(tab)
  choose_bar(tab, "seniority", "Trainee")
  expect is_reconciled(tab)
  tab.click("Clear all")
  expect is_reconciled(tab)
  tab.type("As of", "10")
  expect is_reconciled(tab)
}
