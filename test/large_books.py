#!/usr/bin/env python3
"""Books of 5.4 MB don't fit Chromium's own storage, and nothing is lost without a word."""
import sys

sys.dont_write_bytecode = True
from support.chromium import Tab, fresh_browser

small = """\
record,date,bill,entry,client,matter,partner,person,seniority,task,hours,standard_rate,amount,approver
time,2026-02-02,B1,T1,Acme,Lease,Pat,Ann,Associate,Research,6,100,,
time,2026-02-03,B1,T2,Acme,Lease,Pat,Bo,Associate,Advice,2,100,,
time,2026-03-02,B2,T3,Acme,Claim,Quinn,Bo,Associate,Advice,5,100,,
time,2026-03-03,B3,T4,Acme,Lease,Pat,Ann,Associate,Research,3,100,,
time,2026-02-04,B4,T5,Bolt,Sale,Quinn,Bo,Associate,Advice,7,100,,
time,2026-06-10,,T6,Acme,Lease,Pat,Ann,Associate,Advice,1,100,,
bill,2026-02-28,B1,,,,,,,,,,,
bill,2026-03-31,B2,,,,,,,,,,,
bill,2026-04-01,B3,,,,,,,,,,,
bill,2026-02-28,B4,,,,,,,,,,,
payment,2026-06-15,B1,,,,,,,,,,400,
"""
large = small + "".join(
    f"time,2026-06-10,,U{n},Bolt,Sale,Quinn,Bo,Associate,Advice,1,100,,\n" for n in range(80_000)
)


def expect(tab, name, figures, is_saved):
    tab.expect_text(".masthead p", name)
    tab.expect_text(".reconciliation .sum", figures)
    tab.expect_text(".top .unsaved b", "" if is_saved else "These books aren't saved.")


def pay(tab, bill, amount):
    tab.click(f"Open bill {bill}")
    tab.fill(".form-bar select", "payment")
    tab.fill(".form-bar input", amount)
    tab.click("Add to the bill")
    tab.click("Close")


with fresh_browser() as browser:
    first = Tab(browser)
    first.open_sheet("large.csv", large)
    expect(first, "large.csv", "$8,002,400.00 $0.00 $0.00 $8,002,000.00 $400.00", is_saved=False)
    for label in ["Acme", "Write off over 90 days", "Write them off", "Clear all"]:
        first.click(label)
    expect(first, "large.csv", "$8,002,400.00 $0.00 $900.00 $8,001,100.00 $400.00", is_saved=False)
    first.open_sheet("small.csv", small)
    first.click("Discard")
    first.expect_text(".top .unsaved", "")
    first.load()
    expect(first, "small.csv", "$2,400.00 $0.00 $0.00 $2,000.00 $400.00", is_saved=True)

    second = Tab(browser)
    first.open_sheet("large.csv", large)
    first.expect_text(".masthead p", "large.csv")
    pay(second, "B2", "200")
    first.wait_for("document.querySelector('.unsaved').textContent.includes('Another tab')")
    first.open_sheet("zed.csv", small.replace("Acme", "Zed"))
    first.expect_text("dialog h2", "Discard the other tab's changes?")
    expect(Tab(browser), "small.csv", "$2,400.00 $0.00 $0.00 $1,800.00 $600.00", is_saved=True)
    first.click("Discard")
    first.expect_text(".masthead p", "zed.csv")
    pay(first, "B3", "10")
    first.load()
    for tab in [first, second]:
        expect(tab, "zed.csv", "$2,400.00 $0.00 $0.00 $1,990.00 $410.00", is_saved=True)
