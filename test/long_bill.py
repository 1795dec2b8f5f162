#!/usr/bin/env python3
"""A part-paid bill of 5,000 entries and 1,000 cuts takes under ten seconds a step."""
import contextlib, sys, time

sys.dont_write_bytecode = True
from support.chromium import Tab, fresh_browser

sheet = "\n".join([
    "record,date,bill,entry,client,matter,partner,person,seniority,task,hours,standard_rate,amount,approver",
    *(f"time,2026-01-15,B1,T{n},Acme,Lease,Pat,Ann,Associate,Advice,1,300,," for n in range(1, 5001)),
    "bill,2026-01-31,B1,,,,,,,,,,,",
    "payment,2026-02-10,B1,,,,,,,,,,750000,",
    *(f"entry cut,2026-03-10,B1,T{n},,,,,,,,,300,Pat" for n in range(1, 1001)),
])

untouched = "$1,500,000.00 $0.00 $300,000.00 $450,000.00 $750,000.00"
trimmed = "$1,500,000.00 $0.00 $300,100.00 $449,900.00 $750,000.00"


@contextlib.contextmanager
def step(name, tab, figures):
    start = time.monotonic()
    yield
    tab.expect_text(".reconciliation .sum", figures)
    seconds = time.monotonic() - start
    print(f"{name}: {seconds:.1f} s")
    assert seconds < 10


with fresh_browser() as browser:
    tab = Tab(browser)
    with step("opening", tab, untouched):
        tab.open_sheet("long.csv", sheet)
    with step("reloading", tab, untouched):
        tab.load()
    with step("opening the bill and adding a cut", tab, trimmed):
        tab.click("Open bill B1")
        tab.fill(".form-bar input", "100")
        tab.click("Add to the bill")
    with step("reloading with the cut", tab, trimmed):
        tab.load()
    with step("opening the bill and undoing", tab, untouched):
        tab.click("Open bill B1")
        tab.click("Undo your last change")
