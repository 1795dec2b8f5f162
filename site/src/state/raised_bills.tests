// Bills that a reader has raised, as they're kept in the browser.
import json
import test_tabs { css }
import ../pages {
  add_cut, bands, choose_bar, choose_file, notice, open_saved, open_stored, reconciliation,
  save_elsewhere, stored,
}
import ../quiet_firm { quiet_firm, with_old_work }
import ../rules/bills { Terms }
import ../rules/changes { Change }
import ../rules/events { Event }
import ../rules/helpers { day }
import ../rules/raising { Raised }
import ../rules/saved { Saved, Sheet }
import ../waiting_firm { waiting_firm }

with test_tabs

const untouched = "$2,300.00 $0.00 $0.00 $1,900.00 $400.00"

fn payment(cents: Int) -> Event { Event { date: day("2026-06-30"), action: :payment, cents } }

fn hourly(number: Str, entries: List<Text>, events: List<Event> = []) -> Raised {
  terms = Terms { number, issued: day("2026-06-30"), basis: :hourly, agreed_by: "Pat" }
  Raised { terms, entries, events }
}

fn saved_with(raised: List<Raised>, changes: List<Change> = [], text: Str = waiting_firm) -> Saved {
  Saved { sheet: Sheet { name: "a.csv", text }, changes, raised }
}

test "what was saved before bills could be raised still opens" {
  change = `{"bill":"B1","event":{"date":"2026-06-30","action":"payment","cents":100}}`
  sheet = json.encode(Sheet { name: "a.csv", text: waiting_firm })
  tab = open_stored("\{\"sheet\":{sheet},\"trials\":[{change}]}")
  expect reconciliation(tab) == "$2,300.00 $0.00 $0.00 $1,899.00 $401.00"
}

test "a raised bill and its payment are read and written in the form that's already in browsers" {
  raised = `[{"terms":{"number":"B5","issued":"2026-06-30","basis":"hourly","agreed_by":"Pat"},"entries":["T6"],"events":[{"date":"2026-06-30","action":"payment","cents":4000,"note":"Added by you"}]}]`
  sheet = json.encode(Sheet { name: "a.csv", text: quiet_firm })
  tab = open_stored("\{\"sheet\":{sheet},\"trials\":[],\"raised\":{raised}}")
  expect notice(tab) == "You've added 2 changes to these books."
  expect reconciliation(tab) == "$2,400.00 $0.00 $0.00 $1,960.00 $440.00"

  add_cut(tab, "B3", "1")
  cut = `{"bill":"B3","event":{"date":"2026-06-30","action":{"general_cut":"Pat"},"cents":100,"note":"Added by you"}}`
  expect tab.stored(:local, "books")
    == "\{\"sheet\":{sheet},\"trials\":[{cut}],\"raised\":{raised}}"
}

test "a raised bill says who added it, and undo takes back its changes and then the bill" {
  tab = open_saved(saved_with([hourly("B2", ["T1", "T2"], events: [payment(70_00)])]))
  add_cut(tab, "B2", "50")
  expect notice(tab) == "You've added 3 changes to these books."
  tab.click("Open bill B2")
  tab.click("Undo your last change")
  expect tab.texts(css(".history li")) == [
    "Recorded $300.00 3.00 hours at standard rates",
    "Rate discount −$30.00 Agreed by Pat",
    "Bill raised $270.00 Jun 30, 2026 · Pat · Added by you",
    "Payment −$70.00 Jun 30, 2026",
    "Still owed $200.00 As of Jun 30, 2026",
  ]
  tab.click("Undo your last change")
  tab.click("Undo your last change")
  expect reconciliation(tab) == untouched and tab.count(css("dialog, #changes")) == 0

  // Another tab uses the number again.
  save_elsewhere(tab, saved_with([hourly("B2", ["T5"])]))
  expect tab.is_visible("Open bill B2") and tab.count(css("dialog")) == 0
}

test "a raised bill isn't discarded without asking" {
  saved = saved_with([hourly("B2", ["T1"])])
  tab = open_saved(saved)
  choose_file(tab, waiting_firm)
  tab.click("Cancel")
  for button in ["Back to the sample", "Undo all"] {
    tab.click(button)
    tab.click("Cancel")
  }

  expect stored(tab) == saved
  choose_file(tab, waiting_firm)
  tab.click("Discard")
  expect reconciliation(tab) == untouched
}

test "a saved bill that no longer fits is left out whole, with its changes" {
  (number, entry) = each(("B1", "T2"), ("B2", "T6"), ("B2", "T9"), ("B2", "T5"))
  tab = open_saved(saved_with([hourly(number, ["T1", entry], events: [payment(5_00)])]))
  expect reconciliation(tab) == untouched
  expect notice(tab)
    == "You've added 2 changes to these books. Your bill {number} no longer fits, and had to be left out with the 1 change made on it."

  // The sheet's own bill has nothing to undo, and still takes changes.
  tab.click("Open bill B1")
  expect not tab.is_visible("Undo your last change")
  tab.click("Close")
  add_cut(tab, "B1", "7")
  expect reconciliation(tab) == "$2,300.00 $0.00 $7.00 $1,893.00 $400.00"
}

test "a raised bill takes no changes but its own, even if others were saved under its number" {
  tab = open_saved(
    saved_with(
      [
        hourly("B2", ["T9"], events: [payment(1_00)]),
        hourly("B2", ["T5"], events: [payment(2_00), payment(499_00)]),
        hourly("B3", ["T5"]),
      ],
      changes: [Change { bill: "B2", event: payment(4_00) }],
    )
  )

  expect bands(tab, "unpaid") == "$498.00 $0.00 $400.00 $0.00"
  expect notice(tab)
    == "You've added 7 changes to these books. 2 no longer fit, and had to be left out. Your bill B2 no longer fits, and had to be left out with the 1 change made on it. Your bill B3 no longer fits, and had to be left out."
  add_cut(tab, "B2", "8")
  expect bands(tab, "unpaid") == "$490.00 $0.00 $400.00 $0.00"
}

test "bills on a sheet that can't be read aren't raised in the sample" {
  tab = open_saved(saved_with([hourly("X", ["T-2003"])], text: "nonsense"))
  expect tab.texts(css("#unbilled h3")) == ["Unbilled work $580,730.00"] and notice(tab) == ""
}

test "write-offs go on the right raised bill, even if another tab has only just put it back" {
  terms = Terms { number: "B5", issued: day("2026-03-31"), basis: :hourly, agreed_by: "Pat" }
  saved = saved_with([Raised { terms, entries: ["T7"] }], text: with_old_work)
  tab = open_saved(saved)
  choose_bar(tab, "client", "Acme")
  tab.click("Write off over 90 days")
  save_elsewhere(tab, saved_with([], text: with_old_work))
  save_elsewhere(tab, saved, is_heard: false)
  tab.click("Write them off")
  expect reconciliation(tab) == "$1,900.00 $0.00 $1,100.00 $400.00 $400.00"
  expect notice(tab) == "You've added 4 changes to these books."
}
