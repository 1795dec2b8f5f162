import json
import test_tabs { BrowserTab, css, open_tab }
import ../pages { add_cut, choose_file, open_small_firm }
import ../rules/saved { Sheet }
import ../small_firm { small_firm }

with test_tabs

fn stored(tab: BrowserTab) -> Saved { json.decode<Saved>(tab.stored(:local, "books") else "") }

// Another tab saves this while `tab` is frozen, as a browser may leave a tab that's out of sight.
fn save_unheard(tab: BrowserTab, theirs: Saved) {
  tab.store(:local, "books", json.encode(theirs), is_heard: false)
}

test "a question that was left open doesn't discard what another tab has added since" {
  set_time_limit(120s)
  (ask, agree) = each(("Undo all", "Undo them"), ("Back to the sample", "Discard"))
  tab = open_small_firm()
  add_cut(tab, "B3", "50")
  tab.click(ask)
  other = open_tab("/")
  choose_file(other, small_firm.replace("Acme", "Zed"))
  other.click("Discard")
  add_cut(other, "B2", "7")
  tab.click(agree)
  expect stored(tab).trials.map(trial => trial.event.cents) == [7_00]
}

test "a cut isn't put on another firm's bill that has the same number" {
  set_time_limit(120s)
  tab = open_small_firm()
  tab.click("Open bill B3")
  tab.type("Amount", "50")
  theirs = Saved { sheet: Sheet { name: "zed.csv", text: small_firm.replace("Acme", "Zed") } }
  save_unheard(tab, theirs)
  tab.click("Add to the bill")
  expect stored(tab) == theirs
  expect tab.texts(css(".masthead p")) == ["zed.csv"]
}

test "undo doesn't take back a change that this tab has never shown" {
  set_time_limit(120s)
  tab = open_small_firm()
  add_cut(tab, "B3", "50")
  var theirs = stored(tab)
  theirs.trials.push(copy theirs.trials[0])
  tab.click("Open bill B3")
  save_unheard(tab, theirs)
  tab.click("Undo your last change")
  expect stored(tab) == theirs
  expect tab.is_visible("Another tab has changed the books, so that wasn't done.")
  tab.click("Undo your last change")
  expect stored(tab).trials.size == 1
}
