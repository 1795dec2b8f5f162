// Sessions of generated steps, after each of which the page has to be truthful about what's saved.
import random
import test_tabs { BrowserTab, css, open_tab }
import ../pages { cash, choose_file, click_if_there, open_sheet, pay, stored }
import ../quiet_firm { quiet_firm }
import ../rules/figures { read_hundredths, two_places }

with test_tabs

const another_tab = "Another tab has changed the books"

type Act = pay | undo | open_acme | open_zed | keep_these

// The reader puts away whatever can be dismissed, acts, and answers any question.
data Step { act: Act, is_full: Bool, agrees: Bool }

fn Step.drawn(edit dice: random.Rng) -> Step {
  // Payments are favored, since many of the other steps find nothing to change.
  act: Act = if dice.below(3) == 0 { :pay } else { Act.all[dice.below(Act.all.size)] }
  Step { act, is_full: dice.below(3) == 0, agrees: dice.below(3) > 0 }
}

// Each payment is for a different power of two, so the total says which of them are there.
data Summary { is_zed: Bool, paid: Int }

fn shown(tab: BrowserTab) -> Summary {
  cents = read_hundredths(cash(tab)) else panic("that's an amount")
  Summary { is_zed: tab.count(css(".by-client .name", text: "Zed")) > 0, paid: cents - 400_00 }
}

fn kept(tab: BrowserTab) -> Summary {
  saved = stored(tab)
  Summary {
    is_zed: (saved.sheet?.text else "").contains("Zed"),
    paid: saved.changes.sum(change => change.event.cents),
  }
}

// Returns true if the reader agreed to a question that spoke of another tab.
fn take_step(tab: BrowserTab, step: Step, number: Int) -> Bool {
  click_if_there(tab, "Dismiss")
  tab.set_storage_full(step.is_full)
  match step.act {
    :pay => pay(tab, "B3", two_places(2.pow(number)))
    :undo => {
      tab.click("Open bill B3")
      click_if_there(tab, "Undo")
      tab.click("Close")
    }
    :open_acme => choose_file(tab, quiet_firm)
    :open_zed => choose_file(tab, quiet_firm.replace("Acme", "Zed"))
    :keep_these => click_if_there(tab, "Keep these")
  }

  [question] = tab.texts(css("dialog")) else return false
  tab.click(if step.agrees { "Discard" } else { "Cancel" })
  step.agrees and question.contains(another_tab)
}

fn is_truthful(tab: BrowserTab) -> Bool {
  tab.is_visible(css(".unsaved")) == (shown(tab) != kept(tab))
}

test "the page says that its books aren't saved just when they aren't" {
  set_time_limit(120s)  // A session takes about ten seconds.
  tab = open_sheet(quiet_firm, name: "mine.csv")
  var dice = random.new(each(1, 2, 3, 4))
  for number in 0..14 {
    _ = take_step(tab, Step.drawn(edit dice), number)
    expect is_truthful(tab)
  }
}

test "of two tabs, neither loses the other's work unasked, or stops saving without saying why" {
  set_time_limit(120s)  // A session takes about ten seconds.
  tabs = [open_sheet(quiet_firm, name: "mine.csv"), open_tab("/")]
  var dice = random.new(each(1, 2, 3, 4))

  // The payments that each tab has shown, or has been allowed to discard.
  var known = [0, 0]
  for number in 0..14 {
    (at, step) = (dice.below(2), Step.drawn(edit dice))
    (tab, other) = (tabs[at], tabs[1 - at])
    (was_stored, was_shown, others) = (kept(tab), shown(tab), shown(other))
    known[at] |= was_shown.paid
    known[1 - at] |= others.paid
    if take_step(tab, step, number) { known[at] |= was_stored.paid }

    expect is_truthful(tab) and is_truthful(other)
    expect (was_stored.paid & ~kept(tab).paid & ~known[at]) == 0
    expect shown(other) == if others == was_stored { kept(tab) } else { others }
    if not step.is_full and shown(tab) != was_shown and shown(tab) != kept(tab) {
      expect tab.has_text(css(".unsaved"), another_tab)
    }
  }
}
