// Sessions of generated steps, after each of which the page has to be truthful about what's saved.
import json
import random
import test_tabs { BrowserTab, css }
import ../pages { cash, choose_file, open_sheet, pay }
import ../quiet_firm { quiet_firm }
import ../rules/figures { read_hundredths, two_places }
import ../rules/saved { Saved }

with test_tabs

type Act = pay | undo | open_acme | open_zed

// The reader puts away whatever can be dismissed, and then acts.
data Step { act: Act, is_full: Bool }

// Each payment is for a different power of two, so the total says which of them are there.
data Summary { is_zed: Bool, paid: Int }

fn shown(tab: BrowserTab) -> Summary {
  cents = read_hundredths(cash(tab)) else panic("that's an amount")
  Summary { is_zed: tab.count(css(".by-client .name", text: "Zed")) > 0, paid: cents - 400_00 }
}

fn stored(tab: BrowserTab) -> Summary {
  saved = json.decode<Saved>(tab.stored(:local, "books") else "")
  Summary {
    is_zed: (saved.sheet?.text else "").contains("Zed"),
    paid: saved.trials.sum(trial => trial.event.cents),
  }
}

fn click_if_there(tab: BrowserTab, label: Str) {
  if tab.count(css("button", text: label)) > 0 { tab.click(css("button", text: label)) }
}

fn take_step(tab: BrowserTab, step: Step, number: Int) {
  click_if_there(tab, "Dismiss")
  tab.set_storage_full(step.is_full)
  match step.act {
    :pay => {
      pay(tab, "B3", two_places(2.pow(number)))
      tab.click("Close")
    }
    :undo => {
      tab.click("Open bill B3")
      click_if_there(tab, "Undo")
      tab.click("Close")
    }
    :open_acme | :open_zed => {
      choose_file(
        tab,
        quiet_firm.replace("Acme", if step.act == :open_zed { "Zed" } else { "Acme" }),
      )
      click_if_there(tab, "Discard")
    }
  }
}

test "the page says that its books aren't saved just when they aren't" {
  set_time_limit(120s)
  tab = open_sheet(quiet_firm, name: "mine.csv")
  var dice = random.new(each(1, 2, 3, 4))
  for number in 0..14 {
    step = Step { act: Act.all[dice.below(Act.all.size)], is_full: dice.below(2) == 0 }
    take_step(tab, step, number)
    expect tab.is_visible(css(".unsaved")) == (shown(tab) != stored(tab))
  }
}
