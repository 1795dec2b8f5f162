// What the reader has chosen to look at.
import ../rules/entries { Matter }
import ../rules/filters { Choice, Filter }
import ../rules/focus { Focus }
import ../rules/steps { Step }
import ../rules/totals { total }
import ./calendar
import ./library

pub var filter = Filter {}
pub var focus = Focus {}
var bill_number: Text? = none
pub var drafted: Matter? = none

pub live all_trails = library.books.trails(calendar.day)
pub live trails = @filter.select(@all_trails)
pub live flow = total(@trails)
pub live is_narrowed = @filter != Filter {} or @focus != Focus {}

pub live bill = library.books.bills.first_where(
  it => it.terms.number == @bill_number and it.terms.issued <= calendar.day
)

pub fn open_bill(number: Str) {
  calendar.replay.stop()
  @bill_number = number
}

pub fn close_bill() { @bill_number = none }

// A bill that's been undone stays closed, even if its number is used again.
task forget_undone_bill {
  run while @bill_number is not none and @bill is none

  close_bill()
}

pub fn open_draft(matter: Matter) { @drafted = matter }

pub fn close_draft() { @drafted = none }

pub fn toggle(choice: Choice) { @filter.toggle(choice) }

pub fn toggle_step(step: Step) { @focus.toggle_step(step) }

pub fn toggle_approver(name: Str) { @focus.toggle_approver(name) }

pub fn look_at(step: Step, choice: Choice) {
  @focus = Focus { step }
  @filter = @filter.without(choice.dimension)
  @filter.toggle(choice)
}

pub fn clear() {
  @filter = Filter {}
  @focus = Focus {}
}

// Choices belong to one set of books, which another tab can replace at any time.
task start_over {
  restart on library.sheet

  clear()
  close_bill()
  close_draft()
  calendar.go_to_end()
}
