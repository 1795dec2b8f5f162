// What the reader has chosen to look at.
import ../rules/filters { Choice, Filter }
import ../rules/focus { Focus }
import ../rules/steps { Step }
import ../rules/totals { total }
import ./calendar
import ./library

pub var filter = Filter {}
pub var focus = Focus {}

pub live all_trails = library.books.trails(calendar.day)
pub live trails = @filter.select(@all_trails)
pub live flow = total(@trails)
pub live is_narrowed = @filter != Filter {} or @focus != Focus {}

pub fn toggle(choice: Choice) { @filter.toggle(choice) }

pub fn toggle_step(step: Step) { @focus.toggle_step(step) }

pub fn toggle_approver(name: Str) { @focus.toggle_approver(name) }

pub fn look_at(step: Step, choice: Choice) {
  @focus = Focus { step }
  @filter = @filter.without(choice.dimension)
  @filter.toggle(choice)
}

pub fn clear() {
  @filter = Filter {}
  @focus = Focus {}
}
