// What's kept in the browser, and the ways that a reader can alter it. Every tab shares it.
import json { Json }
import ./books { Books }
import ./changes { Amended, Change, Places, amend }
import ./events { Event }
import ./raising { Raised }

pub data Sheet is Json { name: Text, text: Text }

// `changes` are those to the sheet's own bills, or to the sample's. A raised bill holds its own.
pub data Saved { sheet: Sheet? = none, changes: List<Change> = [], raised: List<Raised> = [] }

// Browsers already have the changes under this name.
pub Saved is Json { changes as "trials" }

// To undo is to take back one bill's latest change. To open none is to go back to the sample, and
// to keep some books is to choose between two tabs' copies.
pub type Request =
  | add(List<Change>)
  | raise(Raised)
  | undo(bill: Text)
  | undo_all
  | open(Sheet?)
  | keep(Saved)

pub fn Saved.change_count(self) -> Int { @changes.size + @raised.sum(bill => bill.change_count()) }

pub fn Saved.change_count_on(self, bill: Str, places: Places) -> Int {
  at = places.get(bill) else return @changes.count(change => change.bill == bill)
  @raised[at].change_count()
}

// The raised bills come last, so that a change whose own bill has gone can't land on one.
pub fn Saved.applied_to(self, books: Books) -> Amended {
  var amended = amend(books, @changes)
  amended.raise_all(@raised)
  amended
}

// What each request has to do, and all that it may.
pub spec fn is_carried_out(was: Saved, now: Saved, request: Request, places: Places) -> Bool {
  match request {
    :add(changes) => now.sheet == was.sheet and has_added(was, now, changes, places)
    :raise(bill) =>
      now.sheet == was.sheet and now.changes == was.changes and now.raised == was.raised + [bill]
    :undo(bill) => now.sheet == was.sheet
      and if places.get(bill) is some(at) {
        now.changes == was.changes and has_undone_raised(was.raised, now.raised, at)
      } else {
        now.raised == was.raised and has_undone_last(was.changes, now.changes, bill)
      }
    :undo_all => now.sheet == was.sheet and now.changes.is_empty() and now.raised.is_empty()
    :open(sheet) => now.sheet == sheet and now.changes.is_empty() and now.raised.is_empty()
    :keep(kept) => now == kept
  }
}

// Each goes with its raised bill, or else with the changes to the books' own bills.
spec fn has_added(was: Saved, now: Saved, changes: [Change], places: Places) -> Bool {
  now.changes == was.changes + changes.filter(change => not places.has(change.bill))
    and now.raised.size == was.raised.size
    and every i, bill in was.raised {
      own = changes.filter(change => places.get(change.bill) == i)
      has_events(bill, now.raised[i], bill.events + own.map(change => change.event))
    }
}

spec fn has_undone_last(was: [Change], now: [Change], bill: Str) -> Bool {
  at = was.find_last_where(change => change.bill == bill) else return now == was
  now == was[..at] + was[at + 1..]
}

// The bill at that place has lost its last event, or has gone if it had none.
spec fn has_undone_raised(was: [Raised], now: [Raised], at: Int) -> Bool {
  if was[at].events.is_empty() { return now == was[..at] + was[at + 1..] }
  now.size == was.size and every i, bill in was {
    kept = if i == at { bill.events[..bill.events.size - 1] } else { bill.events[..] }
    has_events(bill, now[i], kept)
  }
}

spec fn has_events(was: Raised, now: Raised, events: [Event]) -> Bool {
  now.terms == was.terms and now.entries == was.entries and now.events == events
}

// Whether a request may be granted is for `Copies.grant` to say.
pub fn Saved.carry_out(edit self, request: Request, places: Places) {
  claim is_carried_out(old self, self, request, places)

  match request {
    :add(changes) => for change in changes {
      if places.get(change.bill) is some(at) {
        @raised[at].events.push(change.event)
      } else {
        @changes.push(change)
      }
    }
    :raise(bill) => @raised.push(bill)
    :undo(bill) => if places.get(bill) is some(at) {
      if @raised[at].events.pop() is none { _ = @raised.remove(at) }
    } else if @changes.find_last_where(change => change.bill == bill) is some(at) {
      _ = @changes.remove(at)
    }
    :undo_all => self = Saved { sheet: @sheet }
    :open(sheet) => self = Saved { sheet }
    :keep(kept) => self = kept
  }
}
