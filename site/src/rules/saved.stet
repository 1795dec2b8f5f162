// What's kept in the browser, and the ways that a reader can alter it. Every tab shares it.
import json { Json }
import ./books { Books }
import ./events { Event }
import ./raising { Outcome, Raised, raise_all }
import ./trials { Trial, amend }

pub data Sheet is Json { name: Text, text: Text }

// `trials` are the changes to the sheet's own bills, or to the sample's.
pub data Saved is Json { sheet: Sheet? = none, trials: List<Trial> = [], raised: List<Raised> = [] }

// A raised bill is known by its place in the list, and `places` has those by number. To open none
// is to go back to the sample, and to keep some books is to choose between two tabs' copies.
pub type Request =
  | add(Trial)
  | add_all(trials: List<Trial>, places: Map<Text, Int>)
  | undo_last(bill: Text)
  | raise(Raised)
  | add_to_raised(place: Int, event: Event)
  | undo_on_raised(place: Int)
  | undo_all
  | open(Sheet?)
  | keep(Saved)

pub data Outdated {}

pub fn Saved.change_count(self) -> Int { @trials.size + @raised.sum(bill => bill.change_count()) }

// The books with the reader's changes, and what became of those.
pub data Changed { books: Books, raised: Outcome, misfits: Int }

// The trials come first, so that one whose own bill has gone can't land on a raised bill.
pub fn Saved.applied_to(self, books: Books) -> Changed {
  var amended = amend(books, @trials)
  raised = raise_all(edit amended.books, @raised)
  misfits = amended.misfits + raised.misfits
  Changed { books: take amended.books, raised, misfits }
}

spec fn Saved.copies_of(self, trial: Trial) -> Int { @trials.count(it => it == trial) }

// Only a bill at a given place changes. Undo takes its last change, or else the bill itself.
spec fn has_right_bills(was: [Raised], now: [Raised], request: Request) -> Bool {
  match request {
    :add(_) | :undo_last(_) => now == was
    :add_all(trials, places) => has_own_events(was, now, trials, places)
    :raise(bill) => now == was + [bill]
    :add_to_raised(at, event) => has_only_new_events(was, now, at, was[at].events + [event])
    :undo_on_raised(at) => if was[at].events.is_empty() {
      now == was[..at] + was[at + 1..]
    } else {
      has_only_new_events(was, now, at, was[at].events[..was[at].events.size - 1])
    }
    :undo_all | :open(_) => now.is_empty()
    :keep(kept) => now == kept.raised
  }
}

spec fn has_only_new_events(was: [Raised], now: [Raised], at: Int, events: [Event]) -> Bool {
  now.size == was.size and every i, bill in was {
    now[i].terms == bill.terms
      and now[i].entries == bill.entries
      and now[i].events == if i == at { events } else { bill.events[..] }
  }
}

spec fn has_own_events(
  was: [Raised],
  now: [Raised],
  trials: [Trial],
  places: Map<Text, Int>,
) -> Bool {
  now.size == was.size and every i, bill in was {
    own = trials.filter(trial => places.get(trial.bill) == i)
    now[i].terms == bill.terms
      and now[i].entries == bill.entries
      and now[i].events == bill.events + own.map(trial => trial.event)
  }
}

spec fn is_granted(was: Saved, now: Saved, request: Request) -> Bool {
  sheet = match request {
    :open(opened) => opened
    :keep(kept) => kept.sheet
    else => was.sheet
  }

  now.sheet == sheet and match request {
    :add(trial) => now.trials == was.trials + [trial]
    :add_all(trials, places) =>
      now.trials == was.trials + trials.filter(trial => not places.has(trial.bill))
    :undo_last(bill) => if was.trials.find_last_where(trial => trial.bill == bill) is some(at) {
      now.trials == was.trials[..at] + was.trials[at + 1..]
    } else {
      now.trials == was.trials
    }
    :raise(_) | :add_to_raised(_, _) | :undo_on_raised(_) => now.trials == was.trials
    :undo_all | :open(_) => now.trials.is_empty()
    :keep(kept) => now.trials == kept.trials
  }
}

pub spec fn is_carried_out(was: Saved, now: Saved, request: Request) -> Bool {
  is_granted(was, now, request) and has_right_bills(was.raised, now.raised, request)
}

// `seen` is what the reader had in front of them when they asked. Another tab may have saved since.
pub fn Saved.grant(edit self, request: Request, seen: Saved) fails Outdated {
  claim if old self == seen { succeeds }
  claim if fails { self == old self } else { is_granted(old self, self, request) }
  claim if succeeds { has_right_bills(old @raised, @raised, request) }

  // Nobody loses a sheet or a change that the reader hadn't seen.
  claim @sheet == old @sheet or old @sheet == seen.sheet
  claim every trial: Trial {
    (old self).copies_of(trial) - @copies_of(trial) <= seen.copies_of(trial)
  }

  claim every bill in old @raised { @raised.has(bill) or seen.raised.has(bill) }

  // A change only goes on the books that it was made for.
  claim if succeeds and request is :add(_) | :add_all(_, _) | :raise(_) | :add_to_raised(_, _) {
    @sheet == seen.sheet and old @raised == seen.raised
  }

  if self != seen { fail Outdated {} }
  match request {
    :add(trial) => @trials.push(trial)
    :add_all(trials, places) => for trial in trials {
      if places.get(trial.bill) is some(place) {
        @raised[place].events.push(trial.event)
      } else {
        @trials.push(trial)
      }
    }
    :undo_last(bill) => if @trials.find_last_where(trial => trial.bill == bill) is some(at) {
      _ = @trials.remove(at)
    }
    :raise(bill) => @raised.push(bill)
    :add_to_raised(place, event) => @raised[place].events.push(event)
    :undo_on_raised(place) => if @raised[place].events.pop() is none { _ = @raised.remove(place) }
    :undo_all => self = Saved { sheet: @sheet }
    :open(sheet) => self = Saved { sheet }
    :keep(kept) => self = kept
  }
}
