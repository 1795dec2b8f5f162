// Carries each cut, payment and write-off on a bill back to the entries on it.
import json { Json }
import time { Date }
import ./figures { money }
import ./flow { LossKind }
import ./shares { Cents, is_proportional, share_out }
import ./trails { Loss, Trail }

pub type Action =
  | aimed_cut(entry: Text, approver: Text)
  | general_cut(approver: Text)
  | write_off(approver: Text)
  | payment

pub data Event { date: Date, action: Action, cents: Cents, note: Text = "" } where cents > 0

pub Action is Json
pub Event is Json

pub type Refusal =
  | more_than_owed(Cents)
  | more_than_can_be_cut(Cents)
  | no_such_entry
  | no_such_bill
  | out_of_order

pub fn Refusal.reason(self) -> Text {
  match self {
    :more_than_owed(owed) => "only {money(owed)} is still owed on it"
    :more_than_can_be_cut(most) => "at most {money(most)} can be cut from that entry"
    :no_such_entry => "that entry isn't on this bill"
    :no_such_bill => "there's no such bill"
    :out_of_order => "it's dated too early for this bill"
  }
}

pub fn total_owed(lines: [Trail]) -> Cents { lines.sum(line => line.flow.owed) }

// There are no refunds, so any cash that a cut frees has to be owed elsewhere on the bill.
pub fn largest_cut(line: Trail, owed_on_bill: Cents) -> Cents {
  min(line.flow.owed + line.flow.cash, owed_on_bill)
}

// How much cash the event would move from one entry to the others.
pub fn cash_to_move(lines: [Trail], event: Event) -> Cents {
  :aimed_cut(id, _) = event.action else return 0
  lines.sum(line => if line.entry.id == id { cash_freed(line, event.cents) } else { 0 })
}

fn cash_freed(line: Trail, cut: Cents) -> Cents { max(cut - line.flow.owed, 0) }

// The line has lost just this much more, at this step, and under this approver and no other.
spec fn bears(was: Trail, now: Trail, kind: LossKind, approver: Str, cents: Int) -> Bool {
  now.flow.gain == was.flow.gain
    and every other: LossKind {
      now.flow.lost.to(other) == was.flow.lost.to(other) + if other == kind { cents } else { 0 }
    }
    and every other: LossKind {
      every name: Text {
        now.approved(other, name)
          == was.approved(other, name) + if other == kind and name == approver { cents } else { 0 }
      }
    }
}

// Whatever is no longer owed on the line was lost.
spec fn has_lost(was: Trail, now: Trail, kind: LossKind, approver: Str) -> Bool {
  cents = was.flow.owed - now.flow.owed
  cents >= 0 and now.flow.cash == was.flow.cash and bears(was, now, kind, approver, cents)
}

// Whatever is no longer owed on the line has become cash, and none of it was lost.
spec fn has_collected(was: Trail, now: Trail) -> Bool {
  cents = was.flow.owed - now.flow.owed
  cents >= 0
    and now.flow.cash == was.flow.cash + cents
    and now.flow.gain == was.flow.gain
    and now.flow.lost == was.flow.lost
    and now.losses == was.losses
}

// The entry with this id bears the whole cut. Any more than was owed on it comes out of its cash,
// which the other lines collect in proportion to what they owed.
spec fn is_aimed(was: [Trail], now: [Trail], id: Str, approver: Str, cents: Int) -> Bool {
  at = was.find_where(line => line.entry.id == id) else return false
  whole = was.sum(line => line.flow.owed)
  freed = max(cents - was[at].flow.owed, 0)
  owed_elsewhere = whole - was[at].flow.owed
  now.size == was.size
    and bears(was[at], now[at], :aimed_cut, approver, cents)
    and now[at].flow.cash == was[at].flow.cash - freed
    and now.sum(line => line.flow.cash) == was.sum(line => line.flow.cash)
    and now.sum(line => line.flow.owed) == whole - cents
    and every i, line in was {
      i == at
        or if freed == 0 {
          now[i] == line
        } else {
          has_collected(line, now[i])
            and is_proportional(
              line.flow.owed - now[i].flow.owed,
              freed,
              line.flow.owed,
              owed_elsewhere,
            )
        }
    }
}

// What's owed has fallen by `cents` in all, and on each line in proportion to what it owed.
spec fn is_shared(was: [Trail], now: [Trail], cents: Int) -> Bool {
  whole = was.sum(line => line.flow.owed)
  now.size == was.size
    and now.sum(line => line.flow.owed) == whole - cents
    and every i, line in was {
      is_proportional(line.flow.owed - now[i].flow.owed, cents, line.flow.owed, whole)
    }
}

pub spec fn is_same_work(was: [Trail], now: [Trail]) -> Bool {
  now.size == was.size
    and every i, line in was { now[i].entry == line.entry and now[i].bill == line.bill }
}

// The rule for one event: `now` is how the lines stand after it, if `was` is how they stood before.
pub spec fn follows(was: [Trail], now: [Trail], event: Event) -> Bool {
  // A cut that's aimed at one entry stays there, and anything else is shared. Each amount is
  // counted at its own step, and a payment is never counted as a loss.
  is_same_work(was, now) and match event.action {
    :aimed_cut(id, approver) => is_aimed(was, now, id, approver, event.cents)
    :general_cut(approver) => is_shared(was, now, event.cents)
      and every i, line in was { has_lost(line, now[i], :general_cut, approver) }
    :write_off(approver) => is_shared(was, now, event.cents)
      and every i, line in was { has_lost(line, now[i], :write_off, approver) }
    :payment => is_shared(was, now, event.cents)
      and every i, line in was { has_collected(line, now[i]) }
  }
}

// An amount fits if that much is still owed on the bill. An aimed cut also has to be within what's
// left of its entry, whether that's been paid or not.
pub spec fn fits(lines: [Trail], event: Event) -> Bool {
  event.cents <= lines.sum(line => line.flow.owed) and match event.action {
    :aimed_cut(id, _) => lines.find_where(line => line.entry.id == id) is some(at)
      and event.cents <= lines[at].flow.owed + lines[at].flow.cash
    else => true
  }
}

pub fn apply(edit lines: List<Trail>, event: Event) fails Refusal {
  proved require every line in lines { line.bill is not none }
  claim succeeds == fits(old lines, event)
  claim if fails { lines == old lines } else { follows(old lines, lines, event) }

  // Nobody else is the worse for an entry cut, and the firm has as much cash as it had.
  claim if event.action is :aimed_cut(id, _) {
    lines.sum(line => line.flow.cash) == (old lines).sum(line => line.flow.cash)
      and every i, was in old lines {
        was.entry.id == id
          or (lines[i].losses == was.losses and lines[i].flow.cash >= was.flow.cash)
      }
  }

  match event.action {
    :aimed_cut(id, approver) => cut_one(edit lines, id, approver, event.cents)
    :general_cut(approver) => cut_all(edit lines, :general_cut, approver, event.cents)
    :write_off(approver) => cut_all(edit lines, :write_off, approver, event.cents)
    :payment => pay(edit lines, event.cents)
  }
}

fn cut_one(edit lines: List<Trail>, id: Str, approver: Str, cents: Cents) fails Refusal {
  proved require every line in lines { line.bill is not none }
  spec target = (old lines).find_where(line => line.entry.id == id)
  claim succeeds
    == (cents <= (old lines).sum(line => line.flow.owed)
      and target is some(at)
      and cents <= (old lines)[at].flow.owed + (old lines)[at].flow.cash)
  claim is_same_work(old lines, lines)
  claim if fails { lines == old lines } else { is_aimed(old lines, lines, id, approver, cents) }

  found = lines.find_where(line => line.entry.id == id) else fail Refusal.no_such_entry
  freed = cash_freed(lines[found], cents)

  // A cut that frees nothing always fits, so it needn't add up the bill each time it's replayed.
  if freed > 0 {
    most = largest_cut(lines[found], total_owed(lines))
    if cents > most { fail Refusal.more_than_can_be_cut(most) }
  }

  lines[found].release(freed)
  lines[found].lose(Loss { kind: :aimed_cut, approver, cents })

  // If any cash was freed, nothing is left owing on this entry, so none of it comes back here.
  if freed > 0 { pay(edit lines, freed) }
}

fn cut_all(edit lines: List<Trail>, kind: LossKind, approver: Str, cents: Cents) fails Refusal {
  proved require cents > 0 and every line in lines { line.bill is not none }
  claim succeeds == (cents <= (old lines).sum(line => line.flow.owed))
  claim is_same_work(old lines, lines)
  claim if fails { lines == old lines } else { is_shared(old lines, lines, cents) }
  claim every i, line in old lines { has_lost(line, lines[i], kind, approver) }

  shares = shares_of(lines, cents)
  for at, share in shares {
    invariant every i in 0..at { has_lost((old lines)[i], lines[i], kind, approver) }

    lines[at].lose(Loss { kind, approver, cents: share })
  }
}

// A payment loses nothing. Whatever it leaves unpaid is still owed.
fn pay(edit lines: List<Trail>, cents: Cents) fails Refusal {
  proved require cents > 0
  claim succeeds == (cents <= (old lines).sum(line => line.flow.owed))
  claim is_same_work(old lines, lines)
  claim if fails { lines == old lines } else { is_shared(old lines, lines, cents) }
  claim every i, line in old lines { has_collected(line, lines[i]) }
  claim if succeeds {
    lines.sum(line => line.flow.cash) == (old lines).sum(line => line.flow.cash) + cents
  }

  shares = shares_of(lines, cents)
  for at, share in shares { lines[at].collect(share) }
}

fn shares_of(lines: [Trail], cents: Cents) -> List<Cents> fails Refusal {
  proved require cents > 0
  spec whole = lines.sum(line => line.flow.owed)
  claim succeeds == (cents <= whole)
  claim if succeeds {
    result.size == lines.size and result.sum() == cents and every i, line in lines {
      result[i] <= line.flow.owed and is_proportional(result[i], cents, line.flow.owed, whole)
    }
  }

  owed = total_owed(lines)
  if cents > owed { fail Refusal.more_than_owed(owed) }
  share_out(cents, lines.map(line => line.flow.owed))
}
