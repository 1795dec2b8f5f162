// What an auditor would check of a bill's lines, by adding up its records. These sums use none of
// the rules for sharing, so a mistake in one of those can't hide here too.
import ./bills { Bill, Terms }
import ./entries { Entry }
import ./events { Event, follows }
import ./flow { LossKind }
import ./trails { Trail }

part proofs/audit

pub spec fn paid(events: [Event]) -> Int {
  events.sum(event => if event.action == :payment { event.cents } else { 0 })
}

spec fn is_cut_by(event: Event, kind: LossKind, name: Str) -> Bool {
  match event.action {
    :aimed_cut(_, approver) => kind == :aimed_cut and approver == name
    :general_cut(approver) => kind == :general_cut and approver == name
    :write_off(approver) => kind == :write_off and approver == name
    :payment => false
  }
}

spec fn cut_by(events: [Event], kind: LossKind, name: Str) -> Int {
  events.sum(event => if is_cut_by(event, kind, name) { event.cents } else { 0 })
}

spec fn is_aimed_at(event: Event, id: Str) -> Bool {
  event.action is :aimed_cut(entry, _) and entry == id
}

spec fn aimed_at(events: [Event], id: Str) -> Int {
  events.sum(event => if is_aimed_at(event, id) { event.cents } else { 0 })
}

pub spec fn price(entries: [Entry], terms: Terms) -> Int {
  match terms.basis {
    :hourly => entries.sum(entry => entry.agreed_value())
    :fixed_fee(fee) => fee
  }
}

// The client owes what was agreed, less all that's been cut, paid or written off.
pub spec fn has_right_balance(lines: [Trail], bill: Bill, events: [Event]) -> Bool {
  lines.sum(line => line.flow.owed)
    == price(bill.entries, bill.terms) - events.sum(event => event.cents)
}

// No cash is shown that didn't arrive, and none that arrived is missing.
pub spec fn has_right_cash(lines: [Trail], events: [Event]) -> Bool {
  lines.sum(line => line.flow.cash) == paid(events)
}

// Nobody's work bears a cut that was aimed at other work, or is spared one that was aimed at it.
pub spec fn has_right_aimed_cuts(lines: [Trail], events: [Event]) -> Bool {
  every line in lines { line.flow.lost.aimed_cut == aimed_at(events, line.entry.id) }
}

// No partner is blamed for a loss that they didn't approve, or let off one that they did.
pub spec fn has_right_approvers(lines: [Trail], terms: Terms, events: [Event]) -> Bool {
  every kind: LossKind {
    every name: Text {
      if kind is :discount | :overrun {
        name == terms.agreed_by or every line in lines { line.approved(kind, name) == 0 }
      } else {
        lines.sum(line => line.approved(kind, name)) == cut_by(events, kind, name)
      }
    }
  }
}

pub spec fn passes_audit(lines: [Trail], bill: Bill, events: [Event]) -> Bool {
  has_right_balance(lines, bill, events)
    and has_right_cash(lines, events)
    and has_right_aimed_cuts(lines, events)
    and has_right_approvers(lines, bill.terms, events)
}
