part of audit

// Any lines that were settled by the rules pass the audit.
pub proof fn settled_lines_pass(lines: [Trail], bill: Bill, events: [Event]) {
  require bill.is_work_of(lines) and bills.is_settled(lines, bill.terms, events)
  claim passes_audit(lines, bill, events)
  decreases events.size

  if events.last() is some(last) {
    earlier = events[..events.size - 1]
    prove every was: List<Trail> {
      if bills.is_settled(was, bill.terms, earlier) and follows(was, lines, last) {
        passes_audit(lines, bill, events)
      }
    } by {
      settled_lines_pass(was, bill, earlier)
      an_event_keeps_it(was, lines, bill, earlier, last)
    }
  } else {
    priced_lines_pass(lines, bill)
  }
}

proof fn priced_lines_pass(lines: [Trail], bill: Bill) {
  require bill.is_work_of(lines) and bills.is_priced(lines, bill.terms)
  claim passes_audit(lines, bill, [])

  prove has_right_balance(lines, bill, [])
  prove has_right_cash(lines, [])
}

proof fn an_event_keeps_it(was: [Trail], now: [Trail], bill: Bill, earlier: [Event], event: Event) {
  require bill.is_work_of(was) and passes_audit(was, bill, earlier) and follows(was, now, event)
  claim passes_audit(now, bill, earlier + [event])

  takes_its_amount(was, now, event)
  if event.action is not :aimed_cut(_, _) {
    moves_together(was, now, line => line.flow.cash, event.action == :payment)
  }

  prove has_right_aimed_cuts(now, earlier + [event])
  prove every kind: LossKind {
    every name: Text {
      now.sum(line => line.approved(kind, name))
        == was.sum(line => line.approved(kind, name))
          + if is_cut_by(event, kind, name) { event.cents } else { 0 }
    }
  } by {
    if event.action is :aimed_cut(id, _)
        and was.find_where(line => line.entry.id == id) is some(at) {
      moves_alone(was, now, at, line => line.approved(kind, name))
    } else {
      moves_together(was, now, line => line.approved(kind, name), is_cut_by(event, kind, name))
    }
  }

  prove has_right_approvers(now, bill.terms, earlier + [event])
}

proof fn takes_its_amount(was: [Trail], now: [Trail], event: Event) {
  require follows(was, now, event)
  claim now.sum(line => line.flow.owed) == was.sum(line => line.flow.owed) - event.cents
}

// If an amount rises on each line by what's no longer owed there, or else stays as it was, then so
// does its sum.
proof fn moves_together(was: [Trail], now: [Trail], amount: fn(Trail) -> Int, rises: Bool) {
  require now.size == was.size
  require every i, line in was {
    amount(now[i]) == amount(line) + if rises { line.flow.owed - now[i].flow.owed } else { 0 }
  }

  claim now.sum(amount)
    == was.sum(amount)
      + if rises {
        was.sum(line => line.flow.owed) - now.sum(line => line.flow.owed)
      } else {
        0
      }

  if was.size > 0 {
    moves_together(was[..was.size - 1], now[..now.size - 1], amount, rises)
  }
}

// If an amount changes on just one line, its sum changes by as much.
proof fn moves_alone(was: [Trail], now: [Trail], at: Int, amount: fn(Trail) -> Int) {
  require now.size == was.size and 0 <= at < was.size
  require every i, line in was { i == at or amount(now[i]) == amount(line) }
  claim now.sum(amount) - was.sum(amount) == amount(now[at]) - amount(was[at])
}
