part of raising

// Before its date, a bill's work is still unbilled, so it has only moved within the list.
proof fn earlier_day_stands(was: Books, now: Books, at: Int, ids: [Text], day: Date) {
  require 0 <= at <= was.bills.size and at < now.bills.size

  spec bill = now.bills[at]

  require now.bills == was.bills[..at] + [bill] + was.bills[at..]
  require now.unbilled == was.unbilled.filter(entry => not ids.has(entry.id))
  require is_permutation(bill.entries, named(was, ids))

  claim if day < bill.terms.issued { is_permutation(standing(now, day), standing(was, day)) }

  if day < bill.terms.issued {
    prove bill.trails(day) == unbilled_trails(bill.entries, day)
    prove is_permutation(now.unbilled + bill.entries, was.unbilled)
    prove is_permutation(
      unbilled_trails(now.unbilled, day) + unbilled_trails(bill.entries, day),
      unbilled_trails(was.unbilled, day),
    )
    prove is_permutation(
      now.bills.flat_map(it => it.trails(day)),
      bill.trails(day) + was.bills.flat_map(it => it.trails(day)),
    )
  }
}
