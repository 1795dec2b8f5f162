part of previews

// The audits before and after an event differ by just that event.
proof fn shares_add_up(
  bill: Bill,
  was: [Trail],
  now: [Trail],
  earlier: [Event],
  event: Event,
  shares: [Int],
) {
  require bill.is_work_of(was) and audit.passes_audit(was, bill, earlier)
  require bill.is_work_of(now) and audit.passes_audit(now, bill, earlier + [event])
  require shares.size == was.size
  require every i, share in shares { share == share_of(event.action, was[i], now[i]) }
  require if event.action is :aimed_cut(id, _) { bill.entries.any(entry => entry.id == id) }
  claim shares.sum() == event.cents
  claim if event.action is :aimed_cut(id, _) {
    every i, entry in bill.entries {
      shares[i] == if entry.id == id { event.cents } else { 0 }
    }
  }

  if event.action is :aimed_cut(id, _)
      and bill.entries.find_where(entry => entry.id == id) is some(at) {
    prove every i, share in shares {
      share == if i == at { event.cents } else { 0 }
    }

    sum_without(shares, at, share => share)
  }
}
