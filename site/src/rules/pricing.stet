// Prices the work on a bill, by the hour or under a fixed fee.
import ./entries { Entry }
import ./flow { LossKind }
import ./shares { Cents, is_proportional, share_out }
import ./trails { Loss, Trail }

// Nothing has been paid yet, and the only loss is of this kind, under whoever agreed the terms.
spec fn has_only_lost(line: Trail, kind: LossKind, agreed_by: Str) -> Bool {
  line.flow.cash == 0
    and line.flow.lost.sum() == line.flow.lost.to(kind)
    and every loss in line.losses { loss.approver == agreed_by }
}

// Each entry is owed at the client's rate, and the rest of its standard value is a discount.
pub spec fn is_by_the_hour(lines: [Trail], agreed_by: Str) -> Bool {
  every line in lines {
    line.flow.owed == line.entry.agreed_value()
      and line.flow.lost.discount == line.flow.standard - line.flow.owed
      and line.flow.gain == 0
      and has_only_lost(line, :discount, agreed_by)
  }
}

// What's owed on the line is above its standard value by a gain, or below it by an overrun.
spec fn is_gain_or_overrun(line: Trail, agreed_by: Str) -> Bool {
  line.flow.gain == max(line.flow.owed - line.flow.standard, 0)
    and line.flow.lost.overrun == max(line.flow.standard - line.flow.owed, 0)
    and has_only_lost(line, :overrun, agreed_by)
}

// The fee is shared by standard value, so each entry gains or loses the same fraction.
pub spec fn is_under_fixed_fee(lines: [Trail], fee: Int, agreed_by: Str) -> Bool {
  whole = lines.sum(line => line.flow.standard)
  lines.sum(line => line.flow.owed) == fee and every line in lines {
    is_proportional(line.flow.owed, fee, line.flow.standard, whole)
      and is_gain_or_overrun(line, agreed_by)
  }
}

pub fn by_the_hour(bill: Str, entries: [Entry], agreed_by: Str) -> List<Trail> {
  claim result.size == entries.size
  claim every i, line in result { line.entry == entries[i] and line.bill == bill }
  claim is_by_the_hour(result, agreed_by)

  var lines = List<Trail>()
  for entry in entries {
    var line = Trail.billed(entry, bill)
    discount = entry.standard_value() - entry.agreed_value()
    line.lose(Loss { kind: :discount, approver: agreed_by, cents: discount })
    lines.push(line)
  }

  lines
}

pub fn under_fixed_fee(bill: Str, entries: [Entry], fee: Cents, agreed_by: Str) -> List<Trail> {
  require not entries.is_empty()
  claim result.size == entries.size
  claim every i, line in result { line.entry == entries[i] and line.bill == bill }
  claim is_under_fixed_fee(result, fee, agreed_by)

  shares = share_out(fee, entries.map(entry => entry.standard_value()))
  lines = List.filled_by(entries.size, i => at_share_of_fee(bill, entries[i], shares[i], agreed_by))
  prove lines.sum(line => line.flow.standard) == entries.map(entry => entry.standard_value()).sum()
  prove every line in lines { is_gain_or_overrun(line, agreed_by) }
  lines
}

fn at_share_of_fee(bill: Str, entry: Entry, share: Cents, agreed_by: Str) -> Trail {
  claim result.entry == entry and result.bill == bill and result.flow.owed == share
  claim is_gain_or_overrun(result, agreed_by)

  var line = Trail.billed(entry, bill)
  standard = entry.standard_value()
  if share >= standard {
    line.add_gain(share - standard)
  } else {
    line.lose(Loss { kind: :overrun, approver: agreed_by, cents: standard - share })
  }

  line
}
