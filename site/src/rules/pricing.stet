// Prices the work on a bill, by the hour or under a fixed fee.
import ./entries { Entry }
import ./shares { Cents, is_proportional, share_out }
import ./trails { Loss, Trail }

pub fn by_the_hour(bill: Str, entries: [Entry], agreed_by: Str) -> List<Trail> {
  claim result.size == entries.size
  claim every i, line in result { line.entry == entries[i] and line.bill == bill }
  claim every line in result {
    line.flow.owed == line.entry.agreed_value()
      and line.flow.lost.discount == line.flow.standard - line.flow.owed
      and line.flow.gain == 0
  }

  claim every line in result {
    every loss in line.losses { loss.approver == agreed_by }
  }

  var lines = List<Trail>()
  for entry in entries {
    var line = Trail.billed(entry, bill)
    discount = entry.standard_value() - entry.agreed_value()
    line.lose(Loss { kind: :discount, approver: agreed_by, cents: discount })
    lines.push(line)
  }

  lines
}

// The fee is shared by standard value, so each entry gains or loses the same fraction.
pub fn under_fixed_fee(bill: Str, entries: [Entry], fee: Cents, agreed_by: Str) -> List<Trail> {
  require not entries.is_empty()
  claim result.size == entries.size
  claim every i, line in result { line.entry == entries[i] and line.bill == bill }
  claim result.sum(line => line.flow.owed) == fee
  spec values = entries.map(entry => entry.standard_value())
  claim every i, line in result {
    is_proportional(line.flow.owed, fee, values[i], values.sum())
  }

  shares = share_out(fee, entries.map(entry => entry.standard_value()))
  List.filled_by(entries.size, i => at_share_of_fee(bill, entries[i], shares[i], agreed_by))
}

fn at_share_of_fee(bill: Str, entry: Entry, share: Cents, agreed_by: Str) -> Trail {
  claim result.entry == entry and result.bill == bill and result.flow.owed == share
  claim result.flow.gain == max(share - entry.standard_value(), 0)
  claim result.flow.lost.overrun == max(entry.standard_value() - share, 0)
  claim every loss in result.losses { loss.approver == agreed_by }

  var line = Trail.billed(entry, bill)
  standard = entry.standard_value()
  if share >= standard {
    line.add_gain(share - standard)
  } else {
    line.lose(Loss { kind: :overrun, approver: agreed_by, cents: standard - share })
  }

  line
}
