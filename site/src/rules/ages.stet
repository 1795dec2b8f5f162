// How long outstanding money has been waiting, to be billed or to be paid.
import fields
import time { Date }
import ./books { Books }
import ./entries { Matter }
import ./shares { Cents }
import ./trails { Trail }

pub table Band | label: Str {
  up_to_30     | "0–30 days"
  up_to_60     | "31–60 days"
  up_to_90     | "61–90 days"
  over_90      | "Over 90 days"
}

pub fn Band.of(days: Int) -> Band {
  claim (result == :up_to_30) == (days <= 30)
  claim (result == :up_to_60) == (31 <= days <= 60)
  claim (result == :up_to_90) == (61 <= days <= 90)
  claim (result == :over_90) == (days > 90)

  match days {
    31..=60 => :up_to_60
    61..=90 => :up_to_90
    else => if days > 90 { :over_90 } else { :up_to_30 }
  }
}

// Money that's outstanding on one entry, or on a row's entries, and then `days` is the oldest's
// age.
pub data Waiting { matter: Matter, bill: Text?, days: Int, cents: Cents }

pub Waiting is fields.Fields

fn days_between(from: Date, to: Date) -> Int { Int(to.day_number()) - from.day_number() }

// Unbilled work ages from each entry's date, at its standard value.
pub fn unbilled_work(trails: [Trail], day: Date) -> List<Waiting> {
  trails.filter_map(trail => if trail.bill is none {
    Waiting {
      matter: trail.entry.matter,
      bill: none,
      days: days_between(trail.entry.date, day),
      cents: trail.flow.unbilled,
    }
  } else {
    none
  })
}

// A balance ages from its bill's date, whatever has been paid or cut since.
pub fn unpaid_balances(books: Books, trails: [Trail], day: Date) -> List<Waiting> {
  dates = Map.of(books.bills, bill => (some(bill.terms.number), bill.terms.issued))
  trails.filter_map(trail => if trail.flow.owed > 0 {
    issued = dates.get(trail.bill) else panic("the trails are from these books")
    Waiting {
      matter: trail.entry.matter,
      bill: trail.bill,
      days: days_between(issued, day),
      cents: trail.flow.owed,
    }
  } else {
    none
  })
}

pub fn Band.amount(self, money: [Waiting]) -> Cents {
  money.sum(it => if Band.of(it.days) == self { it.cents } else { 0 })
}

// There's a row for each bill, or for each matter's unbilled work. A band leaves just its own
// money.
pub fn rows(money: [Waiting], band: Band?) -> List<Waiting> {
  chosen = money.filter(it => band is none or band == Band.of(it.days))
  groups = chosen.group_by(it => (it.matter, it.bill))
  oldest_first(groups.map((_, group) => row_of(group)))
}

fn row_of(group: [Waiting]) -> Waiting {
  oldest = group.max_by(it => it.days) else panic("no group is empty")
  Waiting { ..oldest, cents: group.sum(it => it.cents) }
}

fn oldest_first(unsorted: [Waiting]) -> List<Waiting> {
  unsorted.sorted_by(row => {
    Matter { client, title, partner } = row.matter
    (-row.days, -row.cents, row.bill else "", client, title, partner)
  })
}
