// How long outstanding money has been waiting, to be billed or to be paid.
import fields
import time { Date }
import ./books { Books }
import ./entries { Matter }
import ./shares { Cents }
import ./trails { Trail }

pub table Band | label: Str {
  up_to_30     | "0–30 days"
  up_to_60     | "31–60 days"
  up_to_90     | "61–90 days"
  over_90      | "Over 90 days"
}

pub fn Band.of(days: Int) -> Band {
  claim (result == :up_to_30) == (days <= 30)
  claim (result == :up_to_60) == (31 <= days <= 60)
  claim (result == :up_to_90) == (61 <= days <= 90)
  claim (result == :over_90) == (days > 90)

  match days {
    31..=60 => :up_to_60
    61..=90 => :up_to_90
    else => if days > 90 { :over_90 } else { :up_to_30 }
  }
}

// Money that's outstanding on one entry, or on a row's entries, and then `days` is the oldest's
// age.
pub data Waiting { matter: Matter, bill: Text?, days: Int, cents: Cents }

pub Waiting is fields.Fields

pub fn days_between(from: Date, to: Date) -> Int { Int(to.day_number()) - from.day_number() }

pub spec fn age(from: Date, day: Date) -> Int { day.day_number() - from.day_number() }

// Unbilled work ages from each entry's date, at its standard value.
pub fn unbilled_work(trails: [Trail], day: Date) -> List<Waiting> {
  spec work = trails.filter(trail => trail.bill is none)
  claim result.size == work.size and every i, trail in work {
    result[i].matter == trail.entry.matter
      and result[i].bill is none
      and result[i].days == age(trail.entry.date, day)
      and result[i].cents == trail.entry.standard_value()
  }

  claim every it in result { it.cents > 0 }
  claim result.sum(it => it.cents) == trails.sum(trail => trail.flow.unbilled)

  trails.filter_map(trail => if trail.bill is none {
    Waiting {
      matter: trail.entry.matter,
      bill: none,
      days: days_between(trail.entry.date, day),
      cents: trail.flow.unbilled,
    }
  } else {
    none
  })
}

// A balance ages from its bill's date, whatever has been paid or cut since.
pub fn unpaid_balances(books: Books, trails: [Trail], day: Date) -> List<Waiting> {
  spec work = trails.filter(trail => trail.flow.owed > 0)
  claim result.size == work.size and every i, trail in work {
    result[i].matter == trail.entry.matter
      and result[i].bill == trail.bill
      and result[i].cents == trail.flow.owed
  }

  claim every it in result {
    it.cents > 0 and any bill in books.bills {
      it.bill == bill.terms.number and it.days == age(bill.terms.issued, day)
    }
  }

  claim result.sum(it => it.cents) == trails.sum(trail => trail.flow.owed)

  dates = Map.of(books.bills, bill => (some(bill.terms.number), bill.terms.issued))
  trails.filter_map(trail => if trail.flow.owed > 0 {
    issued = dates.get(trail.bill) else panic("the trails are from these books")
    Waiting {
      matter: trail.entry.matter,
      bill: trail.bill,
      days: days_between(issued, day),
      cents: trail.flow.owed,
    }
  } else {
    none
  })
}

// The amount in each band, youngest first.
pub fn by_band(money: [Waiting]) -> List<Cents> {
  claim result.size == Band.all.size
  claim every i, band in Band.all { result[i] == within(money, band).sum(it => it.cents) }

  // No cent is missing from the bands, or is in two of them.
  claim result.sum() == money.sum(it => it.cents)

  var amounts: List<Cents> = List.filled(Band.all.size, 0)
  for it in money { amounts[Int(Band.of(it.days))] += it.cents }

  amounts
}

spec fn within(money: [Waiting], band: Band?) -> [Waiting] {
  money.filter(it => band is none or band == Band.of(it.days))
}

// The row has all of the money that's on its matter and bill, and the age of the oldest.
spec fn is_row_of(row: Waiting, money: [Waiting]) -> Bool {
  own = money.filter(it => (it.matter, it.bill) == (row.matter, row.bill))
  row.cents == own.sum(it => it.cents)
    and (every it in own { it.days <= row.days })
    and any it in own { it.days == row.days }
}

pub spec fn is_oldest_first(list: [Waiting]) -> Bool {
  every i in 1..list.size {
    (first, second) = (list[i - 1], list[i])
    first.days > second.days or (first.days == second.days and first.cents >= second.cents)
  }
}

// There's a row for each bill, or for each matter's unbilled work. A band leaves just its own
// money.
pub fn rows(money: [Waiting], band: Band?) -> List<Waiting> {
  claim every row in result { is_row_of(row, within(money, band)) }
  claim result.sum(row => row.cents) == within(money, band).sum(it => it.cents)
  claim if every it in money { it.cents > 0 } {
    every row in result { row.cents > 0 }
  }

  claim is_oldest_first(result)

  chosen = money.filter(it => band is none or band == Band.of(it.days))
  groups = chosen.group_by(it => (it.matter, it.bill))
  found = groups.map((_, group) => row_of(group))
  prove chosen == within(money, band)
  prove if every it in money { it.cents > 0 } {
    every it in chosen { it.cents > 0 }
  }

  prove every _, group in groups {
    every it in group { chosen.has(it) }
  }

  prove every i, row in found {
    row.cents > 0 or any it in groups.entry_list()[i].value { it.cents == 0 }
  }

  prove every i, row in found {
    (row.matter, row.bill) == groups.entry_list()[i].key
      and row.cents == groups.entry_list()[i].value.sum(it => it.cents)
  }

  prove every row in found { is_row_of(row, chosen) }
  proof sum_by_groups(chosen, it => (it.matter, it.bill), groups, it => it.cents)
  prove found.sum(row => row.cents) == chosen.sum(it => it.cents)
  prove if every it in money { it.cents > 0 } {
    every row in found { row.cents > 0 }
  }

  oldest_first(found)
}

fn row_of(group: [Waiting]) -> Waiting {
  claim result.cents == group.sum(it => it.cents) and every it in group { it.days <= result.days }
  claim if every it in group { it.cents > 0 } { result.cents > 0 }
  claim any it in group {
    (it.matter, it.bill, it.days) == (result.matter, result.bill, result.days)
  }

  oldest = group.max_by(it => it.days) else panic("no group is empty")
  Waiting { ..oldest, cents: group.sum(it => it.cents) }
}

pub fn oldest_first(unsorted: [Waiting]) -> List<Waiting> {
  claim is_permutation(result, unsorted) and is_oldest_first(result)

  unsorted.sorted_by(row => {
    Matter { client, title, partner } = row.matter
    (-row.days, -row.cents, row.bill else "", client, title, partner)
  })
}
