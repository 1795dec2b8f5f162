// All that a firm has recorded. Whoever makes the books sees that nothing is in them twice.
import time { Date, YearMonth }
import ./audit
import ./bills { Bill, unbilled_trails }
import ./entries { Entry, is_in_order }
import ./events { Event, Refusal }
import ./trails { Trail }

pub data Books { bills: List<Bill> = [], unbilled: List<Entry> = [] }

pub fn Books.entries(self) -> List<Entry> { @unbilled + @bills.flat_map(bill => bill.entries) }

pub spec fn Books.has_billed(self, entry: Entry, day: Date) -> Bool {
  any bill in @bills { bill.terms.issued <= day and bill.entries.has(entry) }
}

// The unbilled work leads, by date and id, and the billed work follows in the order that it had.
spec fn is_unbilled_first(now: [Trail], was: [Trail]) -> Bool {
  count = was.count(trail => trail.bill is none)
  count <= now.size
    and is_in_order(now[..count].map(trail => trail.entry))
    and now[count..] == was.filter(trail => trail.bill is not none)
}

// Where all of the work stood at the end of `day`.
pub fn Books.trails(self, day: Date) -> List<Trail> {
  // Each entry that had been recorded by then is there, and only once.
  spec recorded = @unbilled + @bills.flat_map(bill => bill.entries)
  claim is_permutation(
    result.map(trail => trail.entry),
    recorded.filter(entry => entry.date <= day),
  )

  // Nobody is shown as having lost anything on work that hadn't been billed by then.
  claim every trail in result { trail.flow.lost.sum() == 0 or @has_billed(trail.entry, day) }

  // The trails are those that each bill's own claims are about.
  spec parts = unbilled_trails(@unbilled, day) + @bills.flat_map(bill => bill.trails(day))
  claim is_permutation(result, parts) and is_unbilled_first(result, parts)

  // The firm's cash is the payments that had arrived by then.
  claim result.sum(trail => trail.flow.cash) == @bills.sum(bill => audit.paid(bill.events_by(day)))

  var found = unbilled_trails(@unbilled, day)
  for at, bill in @bills {
    invariant found == unbilled_trails(@unbilled, day) + @bills[..at].flat_map(it => it.trails(day))
    invariant found.map(trail => trail.entry)
      == (@unbilled + @bills[..at].flat_map(it => it.entries)).filter(entry => entry.date <= day)
    invariant found.sum(trail => trail.flow.cash)
      == @bills[..at].sum(it => audit.paid(it.events_by(day)))

    found.append(bill.trails(day))
  }

  prove found == parts
  unbilled_first(found)
}

// This order decides between leads and rows that tie. So work that was still unbilled goes by date
// and id, whichever bill it's been put on since, or else raising a bill would alter earlier months.
fn unbilled_first(trails: [Trail]) -> List<Trail> {
  claim is_permutation(result, trails) and is_unbilled_first(result, trails)

  waiting = trails.filter(trail => trail.bill is none)
  waiting.sorted_by(trail => trail.entry.sort_key())
    + trails.filter(trail => trail.bill is not none)
}

pub fn Books.record(edit self, number: Str, event: Event) fails Refusal {
  spec target = (old @bills).find_where(bill => bill.terms.number == number)
  claim succeeds == (target is some(at) and (old @bills)[at].accepts(event))
  claim if target is some(at) and (old @bills)[at].has_room_for(event) { succeeds }
  claim if fails { self == old self }

  // The event goes on the end of that bill, and nothing else changes.
  claim @unbilled == old @unbilled and @bills.size == old @bills.size
  claim if succeeds {
    every i, was in old @bills {
      @bills[i].terms == was.terms
        and @bills[i].entries == was.entries
        and if target == i { @bills[i].events == was.events + [event] } else { @bills[i] == was }
    }
  }

  // No bill's history is gone through again, so putting back saved changes applies each once.
  claim events.apply.calls.size <= 1

  at = @bills.find_where(bill => bill.terms.number == number) else fail Refusal.no_such_bill
  @bills[at].record(event)
}

// Everyone who leads a matter, records time as a partner, or has approved anything.
pub fn Books.partners(self) -> List<Text> {
  var names = Set<Text>()
  for entry in @entries() {
    names.add(entry.matter.partner)
    if entry.seniority == :partner { names.add(entry.person) }
  }

  for bill in @bills {
    names.add(bill.terms.agreed_by)
    for event in bill.events {
      if event.action is :aimed_cut(_, name) | :general_cut(name) | :write_off(name) {
        names.add(name)
      }
    }
  }

  names.keys().sorted()
}

// The date of each record.
fn Books.dates(self) -> List<Date> {
  @unbilled.map(entry => entry.date) + @bills.flat_map(bill => {
    bill.entries.map(entry => entry.date) + [bill.terms.issued] + bill.events.map(it => it.date)
  })
}

// The months in which anything happened, in order.
pub fn Books.months(self) -> List<YearMonth> {
  Set.of(@dates().map(date => date.year_month())).keys().sorted()
}

// The latest day as of which the books are read, and on which a change is added.
pub fn Books.last_stop(self, today: Date) -> Date {
  // Nothing is aged to a day that hasn't come, unless the books themselves have reached it.
  claim result <= today or @dates().has(result)

  // No record is left out.
  claim every entry in @unbilled { entry.date <= result }
  claim every bill in @bills {
    bill.terms.issued <= result and every event in bill.events { event.date <= result }
  }

  // A last month that's over is read to its end, and one that isn't to today, or to a later record.
  claim if @dates().max() is some(latest) {
    end = latest.year_month().last_day()
    if end <= today {
      result == end
    } else {
      result == today or (result == latest and latest > today)
    }
  }

  latest = @dates().max() else return today
  min(max(today, latest), latest.year_month().last_day())
}
