// Books for tests with generated inputs. There are few names and days, so that they often coincide.
import time { Date }
import ./rules/bills { Basis, Bill, Terms }
import ./rules/books { Books }
import ./rules/entries { Entry, Hundredths, Matter, Rate, Seniority }
import ./rules/events { Action, Event, total_owed }
import ./rules/helpers { day }

pub type Name = pat | quinn | rae
pub type Days = Int where 0 <= it <= 2
pub type Percent = Int where 0 <= it <= 100
pub type Fee = Int where 0 <= it <= 1_000_000_000_00

pub data Work {
  days: Days,
  person: Name,
  seniority: Seniority,
  time: Hundredths,
  rate: Rate,
  agreed: Percent,
}

pub type Kind = aimed_cut(place: u8) | general_cut | write_off | payment

// It takes this percentage of the most that it could, this many days after the event before it.
pub data Move { kind: Kind, approver: Name, days: Days, percent: Percent }

pub data Case { partner: Name, agreed_by: Name, fee: Fee?, work: List<Work>, moves: List<Move> }
  where 1 <= work.size <= 4 and moves.size <= 6

pub data Firm { first: Case, others: List<Case>, unbilled: List<Work> }
  where others.size <= 2 and unbilled.size <= 2

pub fn Firm.books(self) -> Books {
  cases = [@first] + @others
  Books {
    bills: List.filled_by(cases.size, i => bill_for(cases[i], "B{i}")),
    unbilled: entries_for(@unbilled, "U", :pat).sorted_by(entry => entry.date),
  }
}

fn entries_for(work: [Work], title: Str, partner: Name) -> List<Entry> {
  List.filled_by(work.size, i => {
    rate = max(work[i].rate, 1_00)
    Entry {
      id: "{title}-{i}",
      date: after(day("2025-12-27"), work[i].days),
      matter: Matter { client: "Acme", title, partner: partner.name },
      person: work[i].person.name,
      seniority: work[i].seniority,
      task: "Advice",
      note: "Entry {i}",
      time: work[i].time,
      standard_rate: rate,
      agreed_rate: rate * work[i].agreed / 100,
    }
  })
}

pub fn bill_for(case: Case, number: Str) -> Bill {
  basis: Basis = if case.fee is some(fee) { :fixed_fee(fee) } else { :hourly }
  terms = Terms { number, issued: day("2025-12-30"), basis, agreed_by: case.agreed_by.name }
  var bill =
    Bill.of(terms, entries_for(case.work, number, case.partner)) else panic("the work is earlier")

  var date = terms.issued
  for i, move in case.moves {
    date = after(date, move.days)
    (action, most) = aim(move, bill, date)
    cents = (most * move.percent).ceil_div(100)
    if cents > 0 {
      bill.record(Event { date, action, cents, note: "Event {i}" })
    }
  }

  bill
}

// The move's action, and the most that it could take.
fn aim(move: Move, bill: Bill, date: Date) -> (Action, Int) {
  lines = bill.trails(date)
  match move.kind {
    :aimed_cut(place) => {
      line = lines[place % lines.size]
      most = min(line.flow.owed + line.flow.cash, total_owed(lines))
      (:aimed_cut(line.entry.id, move.approver.name), most)
    }
    :general_cut => (:general_cut(move.approver.name), total_owed(lines))
    :write_off => (:write_off(move.approver.name), total_owed(lines))
    :payment => (:payment, total_owed(lines))
  }
}

pub fn after(date: Date, days: Int) -> Date { date.plus_days(days) else panic("that's soon") }
