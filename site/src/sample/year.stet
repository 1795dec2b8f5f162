// Makes up the firm's books for 2026. A fixed seed makes them the same every time.
import random { Rng }
import time { Date }
import ../rules/bills { Basis, Bill, Terms }
import ../rules/books { Books }
import ../rules/entries { Entry, Matter, in_order }
import ../rules/events { Action, Event, total_owed }
import ./firm { Case, Client, Person, Task, notes_for }

const year = 2026
const managing_partner = Person.harlow
const trim_reasons: List<Text> = ["Over the estimate", "Goodwill", "To keep the relationship"]

type Maker { rng: Rng, entry_count: Int = 0, bill_count: Int = 0 }

pub fn sample_books() -> Books {
  var maker = Maker { rng: random.new(year) }, books = Books {}
  var waiting = Map<Case, List<Entry>>()
  for month in 1..=12 {
    for case in Case.all {
      edit work = waiting.get_or_insert(case, [])
      if not work.is_empty() and (month - 1) % case.cycle == 0 {
        books.bills.push(maker.bill(case, work, month))
        work.clear()
      }

      work.append(maker.month_of_work(case, month))
    }
  }

  books.unbilled = in_order(waiting.values().flat_map(work => work))
  books
}

fn date(month: Int, day: Int) -> Date {
  Date.of(year, month, day) else panic("every month has that day")
}

fn Maker.happens(edit self, percent: Int) -> Bool { @rng.below(100) < percent }

fn Maker.month_of_work(edit self, case: Case, month: Int) -> List<Entry> {
  count = case.pace * @rng.between(55, 145) / 100
  weekdays = date(month, 1).through(date(month, 28)).filter(day => day.weekday() <= 5)
  List.filled_by(count, i => @entry(case, weekdays[i * weekdays.size / count]))
}

fn Maker.entry(edit self, case: Case, day: Date) -> Entry {
  person = case.team[@rng.weighted([1.5, 3.0, 4.0, 3.0]) else panic("there's a team")]
  task = Task.all[
    @rng.weighted(Task.all.map(it => it.mix[Int(person.seniority)])) else panic("there are tasks")
  ]
  @entry_count += 1
  Entry {
    id: "T-{@entry_count.zero_pad(4)}",
    date: day,
    matter: Matter {
      client: case.client.label,
      title: case.title,
      partner: case.partner().full_name,
    },
    person: person.full_name,
    seniority: person.seniority,
    task: task.label,
    note: notes_for(task)[@rng.below(3)],
    time: 10 * @rng.between(8, 78),
    standard_rate: person.rate,
    agreed_rate: if case.fee is none {
      person.rate * (100 - case.client.discount) / 100
    } else {
      person.rate
    },
  }
}

fn Maker.bill(edit self, case: Case, work: [Entry], month: Int) -> Bill {
  @bill_count += 1
  terms = Terms {
    number: "B-{@bill_count.zero_pad(3)}",
    issued: date(month, 2 + Int(case)),
    basis: @basis(case, work),
    agreed_by: case.partner().full_name,
  }

  var bill = Bill.of(terms, work) else panic("the work is from earlier months")
  @review(edit bill, case.partner())
  @collect(edit bill, case.client)
  bill
}

// A fee is a round $500.
fn Maker.basis(edit self, case: Case, work: [Entry]) -> Basis {
  percent = case.fee else return :hourly
  fee = work.sum(entry => entry.standard_value()) * (percent + @rng.between(-10, 10)) / 100
  :fixed_fee(fee - fee % 500_00)
}

// The partner cuts single entries, and may then trim the whole bill. A deep trim goes to the
// managing partner for approval.
fn Maker.review(edit self, edit bill: Bill, partner: Person) {
  if bill.terms.basis != :hourly { return }
  day = bill.terms.issued
  for entry in copy bill.entries {
    person = Person.all.first_where(it => it.full_name == entry.person) else panic("they work here")
    task = Task.all.first_where(it => it.label == entry.task) else panic("it's one of the tasks")
    if not @happens(person.cut_chance * task.scrutiny) { continue }
    cents = entry.agreed_value() * @rng.between(1, 4) / 4
    record(edit bill, day, :aimed_cut(entry.id, partner.full_name), cents, task.objection)
  }

  if not @happens(partner.trim_chance) { return }
  percent = @rng.between(6, 18)
  approver = if percent > 16 { managing_partner } else { partner }
  reason = trim_reasons[@rng.below(trim_reasons.size)]
  record(edit bill, day, :general_cut(approver.full_name), owed_on(bill) * percent / 100, reason)
}

// The client pays all at once, or in two parts, or pays a part and has the rest written off.
fn Maker.collect(edit self, edit bill: Bill, client: Client) {
  is_disputed = @happens(client.dispute_chance)
  percent = if is_disputed or @happens(25) { @rng.between(45, 80) } else { 100 }
  first = @some_days_after(bill.terms.issued, client.days_to_pay)
  record(edit bill, first, :payment, owed_on(bill) * percent / 100, "")

  second = @some_days_after(first, 45)
  if is_disputed {
    record(
      edit bill,
      second,
      :write_off(managing_partner.full_name),
      owed_on(bill),
      "Disputed by the client",
    )
  } else {
    record(edit bill, second, :payment, owed_on(bill), "")
  }
}

fn Maker.some_days_after(edit self, day: Date, usual: Int) -> Date {
  day.plus_days(usual * @rng.between(70, 140) / 100) else panic("that's within a year")
}

fn owed_on(bill: Bill) -> Int { total_owed(bill.trails(date(12, 31))) }

// Leaves out whatever would happen after the year's end.
fn record(edit bill: Bill, day: Date, action: Action, cents: Int, note: Str) {
  if cents == 0 or day.year > year { return }
  bill.record(Event { date: day, action, cents, note }) catch _ {
    panic("no more is taken than is owed")
  }
}
