import random
import ../any_firm { Firm }
import ../rules/flow { Losses }
import ../rules/helpers { day }
import ../rules/totals { total }
import ../small_firm { agreed_by_others, small_firm }

test "the small firm's books come to the totals that were worked out by hand" {
  flow = total(read_books(small_firm).trails(day("2026-04-30")))
  expect (flow.standard, flow.unbilled, flow.gain) == (5700_00, 600_00, 150_00)
  expect (flow.owed, flow.cash) == (1550_00, 1740_00)
  expect flow.lost == Losses {
    discount: 300_00,
    overrun: 400_00,
    aimed_cut: 300_00,
    general_cut: 240_00,
    write_off: 720_00,
  }
}

test "a bill's terms were agreed by its approver, or else by the matter's partner" {
  expect read_books(agreed_by_others).bills.map(bill => bill.terms.agreed_by)
    == ["Rae", "Pat", "Quinn"]
}

test "a sheet may be saved as a spreadsheet saves it" {
  saved = "\u{feff}{small_firm}\n,,,,,,,,,,,,,,,\n".replace(",", ";").replace("\n", "\r\n")
  expect read_books(saved.replace("record", " Record")) == read_books(small_firm)
}

test "a space after a spreadsheet's mark doesn't make a second entry with the same number" {
  expect problem_with(small_firm.replace(",T6,", ",' 1,").replace(",T1,", ",1,"))
    == "Row 7: entry 1 appears twice."
}

test "a note may have many lines, with any other separator in them" {
  mark = each(";", "\t", "|")
  note = List.filled(20, "Read a case{mark} and the next").join("\n")
  books = read_books(small_firm.replace("Read the cases", "\"{note}\""))
  expect books.bills[0].entries[0].note == note
}

test "a sheet may use any usual separator, and begin with a blank line" {
  sheet = each("", "\n", "\u{feff}\r\n") + small_firm.replace(",", each(",", ";", "\t", "|"))
  expect read_books(sheet) == read_books(small_firm)
}

test "between semicolons, a fee of 1.200 isn't taken for a dollar and twenty cents" {
  sheet = small_firm.replace(",", ";").replace(";650;", ";1.200;")
  expect problem_with(sheet)
    == "Row 10: amount could be read in two ways, so write it as 1200.50 is written."
}

type Marks = point | comma
type Places = Int where 0 <= it <= 3
type Power = Int where 0 <= it <= 6

// As a spreadsheet shows an amount, in a country that has this mark before the cents.
fn formatted(cents: Int, marks: Marks, is_grouped: Bool, places: Places) -> Text {
  (decimal_mark, group_mark) = if marks == :point { (".", ",") } else { (",", ".") }
  whole = (cents / 100).with_commas().replace(",", if is_grouped { group_mark } else { "" })
  fraction = "{(cents % 100).zero_pad(2)}0".first_bytes(places)
  if places == 0 { whole } else { "{whole}{decimal_mark}{fraction}" }
}

test "however a country writes an amount, it's read as that amount or refused" (
  digits: u16,
  power: Power,
  places: Places,
) {
  cents = Int(digits) * Int(10).pow(max(power, 2 - places))
  (marks, is_grouped) = (each(Marks.point, Marks.comma), each(false, true))
  separator = if marks == :point { each(",", ";", "\t") } else { ";" }
  fee = "\"{formatted(cents, marks, is_grouped, places)}\""
  books = read_books(small_firm.replace(",", separator).replace("650", fee)) catch _ {
    // An amount with a decimal point is only in doubt between semicolons, and never with its cents.
    expect marks == :comma or (separator == ";" and places != 2)
    return
  }

  expect books.bills[2].terms.basis == :fixed_fee(cents)
}

test "a column that isn't known is ignored" {
  expect read_books(small_firm.replace("\n", ",other\n") + ",other") == read_books(small_firm)
}

// These rows are written by hand, in their own order of columns, so as not to share a mistake with
// the download.
const columns = "note,approver,amount,entry,bill,date,record,agreed_rate,standard_rate,hours,task,seniority,person,partner,matter,client"

fn decimal(hundredths: Int) -> Text { "{hundredths / 100}.{(hundredths % 100).zero_pad(2)}" }

fn row_for_time(it: Entry, bill: Str) -> Text {
  "{it.note},,,{it.id},{bill},{it.date},time,{decimal(it.agreed_rate)},{decimal(it.standard_rate)},"
    + "{decimal(it.time)},{it.task},{it.seniority.label},{it.person},{it.matter.partner},"
    + "{it.matter.title},{it.matter.client}"
}

fn row_for_bill(it: Terms) -> Text {
  fee = if it.basis is :fixed_fee(cents) { decimal(cents) } else { "" }
  ",{it.agreed_by},{fee},,{it.number},{it.issued},bill,,,,,,,,,"
}

fn row_for_event(it: Event, bill: Str) -> Text {
  (record, entry, approver) = match it.action {
    :aimed_cut(id, name) => ("entry cut", id, name)
    :general_cut(name) => ("general cut", "", name)
    :write_off(name) => ("write-off", "", name)
    :payment => ("payment", "", "")
  }

  "{it.note},{approver},{decimal(it.cents)},{entry},{bill},{it.date},{record},,,,,,,,,"
}

test "the order of the rows only matters for a bill's events on one day" (firm: Firm, seed: u32) {
  books = firm.books()

  // The rows in a run keep their order, and the runs are shuffled together.
  var runs = List<List<Text>>()
  for entry in books.unbilled { runs.push([row_for_time(entry, "")]) }

  for bill in books.bills {
    runs.push([row_for_bill(bill.terms)])
    for entry in bill.entries { runs.push([row_for_time(entry, bill.terms.number)]) }

    for _, events in bill.events.group_by(event => event.date) {
      runs.push(events.map(event => row_for_event(event, bill.terms.number)))
    }
  }

  var rng = random.new(seed), sheet = Text(columns)
  while runs.any(run => not run.is_empty()) {
    edit run = runs[rng.below(runs.size)]
    if not run.is_empty() { sheet.add("\n{run.remove(0)}") }
  }

  expect read_books(sheet) == books
}

fn problem_with(text: Str) -> Text {
  _ = read_books(text) catch e { return e.message }
  "none"
}

test "a mistake is reported with its row" {
  mistakes = [
    ("2026-01-05", "1/5/26", "Row 2: the date should be written as 2026-03-31."),
    (",5,200,180", ",25,200,180", "Row 2: hours should be from 0.01 to 24."),
    (",5,200,180", ",5,200,201", "Row 2: the agreed rate is above the standard rate."),
    (",5,200,180", ",5,0,0", "Row 2: the standard rate is under $1."),
    (",5,200,180", ",5,100000.01,180", "Row 2: the standard rate is over $100,000."),
    (",5,200,180", ",0,200,180", "Row 2: hours should be from 0.01 to 24."),
    (",5,200,180", ",five,200,180", "Row 2: hours should be a number such as 12.50."),
    (
      "Trainee",
      "Intern",
      "Row 2: seniority should be one of Partner, Senior associate, Associate, Trainee, Paralegal.",
    ),
    (
      "T2,Acme,Lease",
      "T2,Acme,Patent",
      "Row 8: a bill's time should all have the same client, matter and partner.",
    ),
    (
      "T2,Acme,Lease,Pat",
      "T2,Acme,Lease,Rae",
      "Row 8: a bill's time should all have the same client, matter and partner.",
    ),
    (",T6,", ",T1,", "Row 7: entry T1 appears twice."),
    (
      "write-off",
      "refund",
      "Row 11: record should be one of time, bill, entry cut, general cut, payment, write-off.",
    ),
    ("720,Quinn", "720,", "Row 11: the approver cell is empty."),
    ("300,Pat", "300,", "Row 12: the approver cell is empty."),
    ("240,Quinn", "240,", "Row 13: the approver cell is empty."),
    ("03-20,B2", "03-20,B9", "Row 15: there's no such bill."),
    ("B1,T2", "B1,T1", "Row 3: entry T1 appears twice."),
    ("B2,T3", "B9,T3", "Row 4: there's no such bill."),
    ("Cove", "", "Row 7: the client cell is empty."),
    ("2026-01-06", "2026-02-02", "Row 8: this bill is dated before some of its time."),
    (
      "T2,Acme",
      "T2,Bolt",
      "Row 8: a bill's time should all have the same client, matter and partner.",
    ),
    ("B3,T5", ",T5", "Row 10: no time is on this bill."),
    ("01,B3", "01,B2", "Row 10: bill B2 appears twice."),
    (",720,", ",720.01,", "Row 11: only $720.00 is still owed on it."),
    ("01,B1,T1", "01,B1,T3", "Row 12: that entry isn't on this bill."),
    ("entry cut", "general cut", "Row 12: only an entry cut can name an entry."),
    (",1440,", ",0,", "Row 14: the amount should be more than zero."),
    ("2026-03-20", "2026-02-20", "Row 15: it's dated too early for this bill."),
  ]

  for (right, wrong, message) in mistakes {
    expect problem_with(small_firm.replace(right, wrong)) == message
  }
}

expect problem_with("name,age\nAda,36") == "Its first row has no column named record."
expect problem_with("record,date") == "It has no time entries."
expect problem_with("record,date\n\"time").starts_with("It isn't valid CSV")
expect problem_with("") != "none"
