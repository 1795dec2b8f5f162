import ../sample/year { sample_books }
import ../sheet/reading { read_books }
import ../sheet/writing { write_books }
import ../waiting_firm { waiting_firm }
import ./helpers { day, entry }
import ./raising { raise }
import ./totals { total }

const acme = Matter { client: "Acme", title: "Lease", partner: "Pat" }
const june = day("2026-06-30")

fn prices(draft: Draft) -> List<(Text, Int)> {
  draft.priced(june).map(line => (line.entry.id, Int(line.flow.owed)))
}

test "a draft starts with all of its matter's unbilled work, hourly, under its partner" {
  books = read_books(waiting_firm)
  draft = Draft.of(books, acme)
  expect prices(draft) == [("T1", 90_00), ("T2", 180_00), ("T3", 270_00), ("T4", 360_00)]
  terms = Terms { number: "B2", issued: june, basis: :hourly, agreed_by: "Pat" }
  expect draft.verdict(books, june) == :ready(Raised { terms, entries: ["T1", "T2", "T3", "T4"] })
  expect Draft.of(books, Matter { ..acme, partner: "Quinn" }).work.is_empty()
}

test "a fee is shared among just the ticked entries" {
  var draft = Draft { ..Draft.of(read_books(waiting_firm), acme), pricing: :fixed_fee, fee: "$1" }
  draft.tick_all(false)
  expect prices(draft).is_empty()
  for id in ["T4", "T2", "T1"] { draft.tick(id, true) }
  draft.tick("T1", false)
  expect prices(draft) == [("T2", 33), ("T4", 67)]
  draft.tick_all(true)
  expect prices(draft).size == 4
}

test "a draft has to be updated once any of its matter's work is billed, but not another's" {
  var books = read_books(waiting_firm)
  var draft = Draft.of(books, acme)
  draft.tick("T4", false)
  terms = Terms { number: "X", issued: june, basis: :hourly, agreed_by: "Pat" }
  raise(edit books, terms, ["T5"])
  expect draft.verdict(books, june) is :ready(_)
  raise(edit books, Terms { ..terms, number: "Y" }, ["T1"])
  expect draft.verdict(books, june) == :outdated(true)
  draft.update(books)
  expect draft.verdict(books, june) is :ready(raised) and raised.entries == ["T2", "T3"]
}

fn refusal(number: Str, fee: Str) -> Obstacle? {
  books = read_books(waiting_firm)
  draft = Draft { ..Draft.of(books, acme), number, pricing: :fixed_fee, fee }
  if draft.verdict(books, june) is :refused(obstacle) { obstacle } else { none }
}

test refusal {
  " B1 ", "800"               => some(:used_number)
  "\u{a0}B1\u{3000}", "800"   => some(:used_number)
  "  ", "800"                 => some(:blank_number)
  "b1", "800"                 => none
  "B2", "abc"                 => some(:bad_fee)
  "B2", ""                    => some(:bad_fee)
  "B2", "-1"                  => some(:bad_fee)
  "B2", "1.005"               => some(:bad_fee)
  "B2", "1,000,000,000.01"    => some(:bad_fee)
  "B2", " $1,000,000,000.00 " => none
  "B2", "0"                   => none
}

fn suggested(numbers: [Str]) -> Text {
  bills = numbers.filter_map(number => {
    Bill.of(Terms { number, issued: june, basis: :hourly, agreed_by: "Pat" }, [entry(number, 1)])
  })

  unused_number(Books { bills })
}

test suggested {
  []                       => "B1"
  ["B-099"]                => "B-100"
  ["B10", "B11", "B9"]     => "B12"
  ["007", "Interim"]       => "008"
  ["é9"]                   => "é10"
  ["99999999999999999999"] => "999999999991000000000"
}

const awkward: List<Text> = [
  "é",
  "1",
  " ",
  "'",
  "\"",
  "=",
  "-",
  "+",
  ",",
  ";",
  "\t",
  "\u{a0}",
  "\u{feff}",
  "true",
]

type Awkward = Int where 0 <= it < awkward.size

test "any number that's accepted comes back from the download" (picks: List<Awkward>) {
  var books = read_books(waiting_firm)
  draft = Draft { ..Draft.of(books, acme), number: picks.map(pick => awkward[pick]).join("") }
  :ready(raised) = draft.verdict(books, june) else return
  raise(edit books, raised.terms, raised.entries)
  expect read_books(write_books(books)) == books
}

test "the sample's oldest matter is billed at the price that was previewed" {
  var books = sample_books()
  date = day("2026-12-31")
  draft = Draft.of(books, books.unbilled[0].matter)
  lines = draft.priced(date)
  expect (lines.size, total(lines).owed, draft.number) == (74, 130_858_96, "B-102")
  :ready(raised) = draft.verdict(books, date) else panic("nothing is wrong with it")
  raise(edit books, raised.terms, raised.entries)
  expect books.trails(date).filter(trail => trail.bill == "B-102") == lines
  expect total(books.trails(date)).lost.total() == 839_418_90
}
