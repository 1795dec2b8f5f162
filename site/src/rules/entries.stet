// A time entry, and what it's worth at the firm's rate and at the client's.
import time { Date }
import ./shares { Cents }

pub table Seniority | label: Str {
  partner           | "Partner"
  senior            | "Senior associate"
  associate         | "Associate"
  trainee           | "Trainee"
  paralegal         | "Paralegal"
}

// Hundredths of an hour. An entry covers a day at most.
pub type Hundredths = Int where 1 <= it <= 2400

// Cents an hour.
pub type Rate = Int where 0 <= it <= 10_000_000

// At a dollar an hour, even the shortest entry is worth a cent, and can take a share of a fee.
pub const least_standard_rate = 1_00

// `partner` is the partner in charge of the matter.
pub data Matter { client: Text, title: Text, partner: Text }

pub data Entry {
  key id: Text,
  date: Date,
  matter: Matter,
  person: Text,
  seniority: Seniority,
  task: Text,
  note: Text,
  time: Hundredths,
  standard_rate: Rate,
  agreed_rate: Rate,
} where standard_rate >= least_standard_rate and agreed_rate <= standard_rate

// Entries go by date, and then by id as text, so T10 comes before T2.
pub fn Entry.sort_key(self) -> (Date, Str) { (@date, @id[..]) }

// The same order, spelled out apart from the key that it checks.
pub spec fn is_in_order(entries: [Entry]) -> Bool {
  every i in 1..entries.size {
    (first, second) = (entries[i - 1], entries[i])
    first.date < second.date or (first.date == second.date and first.id <= second.id)
  }
}

pub fn in_order(entries: [Entry]) -> List<Entry> {
  claim is_permutation(result, entries) and is_in_order(result)

  entries.sorted_by(entry => entry.sort_key())
}

// A value is rounded to the nearest cent, and a half goes up.
spec fn is_value_of(cents: Int, hundredths: Int, rate: Int) -> Bool {
  -50 < cents * 100 - hundredths * rate <= 50
}

pub fn Entry.standard_value(self) -> Cents {
  claim is_value_of(result, @time, @standard_rate)
  claim result > 0

  value_of(@time, @standard_rate)
}

pub fn Entry.agreed_value(self) -> Cents {
  claim is_value_of(result, @time, @agreed_rate)
  claim result <= @standard_value()

  value_of(@time, @agreed_rate)
}

fn value_of(hundredths: Hundredths, rate: Rate) -> Cents {
  claim is_value_of(result, hundredths, rate)

  (hundredths * rate + 50) / 100
}
