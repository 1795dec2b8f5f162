import time { Date }
import ./entries { Entry, Hundredths, Matter, Rate }

pub fn day(text: Str) -> Date { Date.parse(text) else panic("that isn't a date") }

// Work on January 10, at $100 an hour unless the test says otherwise.
pub fn entry(id: Str, hundredths: Hundredths, rate: Rate = 100_00, agreed: Rate? = none) -> Entry {
  Entry {
    id,
    date: day("2026-01-10"),
    matter: Matter { client: "Acme", title: "Lease", partner: "Pat" },
    person: "Ann",
    seniority: :associate,
    task: "Drafting",
    note: "",
    time: hundredths,
    standard_rate: rate,
    agreed_rate: agreed else rate,
  }
}
