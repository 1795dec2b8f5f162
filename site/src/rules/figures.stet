// Writes money, hours and dates for people to read, and reads the amounts that they type.
import time { Date, YearMonth }
import ./shares { Cents }

type TwoPlaces = Decimal(2)

// A billion dollars, which leaves room to add up any number of amounts.
pub const largest_amount = 1_000_000_000_00

const month_names: List<Text> = [
  "January", "February", "March", "April", "May", "June", "July", "August", "September", "October",
  "November", "December",
]

pub fn money(cents: Cents) -> Text { "${(cents / 100).with_commas()}.{(cents % 100).zero_pad(2)}" }

// About three digits, for the label on a bar.
pub fn short_money(cents: Cents) -> Text {
  dollars = F64(cents) / 100.0
  match cents {
    0 => "$0"
    1..=99_99 => money(cents)
    100_00..=999_49 => "${dollars.to_fixed(0)}"
    999_50..=99_949_99 => "${(dollars / 1000.0).to_fixed(1)}k"
    99_950_00..=999_499_99 => "${(dollars / 1000.0).to_fixed(0)}k"
    else => "${(dollars / 1_000_000.0).to_fixed(2)}M"
  }
}

// Any part of nothing is 0%.
pub fn percent_of(part: Int, whole: Int) -> F64 {
  if whole == 0 { 0.0 } else { 100.0 * F64(part) / F64(whole) }
}

pub fn percent(part: Int, whole: Int) -> Text { "{percent_of(part, whole).to_fixed(1)}%" }

pub fn two_places(hundredths: Int) -> Text { TwoPlaces.units(hundredths).text() }

// Reads "1234.5" or "$1,234.50" in hundredths. A comma has to mark thousands, so that "12,50" isn't
// taken for 1,250.
pub fn read_hundredths(text: Str) -> Cents? {
  number = text.trim().strip_prefix("$") else text.trim()
  hundredths = (try TwoPlaces.read(number.replace(",", ""))).units
  (whole, fraction) = number.cut('.')
  if whole.has(',') and whole != (hundredths / 100).with_commas() { return none }
  if (fraction else "").has(',') or hundredths > largest_amount { return none }
  Cents.of(hundredths)
}

pub fn short_month(month: YearMonth) -> Text { month_names[month.month - 1].first_bytes(3) }

pub fn long_month(month: YearMonth) -> Text { "{month_names[month.month - 1]} {month.year}" }

pub fn short_date(date: Date) -> Text { "{short_month(date.year_month())} {date.day}, {date.year}" }
