import ./entries { Entry }
import ./helpers { day, entry }

test "the same month of two years is two months, in order" {
  trails = ["2026-01-31", "2025-12-01", "2025-01-15", "2026-01-01"].map(
    date => Trail.unbilled(Entry { ..entry(date, 100), date: day(date) })
  )
  expect months_of_work(trails, Filter {}).map(month => "{month.name} {month.height()}")
    == ["January 2025 10000", "December 2025 10000", "January 2026 20000"]
}
