expect money(1_234_567_05) == "$1,234,567.05"
expect percent(1, 3) == "33.3%" and percent(0, 0) == "0.0%"

test "a short figure changes its unit where rounding would make it long" {
  amounts = [0, 1, 999_49, 999_50, 99_949_99, 99_950_00, 999_499_99, 999_500_00]
  expect amounts.map(cents => short_money(cents))
    == ["$0", "$0.01", "$999", "$1.0k", "$99.9k", "$100k", "$999k", "$1.00M"]
}

test "an amount reads back as it was written" (cents: u32) {
  expect read_hundredths(money(cents)) == Int(cents)
  expect read_hundredths(two_places(cents)) == Int(cents)
}

test "what isn't plainly an amount is refused" {
  expect read_hundredths(each("", "$", "ten", "-5", "12,50", "1.005", "1.0,5", "1000000000.01"))
    is none
}
