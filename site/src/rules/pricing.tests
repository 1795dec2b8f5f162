import ./helpers { entry }

test "each entry bears its own discount" {
  lines = by_the_hour("B-1", [entry("a", 200, agreed: 80_00), entry("b", 100)], "Pat")
  expect lines.map(line => line.flow.lost.discount) == [40_00, 0]
  expect lines.map(line => line.flow.owed) == [160_00, 100_00]
}

test "a fee below the work's value is an overrun, and agreed rates play no part" {
  lines = under_fixed_fee("B-1", [entry("a", 300, agreed: 10_00), entry("b", 100)], 200_00, "Pat")
  expect lines.map(line => line.flow.lost.overrun) == [150_00, 50_00]
  expect lines.all(line => line.flow.gain == 0 and line.flow.lost.discount == 0)
}

test "a fee above the work's value is a gain" {
  lines = under_fixed_fee("B-1", [entry("a", 300), entry("b", 100)], 500_00, "Pat")
  expect lines.map(line => line.flow.gain) == [75_00, 25_00]
  expect lines.all(line => line.losses.is_empty())
}
