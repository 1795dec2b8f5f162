import ./helpers { entry }

test "an entry's value is rounded to the nearest cent" {
  expect entry("a", 10, rate: 333_35).standard_value() == 33_34
  expect entry("a", 10, rate: 333_34).standard_value() == 33_33
}

test "unbilled work loses nothing, even where a discount has been agreed" {
  trail = Trail.unbilled(entry("a", 200, agreed: 80_00))
  expect (trail.flow.unbilled, trail.flow.lost.total(), trail.flow.billed_work()) == (200_00, 0, 0)
}

test "losses and cash come out of what's owed" {
  var trail = Trail.billed(entry("a", 200), "B-1")
  trail.lose(Loss { kind: :aimed_cut, approver: "Pat", cents: 30_00 })
  trail.lose(Loss { kind: :write_off, approver: "Quinn", cents: 5_00 })
  trail.collect(100_00)
  expect (trail.flow.lost.total(), trail.flow.billed(), trail.flow.owed) == (35_00, 170_00, 65_00)
  expect trail.losses.map(loss => loss.approver) == ["Pat", "Quinn"]
}
