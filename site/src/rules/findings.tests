import ./entries { Entry }
import ./helpers { entry }
import ./trails { Loss }

// The leads for two equal entries, when the first bears this many dollars of a $100 cut.
fn leads(first: Entry, dollars: Int) -> List<Choice> {
  var trails = [Trail.billed(first, "B-1"), Trail.billed(entry("b", 100), "B-1")]
  for i, cents in [dollars * 100, 100_00 - dollars * 100] {
    if cents <= trails[i].flow.owed {
      trails[i].lose(Loss { kind: :aimed_cut, approver: "Pat", cents })
    }
  }

  findings(trails).map(finding => finding.choice)
}

test "work stands out if its share of a loss is more than five points above its share of the work" {
  by_bo = Entry { ..entry("a", 100), person: "Bo" }
  expect leads(by_bo, 55).is_empty()
  expect leads(by_bo, 56) == [Choice { dimension: :person, name: "Bo" }]
}

test "a lead may be a seniority" {
  expect leads(Entry { ..entry("a", 100), seniority: :trainee }, 80)
    == [Choice { dimension: :seniority, name: "Trainee" }]
}
