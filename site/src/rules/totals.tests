import ./entries { Entry }
import ./filters { Choice, Filter }
import ./helpers { entry }

fn cut(person: Str, task: Str, approver: Str, cents: Int) -> Trail {
  var trail = Trail.billed(Entry { ..entry(person, 100), person, task }, "B-1")
  if cents <= trail.flow.owed { trail.lose(Loss { kind: :aimed_cut, approver, cents }) }
  trail
}

fn three_cuts() -> List<Trail> {
  [
    cut("Ann", "Drafting", "Pat", 1), cut("Ann", "Research", "Quinn", 2),
    cut("Bo", "Research", "Pat", 4),
  ]
}

test "a loss is under whoever did the work, or under whoever approved it" {
  workers =
    losses_by_person(three_cuts(), :worker).map((name, losses) => "{name} {losses.aimed_cut}")
  approvers =
    losses_by_person(three_cuts(), :approver).map((name, losses) => "{name} {losses.aimed_cut}")
  expect workers == ["Ann 3", "Bo 4"]
  expect approvers == ["Pat 5", "Quinn 2"]
}

test "choices narrow across dimensions and widen within one" {
  var filter = Filter {}, totals = List<Int>()
  clicks: List<(Dimension, Text)> = [
    (:person, "Ann"), (:task, "Research"), (:person, "Bo"), (:person, "Ann"),
  ]
  for (dimension, name) in clicks {
    filter.toggle(Choice { dimension, name })
    totals.push(total(filter.select(three_cuts())).lost.total())
  }

  expect totals == [3, 2, 6, 4]
  expect filter.without(:person).select(three_cuts()).size == 2
}

expect total([]) == Flow.empty()
expect by_group(three_cuts(), :month).keys() == ["January 2026"]

test "a group is passed over only for others in its own dimension" {
  filter = Filter { choices: [Choice { dimension: :task, name: "Research" }] }
  expect filter.passes_over(Choice { dimension: :task, name: "Drafting" })
  expect not filter.passes_over(Choice { dimension: :task, name: "Research" })
  expect not filter.passes_over(Choice { dimension: :person, name: "Ann" })
}
