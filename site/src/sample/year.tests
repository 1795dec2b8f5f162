import ../rules/flow { LossKind }
import ../rules/totals { total }

test "the sample has every kind of loss, a gain, and money at each stage" {
  books = sample_books()
  flow = total(books.trails(date(12, 31)))
  expect LossKind.all.all(kind => flow.lost.to(kind) > 0)
  expect [flow.gain, flow.unbilled, flow.owed, flow.cash].all(cents => cents > 0)
  expect books.months().size == 12
  expect Set.of(books.entries().map(entry => entry.id)).size == books.entries().size
}
