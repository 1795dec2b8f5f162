import ../any_firm { Days, Firm, after }

test "a column is sorted by the amount that's drawn in it" (line: Line) {
  sorted_by = fields.values(line)
  for step in Step.all {
    expect sorted_by.first_where(field => field.name == step.name)?.value
      == line.amount(step).map(cents => fields.Value.int(cents))
  }
}

test "a bill's history has the same amounts as its entries, and leads to what's owed" (
  firm: Firm,
  days: Days,
) {
  bill = firm.books().bills[0]
  date = after(bill.terms.issued, days)
  (items, flow) = (history(bill, date), total(bill.trails(date)))
  for step in Step.all.filter(it => it != :billed) {
    expect items.filter(item => item.step == step).sum(item => item.cents) == step.amount(flow)
  }

  expect items[0].step == :standard and items[items.size - 1].step == :owed
}
