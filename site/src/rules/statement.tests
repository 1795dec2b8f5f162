test "a column is sorted by the amount that's drawn in it" (line: Line) {
  sorted_by = fields.values(line)
  for step in Step.all {
    expect sorted_by.first_where(field => field.name == step.name)?.value
      == line.amount(step).map(cents => fields.Value.int(cents))
  }
}
