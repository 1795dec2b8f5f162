part of totals

// If there's a row for each group, with that group's amount, then the rows have the whole amount.
pub proof fn rows_add_up<Row: Exact>(
  trails: [Trail],
  dimension: Dimension,
  groups: Map<Text, List<Trail>>,
  amount: fn(Trail) -> Int,
  rows: [Row],
  shown_in: fn(Row) -> Int,
) {
  require is_grouped(trails, dimension, groups) and rows.size == groups.size
  require every i, row in rows { shown_in(row) == groups.entry_list()[i].value.sum(amount) }
  claim rows.sum(shown_in) == trails.sum(amount)

  sum_by_groups(trails, trail => dimension.of(trail.entry), groups, amount)
}

// What's under a worker's name is all that was lost on their own work.
pub proof fn worker_bears_own_work(trails: [Trail], name: Text, kind: LossKind, only_by: Text?) {
  claim lost_under(trails, :worker, name, kind, only_by)
    == lost(trails.filter(trail => Dimension.person.of(trail.entry) == name), kind, only_by)
}
