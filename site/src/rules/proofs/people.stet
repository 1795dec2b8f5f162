part of people

// If each worker has a row with their own losses, then no loss is left out.
proof fn workers_add_up(
  rows: [Person],
  trails: [Trail],
  groups: Map<Text, List<Trail>>,
  only_by: Text?,
) {
  require totals.is_grouped(trails, :person, groups) and rows.size == groups.size
  require every i, row in rows { row.name == groups.entry_list()[i].key }
  require every row in rows { row.total == row.lost.sum() }
  require every kind: LossKind {
    every row in rows {
      row.lost.to(kind) == lost_under(trails, :worker, row.name, kind, only_by)
    }
  }

  claim shows_losses(rows, trails, :worker, only_by)

  prove rows.all_distinct(row => row.name)
  prove every kind: LossKind {
    rows.sum(row => row.lost.to(kind)) == totals.lost(trails, kind, only_by)
  } by {
    prove every i, row in rows {
      row.lost.to(kind) == totals.lost(groups.entry_list()[i].value, kind, only_by)
    } by {
      totals.worker_bears_own_work(trails, row.name, kind, only_by)
    }

    totals.rows_add_up(
      trails,
      :person,
      groups,
      trail => totals.counted(trail.losses, kind, only_by),
      rows,
      row => row.lost.to(kind),
    )
  }
}
