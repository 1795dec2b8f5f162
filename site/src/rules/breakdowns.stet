// The rows of a bar chart: how much of the money in focus belongs to each client, task and so on.
import ./figures { percent_of }
import ./filters { Dimension, Filter }
import ./focus { Focus, Part }
import ./shares { Cents }
import ./steps { Step }
import ./totals { by_group, total }
import ./trails { Trail }

pub table Scale | label: Str {
  dollars       | "Dollars"
  rate          | "Percent"
}

pub data Group { key name: Text, parts: List<Part>, base: Cents }

pub fn Group.cents(self) -> Cents { @parts.sum(part => part.cents) }

spec fn Group.cents_at(self, step: Step) -> Int {
  if @parts.first_where(part => part.step == step) is some(found) { found.cents } else { 0 }
}

// How long a bar is for some of this group's money. Only the ratios between lengths matter.
pub fn Group.length_of(self, cents: Cents, scale: Scale) -> F64 {
  match scale {
    :dollars => F64(cents)
    :rate => percent_of(cents, @base)
  }
}

pub fn Group.length(self, scale: Scale) -> F64 { @length_of(@cents(), scale) }

pub fn breakdown(
  trails: [Trail],
  filter: Filter,
  dimension: Dimension,
  focus: Focus,
) -> List<Group> {
  spec charted = filter.without(dimension).select(trails)

  // Each bar has a part for each step in focus, and measures just its own group's work.
  claim result.all_distinct(group => group.name)
  claim every group in result {
    work = charted.filter(trail => dimension.of(trail.entry) == group.name)
    group.parts.map(part => part.step) == focus.steps() and every part in group.parts {
      part.cents == work.sum(trail => focus.value_at(part.step, trail))
    }
  }

  // No money is missing from the chart, or is in it twice.
  claim every step in focus.steps() {
    result.sum(group => group.cents_at(step)) == charted.sum(trail => focus.value_at(step, trail))
  }

  var groups = by_group(filter.without(dimension).select(trails), dimension)

  // A chosen group keeps its row even when it has no work, so that the choice can be undone there.
  for choice in filter.choices {
    invariant totals.is_grouped(charted, dimension, groups)

    if choice.dimension == dimension and not groups.has(choice.name) { groups[choice.name] = [] }
  }

  rows = groups.map((name, work) => Group {
    name,
    parts: focus.parts(work),
    base: focus.base(total(work)),
  })

  prove every step in focus.steps() {
    rows.sum(row => row.cents_at(step)) == charted.sum(trail => focus.value_at(step, trail))
  } by {
    totals.rows_add_up(
      charted,
      dimension,
      groups,
      trail => focus.value_at(step, trail),
      rows,
      row => row.cents_at(step),
    )
  }

  rows
}

// The longest bar comes first, and ties go by name.
pub fn ranked(groups: [Group], scale: Scale) -> List<Group> {
  claim is_permutation(result, groups)

  var sorted = groups.sorted_by(group => group.name)
  sorted.sort_with((a, b) => a.length(scale) > b.length(scale))
  sorted
}
