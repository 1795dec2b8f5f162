// The rows of a bar chart: how much of the money in focus belongs to each client, task and so on.
import ./figures { percent_of }
import ./filters { Dimension, Filter }
import ./focus { Focus, Part }
import ./shares { Cents }
import ./totals { by_group, total }
import ./trails { Trail }

pub table Scale | label: Str {
  dollars       | "Dollars"
  rate          | "Percent"
}

pub data Group { key name: Text, parts: List<Part>, base: Cents }

pub fn Group.cents(self) -> Cents { @parts.sum(part => part.cents) }

// How long a bar is for some of this group's money. Only the ratios between lengths matter.
pub fn Group.length_of(self, cents: Cents, scale: Scale) -> F64 {
  match scale {
    :dollars => F64(cents)
    :rate => percent_of(cents, @base)
  }
}

pub fn Group.length(self, scale: Scale) -> F64 { @length_of(@cents(), scale) }

pub fn breakdown(
  trails: [Trail],
  filter: Filter,
  dimension: Dimension,
  focus: Focus,
) -> List<Group> {
  var groups = by_group(filter.without(dimension).select(trails), dimension)

  // A chosen group keeps its row even when it has no work, so that the choice can be undone there.
  for choice in filter.choices {
    if choice.dimension == dimension and not groups.has(choice.name) { groups[choice.name] = [] }
  }

  groups.map((name, work) => Group {
    name,
    parts: focus.parts(work),
    base: focus.base(total(work)),
  })
}

// The longest bar comes first, and ties go by name.
pub fn ranked(groups: [Group], scale: Scale) -> List<Group> {
  var sorted = groups.sorted_by(group => group.name)
  sorted.sort_with((a, b) => a.length(scale) > b.length(scale))
  sorted
}
