// Picks out some of the work, by client, partner, task and so on.
import ./entries { Entry }
import ./figures { long_month }
import ./trails { Trail }

pub table Dimension | label: Str {
  client            | "Client"
  partner           | "Partner"
  task              | "Task"
  seniority         | "Seniority"
  person            | "Done by"
  month             | "Month"
}

// The name of the group that an entry is in.
pub fn Dimension.of(self, entry: Entry) -> Text {
  match self {
    :client => entry.matter.client
    :partner => entry.matter.partner
    :task => entry.task
    :seniority => entry.seniority.label
    :person => entry.person
    :month => long_month(entry.date.year_month())
  }
}

pub data Choice { dimension: Dimension, name: Text }

pub data Filter { choices: List<Choice> = [] }

// Two choices in one dimension widen the filter, and choices in different dimensions narrow it.
pub spec fn Filter.picks(self, entry: Entry) -> Bool {
  every dimension: Dimension {
    (every choice in @choices { choice.dimension != dimension }) or any choice in @choices {
      choice.dimension == dimension and choice.name == dimension.of(entry)
    }
  }
}

pub fn Filter.allows(self, entry: Entry) -> Bool {
  claim result == @picks(entry)

  @choices.all(choice => @choices.has(Choice {
    dimension: choice.dimension,
    name: choice.dimension.of(entry),
  }))
}

pub fn Filter.select(self, trails: [Trail]) -> List<Trail> {
  claim result == trails.filter(trail => @picks(trail.entry))

  trails.filter(trail => @allows(trail.entry))
}

pub fn Filter.toggle(edit self, choice: Choice) {
  claim every other: Choice {
    @choices.has(other) == ((old @choices).has(other) != (other == choice))
  }

  if @choices.has(choice) {
    @choices.retain(other => other != choice)
  } else {
    @choices.push(choice)
  }
}

// A chart leaves out its own dimension, so that its other bars stay to be compared and chosen.
pub fn Filter.without(self, dimension: Dimension) -> Filter {
  claim every choice: Choice {
    result.choices.has(choice) == (@choices.has(choice) and choice.dimension != dimension)
  }

  Filter { choices: @choices.filter(choice => choice.dimension != dimension) }
}

// Whether this group is left out because others in its dimension were chosen.
pub fn Filter.passes_over(self, choice: Choice) -> Bool {
  @choices.any(other => other.dimension == choice.dimension) and not @choices.has(choice)
}
