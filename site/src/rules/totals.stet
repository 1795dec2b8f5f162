// Adds trails up: all together, by group, and by whoever approved each loss.
import ./filters { Dimension }
import ./flow { Flow, LossKind, Losses }
import ./trails { Loss, Trail }

// Each of the flow's amounts is the sum of that amount over the parts.
spec fn adds_up(flow: Flow, parts: [Flow]) -> Bool {
  flow.standard == parts.sum(part => part.standard)
    and flow.gain == parts.sum(part => part.gain)
    and flow.unbilled == parts.sum(part => part.unbilled)
    and flow.owed == parts.sum(part => part.owed)
    and flow.cash == parts.sum(part => part.cash)
    and every kind: LossKind { flow.lost.to(kind) == parts.sum(part => part.lost.to(kind)) }
}

pub fn total(trails: [Trail]) -> Flow {
  claim adds_up(result, trails.map(trail => trail.flow))

  // Whichever trails a filter leaves, they reconcile with the value that was recorded.
  claim result.cash + result.lost.sum() + result.unbilled + result.owed - result.gain
    == trails.sum(trail => trail.entry.standard_value())

  claim if every trail in trails { trail.bill is none } { result.lost.sum() == 0 }

  var sum = Flow.empty()
  for trail in trails { sum = sum.plus(trail.flow) }

  sum
}

pub fn by_group(trails: [Trail], dimension: Dimension) -> Map<Text, List<Trail>> {
  claim every trail in trails { result.has(dimension.of(trail.entry)) }
  claim every name, group in result {
    group == trails.filter(trail => dimension.of(trail.entry) == name)
  }

  trails.group_by(trail => dimension.of(trail.entry))
}

// Whom a loss is shown under.
pub type Lens = worker | approver

spec fn shown(people: Map<Text, Losses>, kind: LossKind) -> Int {
  people.values().sum(losses => losses.to(kind))
}

spec fn counted(losses: [Loss], kind: LossKind, approver: Text?) -> Int {
  losses.sum(loss => if loss.kind == kind and loss.is_by(approver) { loss.cents } else { 0 })
}

spec fn lost(trails: [Trail], kind: LossKind, approver: Text?) -> Int {
  trails.sum(trail => counted(trail.losses, kind, approver))
}

// With `only_by`, it leaves out the losses that anyone else approved.
pub fn losses_by_person(trails: [Trail], lens: Lens, only_by: Text? = none) -> Map<Text, Losses> {
  // The switch moves losses between people, and never changes their total.
  claim every kind: LossKind { shown(result, kind) == lost(trails, kind, only_by) }
  claim if only_by is none {
    every kind: LossKind {
      shown(result, kind) == trails.sum(trail => trail.flow.lost.to(kind))
    }
  }

  var found = Map<Text, Losses>()
  for at, trail in trails {
    invariant every kind: LossKind { shown(found, kind) == lost(trails[..at], kind, only_by) }

    for done, loss in trail.losses {
      invariant every kind: LossKind {
        shown(found, kind)
          == lost(trails[..at], kind, only_by) + counted(trail.losses[..done], kind, only_by)
      }

      if not loss.is_by(only_by) { continue }
      name = match lens {
        :worker => trail.entry.person
        :approver => loss.approver
      }

      found.get_or_insert(name, Losses {}).add(loss.kind, loss.cents)
    }
  }

  found
}
