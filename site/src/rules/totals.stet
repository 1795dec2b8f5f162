// Adds trails up: all together, by group, and by whoever approved each loss.
import ./filters { Dimension }
import ./flow { Flow, LossKind, Losses }
import ./trails { Loss, Trail }

part proofs/totals

// Each of the flow's amounts is the sum of that amount over the parts.
pub spec fn adds_up(flow: Flow, parts: [Flow]) -> Bool {
  flow.standard == parts.sum(part => part.standard)
    and flow.gain == parts.sum(part => part.gain)
    and flow.unbilled == parts.sum(part => part.unbilled)
    and flow.owed == parts.sum(part => part.owed)
    and flow.cash == parts.sum(part => part.cash)
    and every kind: LossKind { flow.lost.to(kind) == parts.sum(part => part.lost.to(kind)) }
}

pub fn total(trails: [Trail]) -> Flow {
  claim adds_up(result, trails.map(trail => trail.flow))

  // Whichever trails a filter leaves, they reconcile with the value that was recorded.
  claim result.cash + result.lost.sum() + result.unbilled + result.owed - result.gain
    == trails.sum(trail => trail.entry.standard_value())

  claim if every trail in trails { trail.bill is none } { result.lost.sum() == 0 }

  var sum = Flow.empty()
  for trail in trails { sum = sum.plus(trail.flow) }

  sum
}

// Each trail is in the group that its entry belongs to, and in no other.
pub spec fn is_grouped(
  trails: [Trail],
  dimension: Dimension,
  groups: Map<Text, List<Trail>>,
) -> Bool {
  (every trail in trails { groups.has(dimension.of(trail.entry)) })
    and every name, group in groups {
      group == trails.filter(trail => dimension.of(trail.entry) == name)
    }
}

pub fn by_group(trails: [Trail], dimension: Dimension) -> Map<Text, List<Trail>> {
  claim is_grouped(trails, dimension, result)

  trails.group_by(trail => dimension.of(trail.entry))
}

// Whom a loss is shown under.
pub type Lens = worker | approver

spec fn shown(people: Map<Text, Losses>, kind: LossKind) -> Int {
  people.values().sum(losses => losses.to(kind))
}

pub spec fn counted(losses: [Loss], kind: LossKind, approver: Text?) -> Int {
  losses.sum(loss => if loss.kind == kind and loss.is_by(approver) { loss.cents } else { 0 })
}

pub spec fn lost(trails: [Trail], kind: LossKind, approver: Text?) -> Int {
  trails.sum(trail => counted(trail.losses, kind, approver))
}

// The part of this trail's losses that belongs under this name.
spec fn belongs(
  trail: Trail,
  losses: [Loss],
  lens: Lens,
  name: Str,
  kind: LossKind,
  only_by: Text?,
) -> Int {
  losses.sum(loss => {
    is_theirs = if lens == :worker { trail.entry.person == name } else { loss.approver == name }
    if is_theirs and loss.kind == kind and loss.is_by(only_by) { loss.cents } else { 0 }
  })
}

// What was lost on this person's work, or what this partner approved.
pub spec fn lost_under(
  trails: [Trail],
  lens: Lens,
  name: Str,
  kind: LossKind,
  only_by: Text?,
) -> Int {
  trails.sum(trail => belongs(trail, trail.losses, lens, name, kind, only_by))
}

spec fn shown_under(people: Map<Text, Losses>, name: Str, kind: LossKind) -> Int {
  if people.get(name) is some(losses) { losses.to(kind) } else { 0 }
}

// With `only_by`, it leaves out the losses that anyone else approved.
pub fn losses_by_person(trails: [Trail], lens: Lens, only_by: Text? = none) -> Map<Text, Losses> {
  // Each loss is under the right name.
  claim every name: Text {
    every kind: LossKind {
      shown_under(result, name, kind) == lost_under(trails, lens, name, kind, only_by)
    }
  }

  // The switch moves losses between people, and never changes their total.
  claim every kind: LossKind { shown(result, kind) == lost(trails, kind, only_by) }
  claim if only_by is none {
    every kind: LossKind {
      shown(result, kind) == trails.sum(trail => trail.flow.lost.to(kind))
    }
  }

  var found = Map<Text, Losses>()
  for at, trail in trails {
    invariant every kind: LossKind { shown(found, kind) == lost(trails[..at], kind, only_by) }
    invariant every name: Text {
      every kind: LossKind {
        shown_under(found, name, kind) == lost_under(trails[..at], lens, name, kind, only_by)
      }
    }

    for done, loss in trail.losses {
      invariant every kind: LossKind {
        shown(found, kind)
          == lost(trails[..at], kind, only_by) + counted(trail.losses[..done], kind, only_by)
      }

      invariant every name: Text {
        every kind: LossKind {
          shown_under(found, name, kind)
            == lost_under(trails[..at], lens, name, kind, only_by)
              + belongs(trail, trail.losses[..done], lens, name, kind, only_by)
        }
      }

      if not loss.is_by(only_by) { continue }
      name = match lens {
        :worker => trail.entry.person
        :approver => loss.approver
      }

      found.get_or_insert(name, Losses {}).add(loss.kind, loss.cents)
    }
  }

  found
}
