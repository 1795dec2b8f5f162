// Each person's losses at each step.
import fields
import ./figures { percent_of }
import ./filters { Filter }
import ./flow { Losses }
import ./shares { Cents }
import ./totals { by_group, losses_by_person, total }
import ./trails { Trail }

// `percent` is none if there's nothing to measure the losses against.
pub data Person { name: Text, lost: Losses, total: Cents, percent: F64? }
pub Person is fields.Fields

// Everyone who did some work, with their losses as a percentage of their own billed work.
pub fn workers(trails: [Trail], filter: Filter, approver: Text?) -> List<Person> {
  chosen = filter.without(:person).select(trails)
  losses = losses_by_person(chosen, :worker, only_by: approver)
  by_group(chosen, :person)
    .map((name, work) => person(name, losses.get(name) else Losses {}, total(work).billed_work()))
}

// Everyone who approved a loss, with their percentage of all the losses.
pub fn approvers(trails: [Trail]) -> List<Person> {
  all_losses = total(trails).lost.total()
  losses_by_person(trails, :approver).map((name, lost) => person(name, lost, all_losses))
}

fn person(name: Str, lost: Losses, base: Cents) -> Person {
  percent = if base == 0 { none } else { percent_of(lost.total(), base) }
  Person { name, lost, total: lost.total(), percent }
}
