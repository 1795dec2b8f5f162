// Each person's losses at each step.
import fields
import ./figures { percent_of }
import ./filters { Filter }
import ./flow { LossKind, Losses }
import ./shares { Cents }
import ./totals { Lens, by_group, losses_by_person, lost_under, total }
import ./trails { Trail }

part proofs/people

// `percent` is none if there's nothing to measure the losses against.
pub data Person { name: Text, lost: Losses, total: Cents, percent: F64? }
pub Person is fields.Fields

// Each row has that person's own losses, and between them the rows have all that was lost.
spec fn shows_losses(rows: [Person], trails: [Trail], lens: Lens, only_by: Text?) -> Bool {
  rows.all_distinct(row => row.name)
    and (every row in rows { row.total == row.lost.sum() })
    and every kind: LossKind {
      rows.sum(row => row.lost.to(kind)) == totals.lost(trails, kind, only_by)
        and every row in rows {
          row.lost.to(kind) == lost_under(trails, lens, row.name, kind, only_by)
        }
    }
}

// Everyone who did some work, with their losses as a percentage of their own billed work.
pub fn workers(trails: [Trail], filter: Filter, approver: Text?) -> List<Person> {
  claim shows_losses(result, filter.without(:person).select(trails), :worker, approver)

  chosen = filter.without(:person).select(trails)
  losses = losses_by_person(chosen, :worker, only_by: approver)
  groups = by_group(chosen, :person)
  rows = groups.map(
    (name, work) => person(name, losses.get(name) else Losses {}, total(work).billed_work())
  )

  proof workers_add_up(rows, chosen, groups, approver)
  rows
}

// Everyone who approved a loss, with their percentage of all the losses.
pub fn approvers(trails: [Trail]) -> List<Person> {
  claim shows_losses(result, trails, :approver, none)

  all_losses = total(trails).lost.total()
  losses_by_person(trails, :approver).map((name, lost) => person(name, lost, all_losses))
}

fn person(name: Str, lost: Losses, base: Cents) -> Person {
  percent = if base == 0 { none } else { percent_of(lost.total(), base) }
  Person { name, lost, total: lost.total(), percent }
}
