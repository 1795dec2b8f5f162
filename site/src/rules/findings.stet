// Finds where each kind of loss is most out of proportion to the work.
import ./figures { percent_of }
import ./filters { Choice, Dimension }
import ./flow { Flow, LossKind }
import ./totals { by_group, total }
import ./trails { Trail }

const searched: List<Dimension> = [:client, :partner, :task, :seniority, :person]

// A group's share of a loss has to be this many points above its share of the work to be notable.
const least_excess = 5.0

// The group has `of_loss` percent of this kind of loss, and `of_work` percent of the billed work.
pub data Finding { key kind: LossKind, choice: Choice, of_loss: F64, of_work: F64 }

fn Finding.excess(self) -> F64 { @of_loss - @of_work }

pub fn findings(trails: [Trail]) -> List<Finding> {
  whole = total(trails)
  groups = searched.flat_map(
    dimension => by_group(trails, dimension)
      .map((name, work) => (Choice { dimension, name }, total(work)))
  )

  LossKind.all.filter_map(kind => most_notable(kind, groups, whole))
}

fn most_notable(kind: LossKind, groups: [(Choice, Flow)], whole: Flow) -> Finding? {
  var best: Finding? = none
  for (choice, flow) in groups {
    finding = Finding {
      kind,
      choice,
      of_loss: percent_of(flow.lost.to(kind), whole.lost.to(kind)),
      of_work: percent_of(flow.billed_work(), whole.billed_work()),
    }

    if finding.excess() > (best?.excess() else least_excess) { best = finding }
  }

  best
}
