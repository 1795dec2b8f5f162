// A heat map of people and steps, with the switch between workers and approvers.
import avatar { Avatar }
import extra/data_table { Column, column }
import ../rules/figures { money, percent_of, short_money }
import ../rules/filters { Choice }
import ../rules/flow { LossKind }
import ../rules/people { Person, approvers, workers }
import ../rules/steps { Step }
import ../rules/totals { Lens }
import ../state/dashboard
import ./pager { Pager }

var is_by_approver = false

live lens: Lens = if @is_by_approver { :approver } else { :worker }

live rows = match @lens {
  :worker => workers(dashboard.all_trails, dashboard.filter, dashboard.focus.approver)
  :approver => approvers(dashboard.trails)
}

live hottest = @rows.flat_map(row => LossKind.all.map(kind => row.lost.to(kind))).max() else 0
live chosen_total = @rows.filter(row => not is_passed_over(row.name)).sum(row => row.total)

pub view People() {
  live table = data_table.table(@rows, row => row.name, columns(@lens), default_sort: "-total")

  <section class="panel" id="people">
    <header>
      <hgroup>
        <h2>
          if @is_by_approver { "Who approved each loss" } else { "Whose work loses value" }
        </h2>
        <p><b>{money(@chosen_total)}</b> " lost, whichever way the switch is set."</p>
      </hgroup>
      <label class="lens">
        <span class.on={not @is_by_approver}>"Who did the work"</span>
        <input
          type="checkbox"
          role="switch"
          aria-label="Show losses under who approved them"
          checked={edit @is_by_approver}
        />
        <span class.on={@is_by_approver}>"Who approved it"</span>
      </label>
    </header>
    <data_table.Table
      table={@table}
      label="Losses by person"
      empty="Nothing has been lost here."
      cards={false}
      class="heat-map pin-first wrap-headings"
    >
      view cell(row, field) { <Cell row={row} field={field}/> }
    </data_table.Table>
    <Pager table={@table} label="Pages of people"/>
    if @is_by_approver {
      <small class="muted">
        "Discounts and overruns are under the partner who agreed the rates or the fee."
      </small>
    }
  </section>
}

fn columns(lens: Lens) -> List<Column> {
  [column("name", if lens == :worker { "Person" } else { "Partner" })]
    + LossKind.all.map(kind => column("lost.{kind.name}", Step.of(kind).label))
    + [
      column("total", "Total"),
      column("percent", if lens == :worker { "Of billed work" } else { "Of all losses" }),
    ]
}

view Cell(row: Person, field: Str) {
  match field {
    "name" => <Name name={row.name}/>
    "total" => <b data-tip={money(row.total)}>{short_money(row.total)}</b>
    "percent" => if row.percent is some(percent) { "{percent.to_fixed(1)}%" } else { "–" }
    else => {
      kind =
        LossKind.from_name(field.replace("lost.", "")) else panic("the other columns are losses")
      cents = row.lost.to(kind)
      <span
        class="heat step-{kind.name}"
        class.passed-over={is_passed_over(row.name) or is_other_loss_chosen(kind)}
        style.--heat="{percent_of(cents, @hottest)}%"
        data-tip={money(cents)}
      >
        if cents == 0 { "–" } else { {short_money(cents)} }
      </span>
    }
  }
}

view Name(name: Str) {
  <button
    class="plain person"
    aria-label="Filter by {name}"
    aria-pressed={is_chosen(name)}
    on.click={toggle(name)}
  >
    <Avatar name={name} aria-hidden="true"/>
    <span class="name pinned-name">{name}</span>
  </button>
}

fn is_chosen(name: Str) -> Bool {
  match @lens {
    :worker => dashboard.filter.choices.has(Choice { dimension: :person, name })
    :approver => dashboard.focus.approver == name
  }
}

fn is_passed_over(name: Str) -> Bool {
  match @lens {
    :worker => dashboard.filter.passes_over(Choice { dimension: :person, name })
    :approver => dashboard.focus.approver is some(chosen) and chosen != name
  }
}

fn is_other_loss_chosen(kind: LossKind) -> Bool {
  dashboard.focus.step?.role is some(:loss(chosen)) and chosen != kind
}

fn toggle(name: Str) {
  match @lens {
    :worker => dashboard.toggle(Choice { dimension: :person, name })
    :approver => dashboard.toggle_approver(name)
  }
}
