// A draft's entries, each with its tick and what it would be billed at, and their totals.
import fields
import extra/data_table { Column, column }
import ../rules/drafts { Draft }
import ../rules/entries { Entry }
import ../rules/figures { money, short_date, two_places }
import ../rules/steps { Step }
import ../rules/totals { total }
import ../state/calendar
import ./amount { Amount }
import ./pager { Pager }

const first_page = data_table.Query { page_size: 100 }

// `at` is the entry's place in the draft.
data Row { id: Text, at: Int }

Row is fields.Fields

pub view DraftLines(edit draft: Draft) {
  var query = first_page
  live ticked = @draft.ticked()
  live lines = @draft.priced(calendar.day)
  live flows = Map.of(@lines, line => (line.entry.id, line.flow))
  live totals = total(@lines)
  live adjustments: List<Step> = if @draft.pricing == :hourly {
    [:discount]
  } else {
    [:overrun, :gain]
  }

  live rows = List.filled_by(@draft.work.size, at => Row { id: @draft.work[at].id, at })
  live table =
    data_table.table(@rows, row => row.id, columns(@adjustments), @query, on.query: @query = value)

  <dl class="totals" aria-label="Totals">
    <div>
      <dt>{heading(:standard)}</dt>
      <dd>{money(@ticked.sum(entry => entry.standard_value()))}</dd>
    </div>
    for step in @adjustments + [Step.owed] {
      <div>
        <dt>{heading(step)}</dt>
        <dd>
          if @lines.is_empty() { "–" } else { {money(step.amount(@totals))} }
        </dd>
      </div>
    }
  </dl>
  <div class="row ticks">
    <span>
      "{@ticked.size.with_commas()} of {@draft.work.size.with_noun("entry", "entries")} ticked"
    </span>
    <div class="row end">
      <button class="small" on.click={@draft.tick_all(true)}>"Tick all"</button>
      <button class="small" on.click={@draft.tick_all(false)}>"Untick all"</button>
    </div>
  </div>
  <div id="draft-lines">
    <data_table.Table table={@table} label="Entries in this draft" class="lines">
      view cell(row, field) {
        entry = @draft.work.get(row.at) else return
        is_ticked = not @draft.held_back.has(row.id)
        match Step.from_name(field) {
          none => <Tick entry={entry} is_ticked={is_ticked} on.tick={@draft.tick(row.id, value)}/>
          some(:standard) => <span class.muted={not is_ticked}>
            {money(entry.standard_value())}
          </span>
          some(step) => if @flows.get(row.id) is some(flow) {
            if step == :owed {
              <b>{money(flow.owed)}</b>
            } else {
              <Amount cents={step.amount(flow)}/>
            }
          } else if step == :owed and not is_ticked {
            <span class="muted">"Held back"</span>
          }
        }
      }
    </data_table.Table>
    <Pager table={@table} label="Pages of entries" usual_size={first_page.page_size}/>
  </div>
}

view Tick(entry: Entry, is_ticked: Bool, on.tick: Bool) {
  <label class="tick">
    <input
      type="checkbox"
      aria-label="Bill {entry.id}, {entry.person}"
      checked={is_ticked}
      on.change={on.tick(checked)}
    />
    <span class="who">
      "{entry.person} "
      <small class="muted">
        "{entry.id} · {short_date(entry.date)} · {two_places(entry.time)} h · {entry.task}"
      </small>
    </span>
  </label>
}

// Until the bill is raised, what would be owed is its price.
fn heading(step: Step) -> Text {
  match step {
    :discount => "Discount"
    :overrun => "Overrun"
    :gain => "Gain"
    :owed => "Price"
    else => step.label
  }
}

fn columns(adjustments: [Step]) -> List<Column> {
  steps = [Step.standard] + adjustments + [Step.owed]
  [column("id", "Entry", sortable: false)]
    + steps.map(step => column(step.name, heading(step), numeric: true, has_data: false))
}
