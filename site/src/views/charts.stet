// The four bar charts. Each bar is a button that filters the rest of the page.
import ../rules/breakdowns { Group, Scale, breakdown, ranked }
import ../rules/figures { money, percent, short_money }
import ../rules/filters { Choice, Dimension }
import ../state/dashboard
import ./legend { Legend }

const charted: List<Dimension> = [:client, :partner, :task, :seniority]

pub view Charts() {
  var scale = Scale.dollars

  <section class="panel" id="charts">
    <header>
      <hgroup>
        <h2>{dashboard.focus.title()}</h2>
        <p>
          "Choose bars to filter the page. Percentages are of each one's own {dashboard.focus.base_name()}, at standard value."
        </p>
      </hgroup>
      <div class="segmented" role="group" aria-label="Rank by">
        for option in Scale.all {
          <button aria-pressed={option == @scale} on.click={@scale = option}>{option.label}</button>
        }
      </div>
    </header>
    <div class="charts">
      for dimension in charted { <Chart dimension={dimension} scale={@scale}/> }
    </div>
    <Legend steps={dashboard.focus.steps()}/>
  </section>
}

view Chart(dimension: Dimension, scale: Scale) {
  live groups = breakdown(dashboard.all_trails, dashboard.filter, dimension, dashboard.focus)
  live rows = ranked(@groups, scale)
  live longest = @rows.first()?.length(scale) else 0.0

  <div class="by-{dimension.name}">
    <h3>
      "By {dimension.name}" if dimension == :partner { " in charge" }
    </h3>
    <div class="rows">
      for group in @rows {
        <Row dimension={dimension} group={group} scale={scale} longest={@longest}/>
      }
    </div>
    if @rows.is_empty() { <p class="muted">"No work matches."</p> }
  </div>
}

view Row(dimension: Dimension, group: Group, scale: Scale, longest: F64) {
  live choice = Choice { dimension, name: group.name }

  <button
    class="plain group"
    class.passed-over={dashboard.filter.passes_over(@choice)}
    aria-pressed={dashboard.filter.choices.has(@choice)}
    data-tip="{money(group.cents())}, on {money(group.base)} of {dashboard.focus.base_name()}"
    on.click={dashboard.toggle(@choice)}
  >
    <span class="name">{group.name}</span>
    " " <b>{short_money(group.cents())}</b>
    " "
    <span class="rate">
      if group.base == 0 { "–" } else { {percent(group.cents(), group.base)} }
    </span>
    <span class="track">
      for part in group.parts {
        width = if longest > 0.0 {
          100.0 * group.length_of(part.cents, scale) / longest
        } else {
          0.0
        }
        <span class="step-{part.step.name}" style.width="{width}%"></span>
      }
    </span>
  </button>
}
