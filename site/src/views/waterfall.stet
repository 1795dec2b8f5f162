import ../rules/figures { money, percent_of, short_money }
import ../rules/shares { Cents }
import ../rules/steps { Bar, Step, waterfall }
import ../state/dashboard

pub view Waterfall() {
  live bars = waterfall(dashboard.flow)
  live peak = @bars.map(bar => bar.to).max() else 0

  <section class="panel">
    <header>
      <hgroup>
        <h2>"From standard value to cash"</h2>
        <p class="caption">
          if dashboard.focus.approver is some(name) {
            "The bars show everyone's losses. The tag on each is the part that {name} approved."
          } else if dashboard.focus.step is some(step) {
            <b>"{step.label}: {money(step.amount(dashboard.flow))}. "</b>
            {step.meaning()}
          } else {
            "Choose a step to see whose work is in it. Hatched bars are still to come, and aren't losses."
          }
        </p>
      </hgroup>
    </header>
    <div class="waterfall">
      for bar in @bars { <Column bar={bar} peak={@peak}/> }
    </div>
  </section>
}

// The style sheet places the bar, so that it can turn the chart on its side for a phone.
view Column(bar: Bar, peak: Int) {
  live cents = bar.step.amount(dashboard.flow)
  live approver = if bar.step.role is :loss(_) { dashboard.focus.approver } else { none }
  live approved = dashboard.trails.sum(trail => dashboard.focus.amount_at(bar.step, trail))
  live exact = if @approver is some(name) {
    "{money(@cents)}, of which {name} approved {money(@approved)}"
  } else {
    money(@cents)
  }

  <button
    class="plain column step-{bar.step.name}"
    aria-label="{bar.step.label}: {@exact}"
    aria-pressed={dashboard.focus.step == bar.step}
    data-tip="{@exact}. {bar.step.meaning()}"
    style.--low="{percent_of(min(bar.from, bar.to), peak)}%"
    style.--size="{percent_of(@cents, peak)}%"
    style.--level="{percent_of(bar.to, peak)}%"
    on.click={dashboard.toggle_step(bar.step)}
  >
    <span class="plot">
      <span class="remaining"></span>
      <span class="bar" class.zero={@cents == 0}></span>
      <span class="figure">{signed(bar.step, @cents)}</span>
      if @approver is not none { <span class="approved">{short_money(@approved)}</span> }
    </span>
    <span class="name">{bar.step.label}</span>
  </button>
}

fn signed(step: Step, cents: Cents) -> Text {
  match step.role {
    :loss(_) if cents > 0 => "−{short_money(cents)}"
    :gain if cents > 0 => "+{short_money(cents)}"
    else => short_money(cents)
  }
}
