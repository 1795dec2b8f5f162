import ../rules/figures { long_month, percent_of, short_money, short_month }
import ../rules/flow { Flow }
import ../rules/months { Month, months_of_work, outcomes }
import ../state/dashboard
import ./legend { Legend }

pub view Months() {
  live columns = months_of_work(dashboard.all_trails, dashboard.filter)
  live tallest = @columns.map(month => month.height()).max() else 0
  live spans_years = @columns.first()?.month.year != @columns.last()?.month.year

  <section class="panel" id="months">
    <header>
      <hgroup>
        <h2>"What became of each month"</h2>
        <p>"By the month in which the work was done."</p>
      </hgroup>
    </header>
    <div class="months">
      for month in @columns {
        <Column month={month} tallest={@tallest} shows_year={@spans_years}/>
      }
      if @columns.is_empty() { <p class="muted">"No work matches."</p> }
    </div>
    <Legend steps={outcomes}/>
  </section>
}

view Column(month: Month, tallest: Int, shows_year: Bool) {
  <button
    class="plain month"
    class.passed-over={dashboard.filter.passes_over(month.choice())}
    aria-label={long_month(month.month)}
    aria-pressed={dashboard.filter.choices.has(month.choice())}
    data-tip={summary(month.flow)}
    on.click={dashboard.toggle(month.choice())}
  >
    <span class="pile">
      for step in outcomes {
        <span
          class="step-{step.name}"
          style.height="{percent_of(step.amount(month.flow), tallest)}%"
        ></span>
      }
      <b>{short_money(month.height())}</b>
    </span>
    <span class="name">
      {short_month(month.month)} if shows_year { <br/> "{month.month.year}" }
    </span>
  </button>
}

fn summary(flow: Flow) -> Text {
  outstanding = short_money(flow.outstanding())
  "{short_money(flow.cash)} cash, {outstanding} outstanding, {short_money(flow.lost.total())} lost"
}
