// What has become of the work that was done in each month.
import time { YearMonth }
import ./filters { Choice, Dimension, Filter }
import ./flow { Flow }
import ./shares { Cents }
import ./steps { Step }
import ./totals { by_group, total }
import ./trails { Trail }

// Every cent ends at one of these steps. They're stacked in this order, from the bottom.
pub const outcomes: List<Step> = [
  :cash, :owed, :unbilled, :write_off, :general_cut, :aimed_cut, :overrun, :discount,
]

pub data Month { key name: Text, month: YearMonth, flow: Flow }

pub fn Month.height(self) -> Cents {
  // The stack is exactly this tall.
  claim result == outcomes.sum(step => step.value_in(@flow))

  @flow.standard + @flow.gain
}

pub fn Month.choice(self) -> Choice { Choice { dimension: :month, name: @name } }

pub fn months_of_work(trails: [Trail], filter: Filter) -> List<Month> {
  spec charted = filter.without(:month).select(trails)

  // Each month has just the work that was done in it, and no month's work is left out.
  claim every month in result {
    work = charted.filter(trail => Dimension.month.of(trail.entry) == month.name)
    totals.adds_up(month.flow, work.map(trail => trail.flow))
  }

  claim result.sum(month => month.flow.standard) == charted.sum(trail => trail.flow.standard)
  claim every i in 1..result.size { result[i - 1].month <= result[i].month }

  groups = by_group(filter.without(:month).select(trails), :month)
  months = groups.map((name, work) => Month {
    name,
    month: work[0].entry.date.year_month(),
    flow: total(work),
  })

  proof totals.rows_add_up(
    charted,
    :month,
    groups,
    trail => trail.flow.standard,
    months,
    month => month.flow.standard,
  )
  months.sorted_by(it => it.month)
}
