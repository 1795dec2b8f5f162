// What has become of the work that was done in each month.
import time { YearMonth }
import ./filters { Choice, Filter }
import ./flow { Flow }
import ./shares { Cents }
import ./steps { Step }
import ./totals { by_group, total }
import ./trails { Trail }

// Every cent ends at one of these steps. They're stacked in this order, from the bottom.
pub const outcomes: List<Step> = [
  :cash, :owed, :unbilled, :write_off, :general_cut, :aimed_cut, :overrun, :discount,
]

pub data Month { key name: Text, month: YearMonth, flow: Flow }

pub fn Month.height(self) -> Cents { @flow.standard + @flow.gain }

pub fn Month.choice(self) -> Choice { Choice { dimension: :month, name: @name } }

pub fn months_of_work(trails: [Trail], filter: Filter) -> List<Month> {
  by_group(filter.without(:month).select(trails), :month)
    .map((name, work) => Month { name, month: work[0].entry.date.year_month(), flow: total(work) })
    .sorted_by(it => it.month)
}
