// The steps of the waterfall, from standard value to cash.
import ./flow { Flow, LossKind }
import ./shares { Cents }

// Money that's `pending` hasn't arrived, but hasn't been lost either.
pub type Role = total | pending | gain | loss(LossKind)

pub table Step | label: Str           | role: Role {
  standard     | "Standard value"     | :total
  unbilled     | "Not yet billed"     | :pending
  discount     | "Rate discounts"     | :loss(:discount)
  overrun      | "Fixed-fee overruns" | :loss(:overrun)
  gain         | "Fixed-fee gains"    | :gain
  aimed_cut    | "Entry cuts"         | :loss(:aimed_cut)
  general_cut  | "General cuts"       | :loss(:general_cut)
  billed       | "Billed"             | :total
  write_off    | "Write-offs"         | :loss(:write_off)
  owed         | "Awaiting payment"   | :pending
  cash         | "Cash"               | :total
}

pub fn Step.meaning(self) -> Text {
  match self {
    :standard => "All recorded time, at the firm's own rates."
    :unbilled => "Work that isn't on a bill yet. None of it counts as lost."
    :discount => "The gap between the firm's rates and those agreed with the client."
    :overrun => "Work that a fixed fee didn't cover."
    :gain => "Fixed fees that came to more than the work was worth."
    :aimed_cut => "Cuts aimed at one time entry, which stay on that entry."
    :general_cut => "Cuts to a whole bill, shared in proportion among its entries."
    :billed => "What clients were asked to pay, after discounts and cuts."
    :write_off => "Billed, left unpaid, and given up on."
    :owed => "Billed and still owed. None of it counts as lost."
    :cash => "Payments that have arrived."
  }
}

pub fn Step.of(kind: LossKind) -> Step {
  claim result.role == :loss(kind)

  match kind {
    :discount => :discount
    :overrun => :overrun
    :aimed_cut => :aimed_cut
    :general_cut => :general_cut
    :write_off => :write_off
  }
}

// What the step stands for. The amount billed is worked out from the steps that come before it.
pub spec fn Step.value_in(self, flow: Flow) -> Int {
  match self {
    :standard => flow.standard
    :unbilled => flow.unbilled
    :gain => flow.gain
    :billed => flow.standard + flow.gain - flow.unbilled - (flow.lost.sum() - flow.lost.write_off)
    :owed => flow.owed
    :cash => flow.cash
    :discount => flow.lost.discount
    :overrun => flow.lost.overrun
    :aimed_cut => flow.lost.aimed_cut
    :general_cut => flow.lost.general_cut
    :write_off => flow.lost.write_off
  }
}

pub fn Step.amount(self, flow: Flow) -> Cents {
  claim result == @value_in(flow)
  claim if @role is :loss(kind) { result == flow.lost.to(kind) }

  match self {
    :standard => flow.standard
    :unbilled => flow.unbilled
    :discount => flow.lost.discount
    :overrun => flow.lost.overrun
    :gain => flow.gain
    :aimed_cut => flow.lost.aimed_cut
    :general_cut => flow.lost.general_cut
    :billed => flow.billed()
    :write_off => flow.lost.write_off
    :owed => flow.owed
    :cash => flow.cash
  }
}

// `from` and `to` are heights in cents.
pub data Bar { key step: Step, from: Int, to: Int }

pub fn waterfall(flow: Flow) -> List<Bar> {
  claim result.map(bar => bar.step) == Step.all

  // A total stands on the ground, a gain goes up, and anything else goes down.
  claim every bar in result {
    match bar.step.role {
      :total => bar.from == 0 and bar.to == bar.step.value_in(flow)
      :gain => bar.to - bar.from == bar.step.value_in(flow)
      :pending | :loss(_) => bar.from - bar.to == bar.step.value_in(flow)
    }
  }

  // The bars join up, so the steps lead exactly to what was billed, and then to the cash.
  claim every i in 1..result.size {
    result[i - 1].to == if result[i].step.role == :total { result[i].to } else { result[i].from }
  }

  var level: Int = flow.standard
  [
    whole(:standard, flow),
    down(:unbilled, flow, edit level),
    down(:discount, flow, edit level),
    down(:overrun, flow, edit level),
    up(:gain, flow, edit level),
    down(:aimed_cut, flow, edit level),
    down(:general_cut, flow, edit level),
    whole(:billed, flow),
    down(:write_off, flow, edit level),
    down(:owed, flow, edit level),
    whole(:cash, flow),
  ]
}

fn whole(step: Step, flow: Flow) -> Bar { Bar { step, from: 0, to: step.amount(flow) } }

fn up(step: Step, flow: Flow, edit level: Int) -> Bar {
  from = level
  level += step.amount(flow)
  Bar { step, from, to: level }
}

fn down(step: Step, flow: Flow, edit level: Int) -> Bar {
  from = level
  level -= step.amount(flow)
  Bar { step, from, to: level }
}
