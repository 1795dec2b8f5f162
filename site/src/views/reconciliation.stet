// The sum that every view of the books has to satisfy, written out to the cent.
import ../rules/figures { money, percent, short_money }
import ../rules/flow { Flow }
import ../rules/shares { Cents }

pub view Reconciliation(flow: Flow, entry_count: Int) {
  <dl class="reconciliation" aria-label="Reconciliation">
    <Term sign="" label="Recorded value" cents={flow.standard} tone="step-standard">
      "{entry_count.with_noun("time entry", "time entries")}"
    </Term>
    <Term sign="+" label="Fixed-fee gains" cents={flow.gain} tone="step-gain">
      "Fees above the work's value"
    </Term>
    <Term sign="−" label="Lost" cents={flow.lost.total()} tone="step-aimed_cut">
      "{percent(flow.lost.total(), flow.billed_work())} of billed work"
    </Term>
    <Term sign="−" label="Outstanding" cents={flow.outstanding()} tone="step-owed">
      "{short_money(flow.unbilled)} unbilled, {short_money(flow.owed)} unpaid"
    </Term>
    <Term sign="=" label="Cash" cents={flow.cash} tone="step-cash">
      "{percent(flow.cash, flow.standard)} of recorded value"
    </Term>
  </dl>
}

view Term(sign: Str, label: Str, cents: Cents, tone: Literal, children: view()) {
  <div class={tone}>
    <dt>
      if not sign.is_empty() { <span class="sign">{sign}</span> }
      <span class="swatch"></span>
      {label}
    </dt>
    <dd class="sum">{money(cents)}</dd>
    <dd class="aside">children()</dd>
  </div>
}
