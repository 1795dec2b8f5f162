// Where the value of some work has gone. Each sum that the page shows is read from a Flow.
import fields
import ./shares { Cents }

pub type LossKind = discount | overrun | aimed_cut | general_cut | write_off

pub data Losses {
  discount: Cents = 0,
  overrun: Cents = 0,
  aimed_cut: Cents = 0,
  general_cut: Cents = 0,
  write_off: Cents = 0,
}

pub Losses is fields.Fields

pub fn Losses.to(self, kind: LossKind) -> Cents {
  match kind {
    :discount => @discount
    :overrun => @overrun
    :aimed_cut => @aimed_cut
    :general_cut => @general_cut
    :write_off => @write_off
  }
}

// The total as claims state it, where a sum can't overflow.
pub spec fn Losses.sum(self) -> Int {
  @discount + @overrun + @aimed_cut + @general_cut + @write_off
}

pub fn Losses.total(self) -> Cents {
  claim result == @sum()

  @discount + @overrun + @aimed_cut + @general_cut + @write_off
}

pub fn Losses.add(edit self, kind: LossKind, cents: Cents) {
  claim every other: LossKind {
    @to(other) == old @to(other) + if other == kind { cents } else { 0 }
  }

  match kind {
    :discount => @discount += cents
    :overrun => @overrun += cents
    :aimed_cut => @aimed_cut += cents
    :general_cut => @general_cut += cents
    :write_off => @write_off += cents
  }
}

fn Losses.plus(self, other: Losses) -> Losses {
  Losses {
    discount: @discount + other.discount,
    overrun: @overrun + other.overrun,
    aimed_cut: @aimed_cut + other.aimed_cut,
    general_cut: @general_cut + other.general_cut,
    write_off: @write_off + other.write_off,
  }
}

pub type Flow {
  pub readonly standard: Cents = 0,
  pub readonly gain: Cents = 0,
  pub readonly lost: Losses = Losses {},
  pub readonly unbilled: Cents = 0,
  pub readonly owed: Cents = 0,
  pub readonly cash: Cents = 0,
}
  // It reconciles with the recorded value to the cent.
  claim @standard + @gain == @lost.sum() + @unbilled + @owed + @cash
  claim @unbilled <= @standard

pub fn Flow.empty() -> Flow { Flow {} }

pub fn Flow.of_unbilled(standard: Cents) -> Flow { Flow { standard, unbilled: standard } }

pub fn Flow.of_billed(standard: Cents) -> Flow { Flow { standard, owed: standard } }

// The standard value of the work that's on a bill. Losses are measured against this, since unbilled
// work would flatter whoever is slowest to bill.
pub fn Flow.billed_work(self) -> Cents { @standard - @unbilled }

// What clients were asked to pay, after discounts and cuts.
pub fn Flow.billed(self) -> Cents { @lost.write_off + @owed + @cash }

pub fn Flow.outstanding(self) -> Cents { @unbilled + @owed }

pub fn Flow.lose(edit self, kind: LossKind, cents: Cents) {
  proved require cents <= @owed

  @owed -= cents
  @lost.add(kind, cents)
}

pub fn Flow.add_gain(edit self, cents: Cents) {
  @owed += cents
  @gain += cents
}

pub fn Flow.collect(edit self, cents: Cents) {
  proved require cents <= @owed

  @owed -= cents
  @cash += cents
}

// Gives up cash that was collected, so that much is owed again.
pub fn Flow.release(edit self, cents: Cents) {
  proved require cents <= @cash

  @cash -= cents
  @owed += cents
}

pub fn Flow.plus(self, other: Flow) -> Flow {
  Flow {
    standard: @standard + other.standard,
    gain: @gain + other.gain,
    lost: @lost.plus(other.lost),
    unbilled: @unbilled + other.unbilled,
    owed: @owed + other.owed,
    cash: @cash + other.cash,
  }
}
