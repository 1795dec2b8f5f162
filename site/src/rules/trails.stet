// A trail follows one time entry from its standard value to cash.
import ./entries { Entry }
import ./flow { Flow, LossKind }
import ./shares { Cents }

pub data Loss { kind: LossKind, approver: Text, cents: Cents }

// With no approver, any loss counts.
pub fn Loss.is_by(self, approver: Text?) -> Bool {
  claim result == if approver is some(name) { name == @approver } else { true }

  approver is none or approver == @approver
}

pub type Trail {
  pub readonly entry: Entry,
  pub readonly bill: Text?,
  pub readonly flow: Flow,
  pub readonly losses: List<Loss> = [],
}
  claim @flow.standard == @entry.standard_value()
  // Unbilled work keeps all of its value, and none of it is lost.
  claim if @bill is none { @flow.unbilled == @flow.standard and @flow.lost.sum() == 0 }
  claim if @bill is not none { @flow.unbilled == 0 }
  // Every cent that's lost was approved by someone.
  claim every kind: LossKind {
    @flow.lost.to(kind) == @losses.sum(loss => if loss.kind == kind { loss.cents } else { 0 })
  }

// What's been lost at this step with this partner's approval.
pub spec fn Trail.approved(self, kind: LossKind, approver: Str) -> Int {
  @losses.sum(loss => if loss.kind == kind and loss.approver == approver { loss.cents } else { 0 })
}

pub fn Trail.unbilled(entry: Entry) -> Trail {
  Trail { entry, bill: none, flow: Flow.of_unbilled(entry.standard_value()) }
}

// The entry starts out owed at its standard value.
pub fn Trail.billed(entry: Entry, bill: Str) -> Trail {
  Trail { entry, bill, flow: Flow.of_billed(entry.standard_value()) }
}

pub fn Trail.lose(edit self, loss: Loss) {
  proved require loss.cents <= @flow.owed and @bill is not none

  if loss.cents == 0 { return }
  @flow.lose(loss.kind, loss.cents)
  @losses.push(loss)
}

pub fn Trail.add_gain(edit self, cents: Cents) {
  proved require @bill is not none

  @flow.add_gain(cents)
}

pub fn Trail.collect(edit self, cents: Cents) {
  proved require cents <= @flow.owed

  @flow.collect(cents)
}

pub fn Trail.release(edit self, cents: Cents) {
  proved require cents <= @flow.cash

  @flow.release(cents)
}
