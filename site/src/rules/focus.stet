// A filter picks the work, and a focus picks which of that work's money the charts measure.
import ./flow { Flow, LossKind }
import ./shares { Cents }
import ./steps { Step }
import ./trails { Trail }

// With no step, the charts measure all of the losses. With an approver, they measure only the
// losses which that partner approved.
pub data Focus { step: Step? = none, approver: Text? = none }

pub data Part { key step: Step, cents: Cents }

pub fn Focus.toggle_step(edit self, step: Step) {
  claim @step == if old @step == step { none } else { some(step) }
  claim if step.role is :loss(_) { @approver == old @approver } else { @approver is none }

  @step = if @step == step { none } else { step }
  if step.role is not :loss(_) { @approver = none }
}

// Only losses are approved, so an approver and any other kind of step displace each other.
pub fn Focus.toggle_approver(edit self, name: Str) {
  claim if old @approver == name { @approver is none } else { @approver == name }
  claim if (old @step)?.role is some(:loss(_)) { @step == old @step } else { @step is none }

  @approver = if @approver == name { none } else { name }
  if @step is some(step) and step.role is not :loss(_) { @step = none }
}

pub fn Focus.steps(self) -> List<Step> {
  claim result.all_distinct(step => step)
  claim every step: Step {
    result.has(step) == if @step is some(chosen) { step == chosen } else { step.role is :loss(_) }
  }

  if @step is some(step) { [step] } else { LossKind.all.map(kind => Step.of(kind)) }
}

pub fn Focus.title(self) -> Text {
  what = @step?.label else "All losses"
  if @approver is some(name) { "{what} approved by {name}" } else { what }
}

// How much of the money in focus is on this trail.
pub fn Focus.amount(self, trail: Trail) -> Cents {
  claim result == @steps().sum(step => @value_at(step, trail))

  @steps().sum(step => @amount_at(step, trail))
}

// An approver narrows only the losses.
pub spec fn Focus.value_at(self, step: Step, trail: Trail) -> Int {
  if step.role is :loss(kind) and @approver is some(name) {
    trail.approved(kind, name)
  } else {
    step.value_in(trail.flow)
  }
}

pub fn Focus.amount_at(self, step: Step, trail: Trail) -> Cents {
  claim result == @value_at(step, trail)

  :loss(kind) = step.role else return step.amount(trail.flow)
  trail.losses.sum(loss => if loss.kind == kind and loss.is_by(@approver) { loss.cents } else { 0 })
}

pub fn Focus.parts(self, trails: [Trail]) -> List<Part> {
  claim result.map(part => part.step) == @steps()
  claim every part in result {
    part.cents == trails.sum(trail => @value_at(part.step, trail))
  }

  @steps().map(step => Part { step, cents: trails.sum(trail => @amount_at(step, trail)) })
}

// What a rate is a percentage of. From the bill onward that's only the work that's been billed.
pub fn Focus.base(self, flow: Flow) -> Cents {
  // Unbilled work never makes a loss look smaller.
  claim result
    == flow.standard - if @step is some(:standard | :unbilled) { 0 } else { flow.unbilled }

  if @is_before_billing() { flow.standard } else { flow.billed_work() }
}

pub fn Focus.base_name(self) -> Text {
  if @is_before_billing() { "recorded work" } else { "billed work" }
}

fn Focus.is_before_billing(self) -> Bool { @step is some(:standard | :unbilled) }
