// A filter picks the work, and a focus picks which of that work's money the charts measure.
import ./flow { Flow, LossKind }
import ./shares { Cents }
import ./steps { Step }
import ./trails { Trail }

// With no step, the charts measure all of the losses.
pub data Focus { step: Step? = none }

pub data Part { key step: Step, cents: Cents }

pub fn Focus.toggle_step(edit self, step: Step) {
  @step = if @step == step { none } else { step }
}

pub fn Focus.steps(self) -> List<Step> {
  if @step is some(step) { [step] } else { LossKind.all.map(kind => Step.of(kind)) }
}

pub fn Focus.title(self) -> Text { @step?.label else "All losses" }

pub fn Focus.parts(self, trails: [Trail]) -> List<Part> {
  @steps().map(step => Part { step, cents: trails.sum(trail => step.amount(trail.flow)) })
}

// What a rate is a percentage of. From the bill onward that's only the work that's been billed.
pub fn Focus.base(self, flow: Flow) -> Cents {
  if @is_before_billing() { flow.standard } else { flow.billed_work() }
}

pub fn Focus.base_name(self) -> Text {
  if @is_before_billing() { "recorded work" } else { "billed work" }
}

fn Focus.is_before_billing(self) -> Bool { @step is some(:standard | :unbilled) }
