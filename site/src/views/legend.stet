import ../rules/steps { Step }

pub view Legend(steps: [Step]) {
  <ul class="legend" aria-label="Legend">
    for step in steps {
      <li class="step-{step.name}"><span class="swatch"></span>{step.label}</li>
    }
  </ul>
}
