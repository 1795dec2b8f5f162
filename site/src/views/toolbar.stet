// The bar that stays at the top of the window, and says what the page is showing.
import icons { Icon }
import ../state/dashboard
import ./timeline { Timeline }
import ./unsaved { Unsaved }

pub view Toolbar() {
  <div class="top"><Controls/><Unsaved/></div>
}

view Controls() {
  <div class="toolbar">
    <div class="choices" role="group" aria-label="Filters" tabindex="-1">
      if dashboard.focus.step is some(step) {
        <Chip kind="Step" name={step.label} on.remove={dashboard.toggle_step(step)}/>
      }
      if dashboard.focus.approver is some(name) {
        <Chip kind="Approved by" name={name} on.remove={dashboard.toggle_approver(name)}/>
      }
      for choice in dashboard.filter.choices key "{choice.dimension.name} {choice.name}" {
        <Chip
          kind={choice.dimension.label}
          name={choice.name}
          on.remove={dashboard.toggle(choice)}
        />
      }
      if dashboard.is_narrowed {
        <button class="ghost small" on.click={dashboard.clear()}>"Clear all"</button>
      } else {
        <span class="muted">"Showing the whole firm. Choose any bar to narrow it down."</span>
      }
    </div>
    <Timeline/>
  </div>
}

view Chip(kind: Str, name: Str, on.remove) {
  <button class="small choice" aria-label="Remove {kind}: {name}" on.click={on.remove()}>
    <span><span class="kind">"{kind}: "</span>{name}</span>
    <Icon name={icons.x}/>
  </button>
}
