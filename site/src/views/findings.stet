import icons { Icon }
import ../rules/filters { Choice }
import ../rules/findings { Finding, findings }
import ../rules/steps { Step }
import ../state/dashboard

pub view Findings() {
  live found = findings(dashboard.trails)

  <section class="panel" id="findings">
    <header>
      <hgroup>
        <h2>"Where to look"</h2>
        <p>"The work that bears more than its share of each loss."</p>
      </hgroup>
    </header>
    <div class="findings" tabindex="-1">
      for finding in @found { <Lead finding={finding}/> }
      if @found.is_empty() { <p class="empty">"Nothing stands out in this work."</p> }
    </div>
  </section>
}

view Lead(finding: Finding) {
  live step = Step.of(finding.kind)

  <button
    class="plain finding step-{@step.name}"
    on.click={dashboard.look_at(@step, finding.choice)}
  >
    <span>
      <b>{subject(finding.choice)}</b>
      " bears "
      <b>"{finding.of_loss.to_fixed(0)}% of {@step.label.lower_ascii()}"</b>
      ", and is {finding.of_work.to_fixed(0)}% of the billed work."
    </span>
    <Icon name={icons.chevron_right}/>
  </button>
}

fn subject(choice: Choice) -> Text {
  match choice.dimension {
    :client => "Work for {choice.name}"
    :partner => "Work led by {choice.name}"
    :task => choice.name
    :seniority => "{choice.name} time"
    :person | :month => "{choice.name}'s time"
  }
}
