// The form for trying a cut or a payment on a bill.
import ../rules/events { Action, largest_cut, total_owed }
import ../rules/figures { money }
import ../rules/previews { Preview }
import ../rules/trails { Trail }
import ../state/library

pub table Kind | label: Str    | hint: Str {
  general_cut  | "General cut" | "It's shared among the entries, in proportion to what's owed on each."
  aimed_cut    | "Entry cut"   | "It stays on the one entry that you choose, up to the amount in the list."
  payment      | "Payment"     | "It's shared in proportion. Whatever is left stays owed, and isn't lost."
  write_off    | "Write-off"   | "It gives up on money that was billed, and is shared in proportion."
}

pub data Answers { kind: Kind = :general_cut, entry: Text, approver: Text, amount: Text = "" }

pub fn Answers.action(self) -> Action {
  match @kind {
    :general_cut => :general_cut(@approver)
    :aimed_cut => :aimed_cut(@entry, @approver)
    :payment => :payment
    :write_off => :write_off(@approver)
  }
}

pub view ChangeForm(edit answers: Answers, lines: [Trail], preview: Preview, on.add) {
  live owed = total_owed(lines)

  <form class="form-bar" on.submit={on.add()}>
    <label>
      "Try a change"
      <select value={edit @answers.kind}>
        for kind in Kind.all { <option value={kind.name}>{kind.label}</option> }
      </select>
    </label>
    if @answers.kind == :aimed_cut {
      <label>
        "Entry to cut"
        <select value={edit @answers.entry}>
          for line in lines key line.entry.id {
            <option value={line.entry.id}>
              "{line.entry.id}, {line.entry.person}, {money(largest_cut(line, @owed))}"
            </option>
          }
        </select>
      </label>
    }
    if @answers.kind != :payment {
      <label>
        "Approved by"
        <select value={edit @answers.approver}>
          for name in library.approvers { <option value={name}>{name}</option> }
        </select>
      </label>
    }
    <label>
      "Amount"
      <input
        inputmode="decimal"
        autocomplete="off"
        placeholder="$0.00"
        aria-describedby="change-hint"
        value={edit @answers.amount}
      />
    </label>
    <button class="primary" disabled={preview is not :ready(_, _, _)}>"Add to the bill"</button>
    <small
      id="change-hint"
      role="status"
      class={if preview is :refused(_) { "danger" } else { "muted" }}
    >
      match preview {
        :refused(reason) => "{reason}"
        :ready(_, _, moved)
          if moved
            > 0 => "{money(moved)} of cash will move from {@answers.entry} to the bill's other entries."
        else => "{@answers.kind.hint}"
      }
    </small>
  </form>
}
