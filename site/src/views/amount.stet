import ../rules/figures { money }
import ../rules/shares { Cents }

// A table is easier to scan with dashes for its zeros.
pub view Amount(cents: Cents) {
  if cents == 0 { <span class="muted">"–"</span> } else { {money(cents)} }
}
