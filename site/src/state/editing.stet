// When the books on show can take a change, and how a view asks for one.
import ../rules/copies { Copies }
import ../rules/saved { Request }
import ./calendar
import ./library
import ./saving

// What stops a change from being added to a bill, or undone there, and a bill from being raised.
// Each view words the reason in its own way.
pub type Lock = unlocked | unreadable_sheet | past

pub live lock: Lock = if library.sheet_problem is not none {
  :unreadable_sheet
} else if not calendar.is_at_end {
  :past
} else {
  :unlocked
}

// `seen` is `saving.copies` as it was when the reader asked. Returns false if nothing was done.
pub fn submit(request: Request, seen: Copies) -> Bool {
  saving.save(request, seen, () => library.places)
}
