// The books that are open, which are the sample unless a sheet has been saved in this browser.
import storage
import widgets/toasts
import ../rules/books { Books }
import ../rules/saved { Request, Saved }
import ../rules/trials { amend }
import ../sample/year { sample_books }
import ../sheet/reading { read_books }

live slot = storage.slot("books", Saved {})
pub live current = @slot.value
pub live sheet = @current.sheet
live sheet_books = if @sheet is some(sheet) { readable_books(sheet.text) } else { none }
live original = @sheet_books else sample_books()
live amended = amend(@original, @added)

pub live added = @current.trials
pub live books = @amended.books
pub live misfits = @amended.misfits
pub live sheet_name = if @sheet_books is none { none } else { @sheet?.name }
pub live is_unreadable = @slot.is_unreadable or (@sheet is not none and @sheet_books is none)

// Returns false if nothing was done.
pub fn save(request: Request, seen: Saved) -> Bool {
  @slot.change(it => it.grant(request, seen)) catch _ {
    @slot.read_again()
    toasts.show("Another tab has changed the books, so that wasn't done.", kind: :warning)
    return false
  }

  true
}

// A sheet is checked before it's saved, so this is only none if the storage was changed by hand.
fn readable_books(text: Str) -> Books? {
  read_books(text) catch _ { return none }
}
