// The books that are open, which are the sample unless a sheet has been saved in this browser.
import json { Json }
import storage
import ../rules/books { Books }
import ../sample/year { sample_books }
import ../sheet/reading { read_books }

pub data Sheet is Json { name: Text, text: Text }
pub data Saved is Json { sheet: Sheet? = none }

live saved = storage.slot("books", Saved {})
live sheet = @saved.value.sheet
live sheet_books = if @sheet is some(sheet) { readable_books(sheet.text) } else { none }

pub live books = @sheet_books else sample_books()
pub live sheet_name = if @sheet_books is none { none } else { @sheet?.name }

// A sheet is checked before it's saved, so this is only none if the storage was changed by hand.
fn readable_books(text: Str) -> Books? {
  read_books(text) catch _ { return none }
}
