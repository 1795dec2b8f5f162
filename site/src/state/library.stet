// The books that are open, which are the sample unless a sheet has been saved in this browser.
import json { Json }
import storage
import ../rules/books { Books }
import ../rules/trials { Trial, amend }
import ../sample/year { sample_books }
import ../sheet/reading { read_books }

pub data Sheet is Json { name: Text, text: Text }
pub data Saved is Json { sheet: Sheet? = none, trials: List<Trial> = [] }

live saved = storage.slot("books", Saved {})
pub live sheet = @saved.value.sheet
live sheet_books = if @sheet is some(sheet) { readable_books(sheet.text) } else { none }
live original = @sheet_books else sample_books()
live amended = amend(@original, @added)

pub live added = @saved.value.trials
pub live books = @amended.books
pub live misfits = @amended.misfits
pub live sheet_name = if @sheet_books is none { none } else { @sheet?.name }
pub live is_unreadable = @saved.is_unreadable or (@sheet is not none and @sheet_books is none)

// With none, it goes back to the sample.
pub fn open(chosen: Sheet?) { @saved.set(Saved { sheet: chosen }) }

pub fn add(trial: Trial) { @saved.change(it => it.trials.push(trial)) }

pub fn undo_last(bill: Str) {
  @saved.change(it => {
    if it.trials.find_last_where(trial => trial.bill == bill) is some(at) {
      _ = it.trials.remove(at)
    }
  })
}

pub fn undo_all() { @saved.change(it => it.trials.clear()) }

// A sheet is checked before it's saved, so this is only none if the storage was changed by hand.
fn readable_books(text: Str) -> Books? {
  read_books(text) catch _ { return none }
}
