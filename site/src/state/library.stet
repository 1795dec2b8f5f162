// Works out the books on show: the reader's sheet, or else the sample, with their changes on top.
import browser
import ../rules/books { Books }
import ../rules/saved { Saved, Sheet }
import ../sample/year { sample_books }
import ../sheet/reading { read_books }
import ../sheet/unused { Unused, unused_cells }
import ../sheet/writing { write_books }
import ./saving

// A sheet is checked before it's saved, but a later version of the page may be stricter.
type Source = sample | own(books: Books, unused: List<Unused>) | unreadable(reason: Text)

pub live sheet = saving.copies.shown.sheet
live source = source_for(@sheet)
pub live sheet_name = if @source is :own(_, _) { @sheet?.name } else { none }
pub live unused: List<Unused> = if @source is :own(_, cells) { cells } else { [] }
pub live sheet_problem: Text? = if @source is :unreadable(reason) { reason } else { none }

// The sample only stands in for a sheet that can't be read, so it doesn't take that one's changes.
live books_as_opened = if @source is :own(books, _) { books } else { sample_books() }
live your_changes = if @source is :unreadable(_) { Saved {} } else { saving.copies.shown }
live amended = @your_changes.applied_to(@books_as_opened)

pub live books = @amended.books
pub live approvers = @books.partners()
pub live change_count = @your_changes.change_count()
pub live misfits = @amended.misfits
pub live bills_left_out = @amended.left_out
pub live places = @amended.places

pub fn is_raised(bill: Str) -> Bool { @places.has(bill) }

pub fn change_count_on(bill: Str) -> Int { @your_changes.change_count_on(bill, @places) }

pub fn download() { Files.download(File([write_books(@books)], "books.csv")) }

fn source_for(chosen: Sheet?) -> Source {
  file = chosen else return :sample
  (Source.own(read_books(file.text), unused_cells(file.text))) catch problem {
    :unreadable("{file.name}: {problem.message}")
  }
}
