// The books that are open, which are the sample unless a sheet has been saved in this browser.
import browser
import storage
import widgets/toasts
import ../rules/books { Books }
import ../rules/copies { Copies }
import ../rules/saved { Request, Saved, Sheet }
import ../rules/trials { partners }
import ../sample/year { sample_books }
import ../sheet/reading { read_books }
import ../sheet/unused { Unused, unused_cells }
import ../sheet/writing { write_books }

// A sheet is checked before it's saved, but a later version of the page may be stricter.
type Source = sample | own(books: Books, unused: List<Unused>) | unreadable(reason: Text)

// A slot whose save has failed keeps that value, and stops following the other tabs. So one slot
// only writes, and another says what the browser really has.
live writer = storage.slot("books", Saved {}, shows_notice: false)
live reader = storage.slot("books", Saved {}, shows_notice: false)
live in_browser = if @reader.is_unreadable { Saved {} } else { @reader.value }

pub var copies = Copies.of(@in_browser)

task follow_other_tabs {
  restart on @in_browser

  @copies.hear(@in_browser)
}

live current = @copies.shown
pub live sheet = @current.sheet
live source = source_for(@sheet)
live original = if @source is :own(books, _) { books } else { sample_books() }
live changed = @counted.applied_to(@original)

pub live sheet_name = if @source is :own(_, _) { @sheet?.name } else { none }
pub live unused: List<Unused> = if @source is :own(_, cells) { cells } else { [] }
pub live sheet_problem: Text? = if @source is :unreadable(reason) { reason } else { none }

pub live is_unreadable =
  (@reader.is_unreadable and @copies.is_saved()) or @sheet_problem is not none

// The sample only stands in for a sheet that can't be read, so it doesn't take the changes.
live counted = if @sheet_problem is none { @current } else { Saved {} }
pub live change_count = @counted.change_count()
pub live books = @changed.books
pub live approvers = partners(@books)
pub live misfits = @changed.misfits
pub live bills_left_out = @changed.raised.left_out
live places = @changed.raised.places

pub fn is_raised(bill: Str) -> Bool { @places.has(bill) }

pub fn change_count_on(bill: Str) -> Int { @counted.change_count_on(bill, @places) }

// Returns false if nothing was done. What can't be saved is still done, in this tab alone.
pub fn save(request: Request, seen: Copies) -> Bool {
  catch_up()
  @copies.grant(request, seen, @places) catch _ {
    toasts.show("Another tab has changed the books, so that wasn't done.", kind: :warning)
    return false
  }

  if @copies.is_due() {
    @writer.set(@copies.shown)
    catch_up()
  }

  true
}

fn catch_up() {
  @reader.read_again()
  @copies.hear(@in_browser)
}

pub fn download() { Files.download(File([write_books(@books)], "books.csv")) }

fn source_for(chosen: Sheet?) -> Source {
  file = chosen else return :sample
  (Source.own(read_books(file.text), unused_cells(file.text))) catch problem {
    :unreadable("{file.name}: {problem.message}")
  }
}
