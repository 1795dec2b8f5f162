// Keeps this tab in step with the browser's storage, and so with the other tabs.
import storage
import widgets/toasts
import ../rules/changes { Places }
import ../rules/copies { Copies }
import ../rules/saved { Request, Saved }

// A slot whose save has failed keeps that value, and stops following the other tabs. So one slot
// only writes, and another says what the browser really has.
live writer = storage.slot("books", Saved {}, shows_notice: false)
live reader = storage.slot("books", Saved {}, shows_notice: false)
live stored = if @reader.is_unreadable { Saved {} } else { @reader.value }

pub var copies = Copies.of(@stored)

// What the browser has isn't saved books at all, and this tab has none of its own to show instead.
pub live is_damaged = @reader.is_unreadable and @copies.is_saved()

task follow_other_tabs {
  restart on @stored

  @copies.hear(@stored)
}

// Returns false if nothing was done. What can't be saved is still done, in this tab alone. Catching
// up can alter the books on show, so their `places` are only asked for after that.
pub fn save(request: Request, seen: Copies, places: fn() -> Places) -> Bool {
  catch_up()
  @copies.grant(request, seen, places()) catch _ {
    toasts.show("Another tab has changed the books, so that wasn't done.", kind: :warning)
    return false
  }

  if @copies.is_due() {
    @writer.set(@copies.shown)
    catch_up()
  }

  true
}

fn catch_up() {
  @reader.read_again()
  @copies.hear(@stored)
}
