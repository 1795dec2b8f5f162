// The books that one tab shows, beside those that the browser has. They differ once a save fails.
import ./changes { Places }
import ./saved { Request, Saved }

// `known` is the latest of the stored books that this tab has shown, or has been told to replace.
pub type Copies { pub readonly shown: Saved, pub readonly stored: Saved, known: Saved }
  // A tab with nothing of its own to save keeps up with the others.
  claim if @shown == @known or @shown == @stored { @known == @stored }

pub fn Copies.of(stored: Saved) -> Copies { Copies { shown: stored, stored, known: stored } }

pub fn Copies.is_saved(self) -> Bool { @shown == @stored }

// This tab has unsaved work, and another has saved something that it hasn't shown.
pub fn Copies.has_clash(self) -> Bool {
  // A clash always has the warning to say so.
  claim if result { not @is_saved() }

  @known != @stored
}

// Whether what's on show should be written over what the browser has.
pub fn Copies.is_due(self) -> Bool {
  claim result == (@shown != @stored and @stored == @known)

  not @is_saved() and not @has_clash()
}

// Takes in what the browser now has, whichever tab saved it.
pub fn Copies.hear(edit self, stored: Saved) {
  claim @stored == stored

  // Unsaved work stays on show. Otherwise the tab shows what's stored.
  claim @shown == if (old self).is_saved() { stored } else { old @shown }

  // What another tab has saved is never taken as known until it's on show.
  claim @known == old @known or @known == @shown

  if @is_saved() { @shown = stored }
  @stored = stored
  if @shown == stored { @known = stored }
}

pub data Outdated {}

// `seen` is how things stood when the reader asked, and so what any question was about. `places`
// are those of the books on show.
pub fn Copies.grant(edit self, request: Request, seen: Copies, places: Places) fails Outdated {
  spec chooses_books = request is :open(_) | :keep(_)

  // If anything has altered since, nothing is done. So nobody loses a sheet or a change that the
  // reader hadn't seen, and a change only goes on the books that it was made for.
  claim succeeds == (old self == seen)
  claim if fails { self == old self }
  claim @stored == old @stored

  // The request is carried out on what was shown. If that takes back all of this tab's unsaved
  // work, the tab catches up with the other.
  claim if succeeds {
    any asked: Saved {
      saved.is_carried_out(old @shown, asked, request, places)
        and @shown == if asked == old @known and not chooses_books { @stored } else { asked }
    }
  }

  // No change or undo can be written over another tab's work, and choosing books always can.
  claim if (old self).has_clash() and not chooses_books { not @is_due() }
  claim if succeeds and (chooses_books or not (old self).has_clash()) { not @has_clash() }

  if self != seen { fail Outdated {} }
  @shown.carry_out(request, places)
  if request is :open(_) | :keep(_) { @known = @stored }
  if @shown == @known { @shown = @stored }
  if @shown == @stored { @known = @stored }
}
