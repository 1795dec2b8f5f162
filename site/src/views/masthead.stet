// The page's title, and the buttons that open and download books.
import browser
import icons { Icon }
import uploads { FileButton }
import widgets/dialog
import widgets/toasts
import ../rules/copies { Copies }
import ../rules/saved { Sheet }
import ../sheet/reading { read_books }
import ../state/editing
import ../state/library
import ../state/saving

pub view Masthead() {
  <header class="masthead">
    <hgroup>
      <h1>"From Hours " <em>"to"</em> " Cash"</h1>
      <p>{library.sheet_name else "Harlow & Finch, a made-up law firm"}</p>
    </hgroup>
    <div class="row">
      if library.sheet is not none {
        <button class="small" on.click={await switch_to(none)}>"Back to the sample"</button>
      }
      <button
        class="small"
        data-tip="All of the time, rates, bills and payments, as one sheet"
        on.click={library.download()}
      >
        <Icon name={icons.download}/>"Download CSV"
      </button>
      <FileButton
        class="small"
        accept=".csv,text/csv"
        multiple={false}
        data-tip="Your own books, laid out as the download is. They stay in this browser."
        on.files={for file in value { open_file(file) }}
      >
        <Icon name={icons.folder_open}/>"Open CSV"
      </FileButton>
    </div>
  </header>
}

action open_file(file: File) {
  queue if running

  name = Files.name(file)
  text = await Files.read_text(file) else return refuse(name, "It isn't UTF-8 text.")
  _ = read_books(text) catch problem { return refuse(name, problem.message) }
  await switch_to(Sheet { name, text })
}

fn refuse(name: Str, reason: Str) {
  toasts.show("{name} wasn't opened. {reason}", kind: :error, duration: 20s)
}

fn switch_to(sheet: Sheet?) {
  seen = saving.copies
  if seen.shown.change_count() > 0 or seen.has_clash() {
    (title, detail) = question(seen)
    is_sure = await dialog.confirm(title, detail, accept: "Discard", is_destructive: true)
    if not is_sure { return }
  }

  _ = editing.submit(:open(sheet), seen)
}

fn question(seen: Copies) -> (Text, Text) {
  theirs =
    "Another tab has changed the books. To keep its changes, download them from that tab first."
  if seen.shown.change_count() == 0 {
    return ("Discard the other tab's changes?", "{theirs} What's unsaved here will go too.")
  }

  yours = if library.sheet_problem is none {
    "They belong to the books that are open now. To keep them, download those first."
  } else {
    "They belong to the saved sheet that couldn't be read."
  }

  if not seen.has_clash() { return ("Discard your changes?", yours) }
  (
    "Discard your changes, and the other tab's?",
    "To keep yours, download these books first. {theirs}",
  )
}
