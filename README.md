# From Hours to Cash

A law firm dashboard that follows recorded time through discounts, fixed fees, trimmed bills and
partial payments, and shows whose work loses value and at which step. It opens on a year of a
made-up firm's books. There's no server, and nothing leaves the browser.

It's written in Stet, whose pages are experimental. It has only been tried in Chromium.

    stet run --watch                  # serves the page, and needs Node 22.15 or later
    stet prove --thorough             # proves the claims
    stet test --thorough --scripts    # runs the tests, some in Chromium, and test/ with Python 3

## Using it

- **Choose a step of the waterfall** to chart it by client, partner, task and seniority.
- **Choose bars, people or months** to filter the page, or follow a lead under *Where to look*. Two
  choices in one chart widen the filter. A chart keeps its own other bars, faded, for comparison.
- **Flip the switch** to see each loss under who did the work, or under who approved it. Choose a
  partner and flip it back to see whose work they cut.
- **Replay the year,** or drag the slider to read the books as of the end of any month in which
  something happened, or as of today if their last month isn't over.
- **Open a bill** to see where each amount landed. If money is still owed on it, try a cut, a
  payment or a write-off. Your changes are kept in the browser, and can be undone.
- **See what's getting old.** Unbilled work and unpaid bills are each charted by age, and listed by
  matter or by bill. Choose a band to narrow its list, and again to clear that.
- **Bill a matter** from that list, in the latest month. Hold back any entries, choose the terms,
  check the preview, and raise the bill. It counts as one of your changes.
- **Write off a client's old bills** in one go. Choose one client, press *Write off over 90 days* in
  that panel, check the list, and choose who approves.
- **Download the books** as CSV, change them in a spreadsheet, and open them again.

## Choices and limits

- An unpaid balance is outstanding, however old it is, until a partner cuts it or writes it off.
- Unbilled work stays at its standard value. Even an agreed discount only counts once it's billed.
- A fixed fee covers the work on its bill, and is shared by standard value. The difference is an
  overrun or a gain, and a gain on one bill isn't netted against an overrun on another.
- A fixed fee can't be billed in advance or in parts. Later work on that matter stays outstanding
  until it's on a bill of its own.
- A general cut, a payment or a write-off is shared by what's still owed on each entry. No amount
  can be more than what's owed on the bill, so there are no refunds or credit balances.
- An entry cut can be up to the smaller of two amounts: what's owed on the entry plus the cash on
  it, and what's owed on the whole bill. It first takes what's owed on its entry. Any more frees
  that much of the entry's cash, which moves to the bill's other entries, shared as a payment is.
  The cash moves on the cut's date, so earlier months read as they did.
- A bill's entries are taken in order of date, and then of id compared as text, so T10 comes before
  T2. Odd cents lean toward the last of them. Each share is within a cent and the totals are exact,
  but it needn't even out: after 100 cuts of 9¢, a first entry that's a tenth of its bill can have
  borne none of its 90¢.
- Unbilled time is in that order too, and bills go by date and then number. That's the order of the
  download, and it decides between leads or rows that tie. In an earlier month, work that hadn't yet
  been billed goes with the unbilled time, so a later bill can't reorder it.
- Discounts and overruns count as approved by the partner who agreed the rates or the fee.
- The partner chart goes by who is in charge of the matter, who needn't be the one who approved a
  cut.
- Names are compared exactly, so "Ann" and "ann" get a row each, and two people with one name share
  a row.
- Choosing an approver narrows the losses in the bar charts and the tables. It leaves out no work,
  so the reconciliation, the waterfall's bars, the leads and the months stay as they were.
- A loss is given as a percentage of billed work, so slow billing doesn't flatter anyone.
- The slider skips a month in which nothing happened.
- The slider's last stop is the end of the books' last month. If that's still to come, it's today, by
  the device's own date, or else the latest date of any record or change that's later than today. An
  open page moves on at midnight. Earlier stops are always the ends of their months.
- A change that you add is dated at the slider's last stop, and keeps that date. Its approver can be
  anyone who leads a matter, records time as a partner, or has approved something in the books.
- In any table, on screens from 320 pixels wide, each amount can be brought wholly into view. A long
  name wraps, or scrolls out of the way.

### Saving, and other tabs

- Books are kept only in the browser's storage, so a download is the way to keep them safe. A
  browser that's killed can lose its last minute of saves. There's room for about 5 MB.
- Whatever the page shows is either saved, or marked as not saved. The warning stays at the top of the
  window, and of a bill, a draft or the write-off question, and offers a download. It can't be
  dismissed, and goes once the browser has just what's on show.
- Unsaved books can still be used and downloaded. Each change tries again to save them all.
- Tabs share one set of books. If another tab alters them while a question is open, or unnoticed,
  what you asked for isn't done, and the page says so.
- No tab discards a change unless you agree or are told, except when two save at the same instant.
  Then one change can be lost, and neither tab says so.
- If another tab saves while this one has unsaved books, the warning says so at once. This tab keeps
  its own, which can still be changed, but saves nothing until you choose: keep these, show the other
  tab's, or open other books. Each asks before it discards anything, and then saving starts again.
  Undoing all that wasn't saved also brings in the other tab's books.
- A saved change that no longer fits its bill is left out, and the page says so.
- If a saved sheet can't be read, the page says why, and shows the sample without your changes.
  They stay saved, and none can be added, until you open other books or go back to the sample.

### Ages

- Age is in calendar days, up to the slider's day, in bands of 0–30, 31–60, 61–90 and over 90.
  Unbilled work ages from each entry's date, at standard value. An unpaid balance ages from its
  bill's date, and no payment or cut resets that. Age alone never makes a loss.
- A matter is one client, title and partner in charge. A row has its amount and its oldest age. The
  oldest come first, then the largest, and then by bill number, or by client, title and partner,
  compared as text. Nothing with a zero amount is listed.
- The panel follows the filters, and ignores a chosen step or approver. A band narrows its own list
  to that band's money, and nothing else. It isn't a filter, so *Clear all* leaves it chosen.

### Raising a bill

- A bill can be raised wherever a change can be added: in the latest month, and not while a saved
  sheet can't be read. It's dated at the slider's last stop.
- A draft has all of its matter's unbilled entries, whatever the filters or the band. Nothing changes
  until it's raised, and closing it discards it.
- It's hourly, at each entry's agreed rate, or for a fixed fee, which as in a sheet is from $0 to a
  billion dollars. Anyone who could approve a change can have agreed its terms.
- The suggested number counts on from the latest bill that ends in one. Spaces around a number are
  ignored, and it's otherwise compared exactly. A blank or used number, a bad fee, or no ticked entry
  is refused.
- If another tab bills or frees some of the matter's work, an open draft says so, and can't be raised
  until you've updated it.
- Raising a bill changes no recorded value, cash, other bill or earlier month, and gives the figures
  that the same bill in a sheet would. A sheet doesn't say who added a bill, so once the download has
  been opened, it's a bill like any other, and can't be undone.
- Undo on a raised bill takes back its changes one at a time, and then the bill, which frees its
  entries and its number. *Undo all* removes raised bills too.
- A saved bill that no longer fits is left out whole, with the changes made on it, and the page says
  so. That's when its number is taken, or its entries aren't all unbilled, on one matter, and no later
  than the bill. It stays saved until you undo all, and counts again if it comes to fit.

### Writing off over 90 days

- It needs exactly one chosen client, and can be used wherever a change can be added. If it can't be
  used, or there's nothing to write off, the panel says why.
- It takes all that's owed on each of that client's bills that's over 90 days old, on all of its
  matters, whatever the other filters or the band. Younger bills are untouched.
- The button never writes off unbilled work, however old, since it's never counted as lost. The panel
  and the question say how much of it is over 90 days old and will stay. To give up on such work, bill
  it, and write it off on that bill.
- The question lists the bills in the panel's order, with the total, and all that the client will still
  have outstanding, billed or not. One approver is chosen for them all, starting with the partner in
  charge of the first. Cancelling changes nothing.
- Each write-off is an ordinary one, counts as one of your changes, and is undone on its own bill. No
  amount can be over a billion dollars, so a larger balance takes a write-off for each billion or part
  of one.
- They're saved together, or not at all. If another tab has altered the books since the question was
  asked, nothing is written off, and the page says so.
- Losses rise, and outstanding money falls, by just the total that you confirmed. No cash, other client
  or earlier month changes.

### Other limits

- A client can't pay what has been written off. A sheet with such a payment is refused until the
  write-off is removed or redated.
- One mistyped year, such as 2062, moves the last stop there and ages everything, so the button offers
  to write off bills that aren't old.
- A repeated payment row counts twice, with no warning, if that much is still owed.
- A 0 in a bill's `amount` is a fixed fee of nothing, so all of its work is lost, with no warning.
- 1.200 is only questioned between semicolons. Between tabs or commas it's read as 1.20.
- Names that only look the same, as when one has a no-break space, are two clients or people. The
  button then writes off only the chosen one's bills.
- A column that the page doesn't use can get a sheet refused: if two have the same heading, or if a
  heading has two lines in a sheet with semicolons.
- A download can be larger than the sheet that it came from, and then too large to save when opened.
- Opening other books, or going back to the sample, drops the open sheet without asking if you've
  added no changes to it.
- The ledger's search doesn't find amounts, "Unbilled" or "Fixed fee".
- The charts have labels but no bars in high-contrast mode, or when printed without backgrounds.

## The rules, and how they're checked

These are **proved** of the code in site/src/rules, for any books and any day, unless that code stops
with an error. An *event* is a cut, a payment or a write-off, and a *change* is an event or a bill
that you add.

| Rule | Where |
|-|-|
| For any set of entries, and so under any filter: recorded value + fixed-fee gains − losses − unbilled − unpaid = cash, to the cent. | flow, totals |
| No entry's cash or balance is below zero. | flow, events |
| A bill's entries are in order of date and then id, whatever order they were given in. | bills, entries |
| Each entry that had been recorded by that day is counted once, at its hours times its rate, to the nearest cent. | books, entries |
| Work that hadn't been billed by that day keeps its standard value, and has lost nothing. | trails, bills, books |
| A bill's work is priced by its own terms, and then takes each event up to that day, in order, by the three rules below. | bills, pricing |
| An entry cut's whole loss is on that entry. It changes no other entry's losses, and not the bill's total cash. If the cut is more than was owed on the entry, the difference moves from its cash to the other entries, and each one's share is within a cent of its exact proportion. Otherwise no other entry changes. | events, audit |
| A general cut, a payment, a write-off or a fixed fee is shared in full, and each entry's share is within a cent of its exact proportion. That holds for each amount by itself, so odd cents can add up. | shares, events, pricing |
| A payment becomes cash, and never counts as a loss. The firm's cash is the payments that had arrived. | events, audit, books |
| What's owed on a bill is its price, less its cuts, payments and write-offs. | audit, bills |
| A cut or a write-off is under the partner who approved it, and a discount or an overrun is under whoever agreed the bill's terms. | audit, bills |
| An event is accepted if its bill exists, it's in order of date, and that much is owed on the bill, and otherwise it's refused. An entry cut also has to be within what's owed and paid on its entry. An event goes on that bill alone, and one that's refused changes nothing. | events, bills, books |
| You can add an event whenever the bill would accept it, and only then. The shares in its preview add up to it, and an entry cut is shown wholly on its entry. | trials |
| Your changes to the books' own bills only add events, each as you made it and on its own bill. | trials |
| Under any filter, the bands add up to what's unbilled and what's unpaid, to the cent. Unbilled work is at its standard value, in the band for its entry's date, and a balance is in the band for its bill's date. | ages |
| A listed matter or bill has all of its own money, or just the chosen band's, and the age of the oldest. The rows add up, none is for zero, and they go by age and then amount. | ages |
| A bill is raised if its number is new and not empty, its fee is within the limit, and it has work, all unbilled, on one matter and no later than the bill. Otherwise it's refused. It takes just that work, on the terms that were given, and one that's refused changes nothing. | raising |
| Raising a bill drops no entry and repeats none, and changes no other bill and no day's cash. Before the bill's date, each entry's figures are as they were. | raising |
| When the bills that you raised are put back on the books, as after a reload, each is either there or counted as left out. No entry is dropped or repeated, the books' own bills are untouched, and a raised bill has only events that were saved with it. | raising |
| A draft is only offered if the books would take it, and the matter's unbilled work is what you were shown. It has just the ticked entries. | drafts |
| The write-off question lists each of the client's unpaid bills that's over 90 days old, and nothing else. Each is there once, with all that's owed on it, by age and then amount. The total and *Still outstanding* add up to the client's outstanding money. | write_offs |
| Confirming writes off every listed bill, on the day shown and under the chosen approver, in amounts of at most a billion dollars. Losses rise, and what's owed falls, by just the total. Total cash, unbilled work, other clients' bills and earlier days' events don't change. The proof assumes that no two bills share a number, and that no event is later than the day shown. | write_offs, trials |
| The slider's last stop is no later than today, unless a record has that date, and no record is later than it. If the books' last month is over, it's that month's end, and otherwise it's today or the latest record's date. | books |
| Recording an event applies that one event, and never goes through its bill's history again. | bills, books |
| A filter picks the work that matches one of its choices in each chart that has any. | filters |
| Each person's row has the losses on their own work, or those that they approved. Either way, the rows add up to all that was lost on that work, at each step. | totals, people |
| The waterfall has every step, at its own amount, and its bars join up from the first to the last. | steps |
| A chart's bar or a month's stack measures just its own work, and together they leave none out. | breakdowns, focus, months |
| A row of the ledger or of a bill's table has its own work's amounts. The ledger leaves out no bill or entry that the filter picks, unless it has none of the money for a chosen step or approver. | ledger, statement |
| Adding changes, undoing them or opening other books does just what you asked. Undo on a raised bill takes back its last event, or else the bill. | saved |
| If the books have altered since you saw them, your request does nothing. So it can't discard a change or a sheet that you hadn't seen, or put a change on other books. | saved |
| When a tab hears what the browser has, its unsaved work stays on show, and with none it shows what it heard. | copies |
| While a tab has unsaved work and another has saved since, no change or undo makes its books due to be saved. Opening other books, or choosing either tab's, ends that. | copies |

The last four rules are about what one tab holds, given what it has heard from the browser. That it
reads the browser's copy before and after each save, writes only when that's due, and draws the warning
whenever the two differ, is only tested.

It's also proved, in app.stet, that *Undo all*, opening other books and choosing between two tabs' only
discard your changes, or what another tab has saved over unsaved books, after you've said yes in a
dialog. The compiler checks that nothing else writes to the browser's storage. Both rely on Stet's
experimental model of pages.

The proofs begin with books that have been read, and end with the values that a view is given. These
are **only tested**, mostly against a few entries that are worked out by hand in
site/src/small_firm.tests, waiting_firm.tests and quiet_firm.tests:

- reading and writing CSV, including who agreed a bill's terms, that no two entries or bills have
  the same number, that a bill's work is all on one matter, which cells aren't used, and that
  reordered rows give the same books. Most of these are also tried on generated books, and on awkward
  text. Excel is only imitated;
- which entry gets an odd cent, the most that the page says can be cut, and the cash that a preview
  or a history says is moved. Generated bills are also compared with plain accounts for these;
- reading an amount that's typed, and which client, partner, task or month an entry is listed under;
- that each view passes the right day, filter and approver to the rules, and draws what they return,
  including the sizes of bars, and how money is written;
- the percentages, the leads, adding a bar's parts into its label, the order of bars and rows, a
  bill's history, and each entry's share in the preview of anything but an entry cut;
- that a saved change which still fits is counted, and not set aside, that a bill you raised comes
  back with the same entries, and that an event or an undo is sent to the bill that's open;
- a draft's suggested number, how its number and fee are read, its preview, that a good draft is
  never refused, and that no bill can be raised in the past;
- that a raised bill makes the same books as that bill in a sheet, and as its download, and leaves
  the order of an earlier month's rows alone. The last two are also tried on generated books;
- when old bills can be written off, the first approver, how much old unbilled work is said to stay,
  and that the write-offs have the same effect once they're saved along with your other changes;
- that the bills to write off are the panel's own rows, that each entry's cash and earlier figures
  stay as they were, and that the download opens afterward. These are also tried on generated books;
- the order of listed matters or bills that tie on both age and amount;
- keeping things in the browser, and that each button passes on the books as you saw them when you
  pressed it, with two tabs open at once. Sessions of random steps, in one tab and in two, are compared
  with what's stored, and test/large_books.py fills Chromium's own storage;
- reading the device's date, listing the records' dates, and that changes are dated at the last stop;
- that each table's amounts can be brought into view, with long names, at 320 and 1,000 pixels;
- speed. test/long_bill.py gives a part-paid bill of 5,000 entries and 1,000 cuts ten seconds to open,
  reload, take a change or undo one. Each takes about a second.

Four things are **checked at run time**, and stop the code instead of giving a wrong figure: that no
sum overflows, that a bill's events still fit each time that they're replayed, that the bill for a
balance that's being aged is in the books, and that what's being written off is on a bill.

## Your own books

A sheet has one row for each record, in any order, except that a bill's events on the same day
happen in the sheet's order. Dates are written as 2026-03-31, and numbers with a decimal point.
Between semicolons, 1.200 and 1,200 could each mean two things, so they count as mistakes. A sheet
that breaks these rules is refused, and the page says what's wrong. Any row but a bill's may have a `note`.
Any other cell is left out of the books, and the page lists those that have something in them. But
a payment, a general cut or a write-off that names an `entry` is a mistake, since it would be shared
and not go to that entry. Some mistakes aren't noticed, and some good sheets are refused: see
*Other limits*.

The download has a ' before each date and id, so that a spreadsheet won't rewrite it. The page
ignores that mark. Keep it on any date that you add in Excel, as in `'2026-03-31`.

| `record` | Needs | May have |
|-|-|-|
| time | date, entry, client, matter, partner, person, seniority, task, hours, standard_rate | bill, agreed_rate |
| bill | date, bill | amount, which makes it a fixed fee; approver, if that isn't the matter's partner |
| entry cut | date, bill, entry, amount, approver | |
| general cut, write-off | date, bill, amount, approver | |
| payment | date, bill, amount | |

Seniority is Partner, Senior associate, Associate, Trainee or Paralegal. An entry has up to 24
hours, with at most two decimals, so 0.25 is read and 0.125 is a mistake. Its standard rate is from $1
to $100,000, and its agreed rate can't be higher than that. A bill is for one matter, and an amount
can be up to a billion dollars.

## The code

In site/src, rules/ has the accounting, with no vars or views, and rules/proofs/ has its lemmas.
sample/ makes up the firm, sheet/ reads and writes CSV, state/ has what's saved and chosen, and
views/ draws it.

The tables, dialogs, tabs, tooltips, toasts, avatars, icons and file button are Stet's own parts.
There's none for charts, so those are HTML buttons. Three parts that might have fitted were left:

- `MultiSelect`, because filters are chosen on the charts, and the chips only show and remove them.
- extra/undo, because its history is one in-memory list of whole copies, and here undo is for one
  bill, and has to outlast a reload.
- The tables' own row selection, because it starts empty and its header's box covers only one page.
  A draft starts with every entry ticked, and ticks or unticks every page at once.
