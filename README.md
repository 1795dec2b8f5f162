# From Hours to Cash

Much of the time that a law firm records never becomes money. This page follows that time through
discounts, fixed fees, trimmed bills and partial payments, and shows whose work loses value and at
which step. It opens on a year of a made-up firm's books, and it can open yours. There's no server,
and nothing leaves the browser.

To start it, you need Stet and Node 22.15 or later. Run this in the project's folder, and open the
address that it prints.

    stet run --watch

Stet's pages are experimental, and this one has only been tried in Chromium.

## Try a small sheet

Save this as `example.csv`, press *Open CSV*, and choose it.

```csv
record,date,bill,entry,client,matter,partner,person,seniority,task,hours,standard_rate,agreed_rate,amount,approver
time,2026-01-05,B1,T1,Acme,Lease,Pat,Ann,Trainee,Research,5,200,180,,
time,2026-01-06,B1,T2,Acme,Lease,Pat,Bo,Associate,Advice,4,500,450,,
time,2026-03-02,,T3,Acme,Lease,Pat,Ann,Trainee,Research,2,200,180,,
bill,2026-01-31,B1,,,,,,,,,,,,
entry cut,2026-02-10,B1,T1,,,,,,,,,,250,Quinn
payment,2026-03-15,B1,,,,,,,,,,,1800,
```

The top of the page then shows these figures, as of Mar 31, 2026.

| Recorded value | Fixed-fee gains | Lost | Outstanding | Cash |
|-|-|-|-|-|
| $3,400.00 | $0.00 | $550.00 | $1,050.00 | $1,800.00 |

The agreed rates lost $300, and Quinn cut $250 more from Ann's research. T3's $400 hasn't been
billed and $650 is still owed on B1, so those are outstanding. The table of people shows that Ann's
work lost $350 and Bo's $200. Flip its switch, and it shows that Pat approved $300 and Quinn $250.

From there, or after pressing *Back to the sample*, you can:

- **Choose a step of the waterfall** to chart it by client, partner, task and seniority.
- **Choose bars, people or months** to filter the page, or follow a lead under *Where to look*.
  Choose a partner who approved cuts, and flip the switch back, to see whose work they cut.
- **Replay the year,** or drag the slider to an earlier month.
- **Open a bill** to see where each amount landed, and to try a cut, a payment or a write-off.
- **See what's getting old,** and there bill a matter or write off a client's old bills.
- **Download the books** as CSV, change them in a spreadsheet, and open them again.

An *event* is a cut, a payment or a write-off. A *change* is an event or a bill that you add, and it's
kept in the browser and can be undone.

## What's proved, and what's only tested

The proofs hold for any books and any day, unless the code stops with an error. They begin with books
that have been read, and end with the values that a view is given. The names in parentheses are
files in site/src/rules.

### Proved

**The figures add up** (flow, totals, books, trails, entries)

- Under any filter, recorded value + fixed-fee gains − losses − unbilled − unpaid = cash, to the cent.
- Each entry that had been recorded by the day is counted once, at its hours times its rate, to the
  nearest cent. If it hadn't been billed, it has lost nothing.
- The firm's cash is the payments that had arrived. No entry's cash or balance is below zero.
- The slider's last stop follows its rule below, and no record is later than it.

**Each amount lands on the right work** (bills, pricing, events, shares, audit)

- A bill's entries are in order of date and id. They're priced by its terms, and then take each event
  in turn. What's owed is the price, less those events.
- An entry cut's whole loss is on that entry, and the bill's total cash doesn't change.
- Any other event, a fixed fee, or the cash that an entry cut frees is shared in full, and each share
  is within a cent of its exact proportion. A payment is never a loss.
- Each loss is under the partner who approved it, or who agreed the bill's terms.
- An event is accepted just when its bill exists, it's in order of date, and its amount is within the
  rules below. It goes on that bill alone, without replaying the bill's history. One that's refused
  changes nothing.

**The charts and tables leave nothing out** (filters, people, steps, breakdowns, focus, months,
ledger, statement, ages)

- A filter picks the work that matches one of its choices in each chart that has any.
- Each bar, month and row measures just its own work. A chart's bars, or the months, together leave
  none out, and the waterfall has every step, with its bars joined up.
- The people's rows add up to all that was lost at each step, whichever way the switch is set.
- The ledger lists all that the filter picks, unless it has none of a chosen step's or approver's money.
- Outstanding money is in the band for its age, and the bands add up to it. A listed matter or bill
  has all of its own money, or the chosen band's, and they go by age and then amount.

**A change does just what you asked** (previews, drafts, raising, write_offs)

- The form offers an event just when the bill would accept it. The shares in its preview add up to
  it, and an entry cut is shown wholly on its entry.
- A draft is only offered if the books would take it, and its matter's unbilled work is what you were
  shown. It has just the ticked entries.
- A bill is raised just when its number is new and not empty, its fee is within the limit, and it has
  work, all unbilled, on one matter and no later than the bill. One that's refused changes nothing.
- A raised bill takes just that work, on the terms given. No entry is dropped or repeated, and no other
  bill, no day's cash and no entry's earlier figures change.
- The write-off question lists each of the client's unpaid bills over 90 days old once, with all
  that's owed on it, and nothing else. Its two totals add up to the client's outstanding money.
- Confirming writes them all off, on the day shown and under the chosen approver. Losses rise, and
  what's owed falls, by just the total. Total cash, unbilled work, other clients' bills and earlier
  days' events don't change. This assumes that no two bills share a number, and that no event is
  later than the day shown.

**Your changes are kept** (saved, changes, copies)

- Adding, undoing or opening other books alters what a tab holds in just that way. If the books have
  altered since you saw them, the request does nothing.
- When changes are put back, as after a reload, each event on one of the books' own bills is added to
  that bill if it still fits, and is otherwise counted as left out.
- Each raised bill is put back or counted as left out, and has only events that were saved with it.
  No entry is dropped or repeated, and the books' own bills are untouched.
- When a tab hears what the browser has, its unsaved work stays on show, and with none it shows what
  it heard. No change or undo makes that work due to be saved over another tab's.
- *Undo all*, opening other books and choosing between two tabs' books only discard your changes, or
  what another tab has saved over unsaved books, after you've said yes in a dialog. The compiler
  checks that nothing else writes to the browser's storage. These two are in site/src/app.stet, and
  rely on Stet's experimental model of pages.

### Only tested

Most tests compare the page or a rule with three small firms that are worked out by hand. Some also
try generated books and awkward text. The proofs don't cover these:

- **Sheets.** Reading and writing CSV is only tested, and Excel is only imitated. That includes who
  agreed a bill's terms, that no number is repeated, that a bill is for one matter, which cells aren't
  used, and that the rows' order doesn't count.
- **What's drawn.** Tests check that each view passes the right day, filter and approver to the rules,
  and draws what they return. They cover the bars' sizes and labels, percentages, leads, a bill's
  history, how money is written, what an entry is listed under, and long names at 320 and 1,000 pixels.
- **Order.** Tests check the order of bills, bars, rows and ties, and which entry gets an odd cent.
- **The forms.** Tests check when the books can be changed, who can approve, and how what's typed is
  read. They check the rest of each preview, what the page says can be cut and how much cash it says
  moves, a draft's suggested number, and that a good draft is never refused.
- **Raised bills.** Tests check that one gives the same books as it would in a sheet or the download,
  leaves an earlier month's rows in order, is told apart from the books' own bills, and comes back with
  all of its entries and events if they still fit.
- **Write-offs.** Tests check that they're the panel's own rows, leave each entry's cash and earlier
  figures alone, and outlast a download, or a reload with your other changes. They also check the first
  approver, and how much unbilled work is said to stay.
- **Storage.** Tests check that a tab reads before and after each save, writes only when that's due, and
  warns whenever it differs from the browser, and that each button passes on the open bill and the books
  as you saw them. Random sessions run in one tab and in two, and test/large_books.py fills Chromium's
  own storage.
- **Dates.** Reading the device's date, listing the records' dates and dating a change are only tested.
- **Speed.** test/long_bill.py gives a part-paid bill of 5,000 entries and 1,000 cuts ten seconds to
  open, reload, take a change or undo one. Each takes about a second.

Four things are **checked as the page runs,** and stop the code instead of giving a wrong figure: that
no sum overflows, that a bill's events still fit when they're replayed, that an aged balance's bill is
in the books, and that what's being written off is on a bill.

## Your own books

A sheet has one row for each record, in any order, except that a bill's events on the same day happen
in the sheet's order. If it breaks these rules, it's refused, and the page says what's wrong. Some
mistakes aren't noticed, and some good sheets are refused, as [Limits](#limits) says.

| `record` | Needs | May have |
|-|-|-|
| time | date, entry, client, matter, partner, person, seniority, task, hours, standard_rate | bill, agreed_rate, note |
| bill | date, bill | amount, which makes it a fixed fee; approver, if that isn't the matter's partner |
| entry cut | date, bill, entry, amount, approver | note |
| general cut, write-off | date, bill, amount, approver | note |
| payment | date, bill, amount | note |

- Dates are written as 2026-03-31, and numbers with a decimal point. Between semicolons, 1.200 and
  1,200 could each mean two things, so they're mistakes.
- Seniority is Partner, Senior associate, Associate, Trainee or Paralegal.
- An entry has up to 24 hours, with at most two decimals. Its standard rate is from $1 to $100,000,
  and its agreed rate can't be higher than that.
- No two entries share an id, and no two bills a number. A bill is for one matter, and any amount can
  be up to a billion dollars.
- Any other cell is left out, and the page lists those that have something in them. But a payment, a
  general cut or a write-off that names an `entry` is a mistake, since it wouldn't go to that entry.
- The download has a ' before each date and id, so that a spreadsheet won't rewrite it. The page
  ignores that mark. Keep it on any date that you add in Excel, as in `'2026-03-31`.

## The rules

### Money

- Unbilled work is never counted as lost, however old it is, so nothing writes it off. It stays at its
  standard value, and even an agreed discount only counts once it's billed. To give up on it, bill it,
  and write it off on that bill.
- An unpaid balance is outstanding, however old it is, until a partner cuts it or writes it off.
- A fixed fee covers the work on its bill, and is shared by standard value. The difference is an
  overrun or a gain, and one bill's isn't netted against another's. A fee can't be billed in advance
  or in parts, so later work on the matter needs a bill of its own.
- A general cut, a payment or a write-off is shared by what's still owed on each entry. No event can
  be for more than is owed on the bill, so there are no refunds or credit balances.
- An entry cut also has to be within what's owed and paid on its entry. It first takes what's owed
  there. Any more frees that much of the entry's cash, which moves to the bill's other entries on the
  cut's date, shared as a payment is. If it frees none, no other entry changes.
- Entries go by date and then id, and bills by date and then number. Both are compared as text, so T10
  comes before T2. That's the download's order, and it decides between leads or rows that tie. In an
  earlier month, work that hadn't yet been billed goes with the unbilled time.
- Odd cents lean toward a bill's last entries, and needn't even out. After 100 cuts of 9¢, a first
  entry that's a tenth of its bill can have borne none of its 90¢.

### Charts and tables

- Two choices in one chart widen the filter. A chart keeps its own other bars, faded, for comparison.
- Discounts and overruns count as approved by the partner who agreed the rates or the fee. The partner
  chart goes by who is in charge of the matter, who needn't have approved a cut.
- Choosing an approver narrows the losses in the bar charts and the tables. It leaves out no work, so
  it doesn't alter the reconciliation, the waterfall's bars, the leads or the months.
- A loss is given as a percentage of billed work, so slow billing doesn't flatter anyone.
- Names are compared exactly. "Ann" and "ann" get a row each, and two people with one name share a row.
- On screens from 320 pixels wide, each amount in a table can be brought wholly into view. A long name
  wraps, or scrolls out of the way.

### Dates and ages

- The slider stops at the end of each month in which something happened. Its *last stop* is the end of
  the books' last month, unless that's still to come. Then it's today, by the device's own date, or the
  latest record or change that's later than today. An open page moves on at midnight.
- Age is in calendar days, up to the slider's day, in bands of 0–30, 31–60, 61–90 and over 90. Unbilled
  work ages from each entry's date. A balance ages from its bill's, and no payment or cut resets that.
- The panel lists unbilled work by matter, which is one client, title and partner in charge, and
  balances by bill. A row has its amount, which is never zero, and its oldest age. The oldest come
  first, then the largest, and then by bill number, or by client, title and partner, compared as text.
- The panel follows the filters, and ignores a chosen step or approver. A band narrows just its own
  list, until it's chosen again. It isn't a filter, so *Clear all* leaves it chosen.

### Changes

- A change can only be added at the last stop, and not while a saved sheet can't be read. It's dated at
  that stop, keeps that date, and alters no earlier month.
- Anyone who leads a matter, records time as a partner, or has approved something in the books can
  approve a change or agree a bill's terms.
- Undo on a bill takes back its latest change. A raised bill goes after its events, which frees its
  entries and its number. *Undo all* removes raised bills too.
- A saved change that no longer fits is left out, and the page says so. A raised bill is left out whole,
  with its events, if its number is taken, or its entries aren't all unbilled, on one matter and no
  later than the bill. It stays saved until you undo all, and counts again if it comes to fit.

### Raising a bill

- A draft has all of its matter's unbilled entries, whatever the filters or the band, and you can hold
  any back. Nothing changes until it's raised, and closing it discards it.
- It's hourly, at each entry's agreed rate, or for a fixed fee from $0 to a billion dollars.
- The suggested number counts on from the latest bill that ends in one. Spaces around a number are
  ignored, and it's otherwise compared exactly. A blank or used number, a bad fee, or no ticked entry
  is refused.
- A raised bill is one change, and gives the figures that it would in a sheet. A sheet doesn't say who
  added a bill, so once the download has been opened, it can't be undone.

### Writing off over 90 days

- The button needs exactly one chosen client. If it can't be used, or there's nothing to write off, the
  panel says why.
- It takes all that's owed on each of that client's bills over 90 days old, on all of its matters,
  whatever the other filters or the band. The panel and the question say how much unbilled work is
  that old too, and will stay.
- The question lists the bills in the panel's order, with the total, and all that the client will still
  have outstanding, billed or not. One approver is chosen for them all, starting with the partner in
  charge of the first. Cancelling changes nothing.
- The write-offs are saved together, or not at all. Each is an ordinary change, and is undone on its
  own bill. A balance of over a billion dollars takes one for each billion or part of one.

### Saving, and other tabs

- Books are kept only in the browser's storage, so a download is the way to keep them safe. There's room
  for about 5 MB, and a browser that's killed can lose its last minute of saves.
- Whatever the page shows is either saved, or marked as not saved. The warning stays at the top of the
  window, and of a bill, a draft or the write-off question, and offers a download. It can't be
  dismissed, and goes once the browser has just what's on show. Unsaved books can still be used, and
  each change tries again to save them all.
- Tabs share one set of books, and none discards a change unless you agree or are told. The exception
  is two saves at the same instant, which can lose one change with no word.
- If another tab alters the books while a question is open, or unnoticed, what you asked for isn't done,
  and the page says so. If it bills or frees some of an open draft's work, the draft says so, and can't
  be raised until you've updated it.
- If another tab saves while this one has unsaved books, the warning says so at once. This tab can go on
  changing its own, but saves nothing until you keep these, show the other tab's, or open other books.
  Each asks before it discards anything. Undoing all that wasn't saved also brings in the other tab's.
- Opening other books, or going back to the sample, replaces a sheet that has no changes without
  asking. That's so even if it's unsaved, unless another tab has saved since.
- If a saved sheet can't be read, the page says why, and shows the sample without your changes. They
  stay saved until you open other books or go back to the sample. If the browser's copy is damaged,
  the page says so and shows the sample, even in a tab that was already open.

## Limits

- A client can't pay what has been written off. A sheet with such a payment is refused until the
  write-off is removed or redated.
- One mistyped year, such as 2062, moves the last stop there and ages everything, so the button offers
  to write off bills that aren't old.
- A repeated payment row counts twice, with no warning, if that much is still owed.
- A 0 in a bill's `amount` is a fixed fee of nothing, so all of its work is lost, with no warning.
- Between tabs or commas, 1.200 isn't questioned, and is read as 1.20.
- Names that only look the same, as when one has a no-break space, are two clients or people. The
  button then writes off only the chosen one's bills.
- A column that the page doesn't use can get a sheet refused: if two have the same heading, or if a
  heading has two lines in a sheet with semicolons.
- A download can be larger than the sheet that it came from, and then too large to save when opened.
- The ledger's search doesn't find amounts, "Unbilled" or "Fixed fee".
- If you shorten a long draft's pages, and then update it to 100 entries or fewer, its page controls
  go. Close it and start again to see every entry.
- The charts have labels but no bars in high-contrast mode, or when printed without backgrounds.

## The code

    stet prove --thorough             # proves the claims
    stet test --thorough --scripts    # runs the tests, some in Chromium, and test/ with Python 3

| In site/src | What's there |
|-|-|
| rules/ | The accounting and its claims, with no vars or views. Its lemmas are in rules/proofs/. |
| sheet/, sample/ | Reading and writing CSV, and the made-up firm. |
| state/ | `saving` keeps the tab in step with storage, and `library` works out the books on show. `editing` says when they can be changed, and `calendar` and `dashboard` hold what's chosen. |
| views/ | What's drawn. Styles that several views share are in site/style.css. |
| pages.tests | The helpers for the page tests. |

Every change takes one route. A view passes a `Request` to `editing.submit`, `Copies.grant` checks that
the books are as the reader saw them, and `Saved.carry_out` does it.

The tables, dialogs, tabs, tooltips, toasts, avatars, icons and file button are Stet's own parts.
There's none for charts, so those are HTML buttons. Three parts that might have fitted were left:

- `MultiSelect`, because filters are chosen on the charts, and the chips only show and remove them.
- extra/undo, because its history is one in-memory list of whole copies, and here undo is for one
  bill, and has to outlast a reload.
- The tables' own row selection, because it starts empty and its header's box covers only one page.
  A draft starts with every entry ticked, and ticks or unticks every page at once.
