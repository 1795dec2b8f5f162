# Reviews

## 2027-01-09, of 588b36b

I found three bugs, and no wrong figure. All of this was tried on the built page, in Chromium:

- 40 generated books against a separate model of the accounts, with about 200 cuts, payments, raised
  bills, write-offs and undos, and then a reload, an earlier month and the download. The totals, the
  bands, both sides of the switch and the write-off question agreed to the cent.
- About 40 odd sheets: signs, separators, line ends, repeats, extreme dates and awkward names.
- Two tabs, full storage, double clicks, 2,000 random presses, phone sizes and dark mode.
- Sheets of 55,000 entries, 15,000 bills and 3,000 clients, which each opened in about two seconds.

Below, *the small sheet* is `quiet_firm` in site/src/quiet_firm.tests. *The large sheet* is that with
80,000 more rows such as `time,2026-06-10,,U1,Bolt,Sale,Quinn,Bo,Associate,Advice,1,100,,`, which
makes 5.4 MB.

### Bugs

**1. Once the warning about a failed save is dismissed, later changes are lost with no warning.**

- *Input:* In a fresh browser, open the large sheet. The page says "Your changes couldn't be saved on
  this device", though you've made none yet. Press *Dismiss*. Choose Acme, write off its old bills,
  and reload.
- *Right answer:* The page says that the write-offs weren't saved. README.md says "the page says when
  a save fails", and the ticket says that a write-off survives a reload.
- *What it did:* It showed $900.00 lost and only "You've added 2 changes to these books". After the
  reload it showed the sample, with no message, and both write-offs were gone.

**2. After one failed save, a tab can stop saving for good, and ignores the other tabs.**

- *Input:* Open the small sheet, with tabs A and B. In A, open the large sheet, which can't be saved.
  In B, pay $200 on B2. In A, open a copy of the small sheet with Acme renamed Zed, pay $10 on B3, and
  reload.
- *Right answer:* Either Zed's books and the $10 are saved, since there's room, or A says that another
  tab has changed the books and does nothing. README.md says that tabs share one set of books, and
  that if another alters them unnoticed, "what you asked for isn't done, and the page says so".
- *What it did:* A showed Zed's books with $410.00 of cash, and never mentioned the other tab. After
  the reload it had Acme's books with $600.00, and the $10 was gone. The first warning stays up, but
  if it was dismissed there's none at all. Without B's payment, the same steps are saved.

**3. A large, part-paid bill with many entry cuts freezes the page for minutes.**

- *Input:* A 357 KB sheet with one hourly bill of 5,000 one-hour entries at $300, issued 2026-01-31.
  $750,000 is paid on 2026-02-10, and on 2026-03-10 there's an entry cut of $300 on each of 1,000
  entries.
- *Right answer:* It opens in seconds. README.md allows all of it, and with the payment dated after
  the cuts it takes 8 s.
- *What it did:* It froze for 157 s on opening, and since the sheet is saved, for 76 s on a reload.
  The figures were right. With 2,000 entries and 400 cuts it takes 10 s and 5 s.

### For the owner to decide

Each of these looks deliberate, but could hurt a user.

- **Old unbilled work isn't written off.** The ticket wants a client cleared out of both *Over 90
  days* bands. For Lumen Studios the button is disabled, and $77,563.50 stays. The page says why, and
  this is README.md's first question.
- **A client can't pay after a write-off.** A sheet in which B2 is written off in June and paid in
  July is refused whole: "only $0.00 is still owed on it". The write-off has to be removed or redated,
  which changes June.
- **One mistyped year ages everything.** With T6 dated 2062, the books end in June 2062, and the
  button offers to write off all three of Acme's bills. Only the dates and ages give it away.
- **A repeated payment row counts twice,** with no warning, as long as that much is still owed.
- **A download can be too large to keep.** A 2.9 MB sheet of 35,000 entries was saved. Its download
  was 4.7 MB, and opened in a fresh browser but couldn't be saved there, which leads to bug 1.
- **Opening other books, or *Back to the sample*, drops the saved sheet without asking** if you've
  added no changes to it.
- **Two tabs that save at the same instant lose a change,** as README.md warns, and neither says so.
  That happened in 10 of 10 tries, with the presses timed by a script.

## 2027-01-09, of 75c7409

This second review looked where the first didn't. I found two smaller bugs, and no wrong figure or
lost change. They're numbered on from the three above, which I didn't try again, since the code is
the same. All of this was tried on the built page, in Chromium:

- 500 random choices of filter, step, approver, lead and month in the sample, against a separate
  model. The waterfall, the bar charts with their labels and percentages, the months, the table of
  people, the leads and the list of bills all agreed.
- Sorting the ledger, the people and a bill by each column, searching, and later pages of a bill and
  a draft.
- 30 sheets with odd headings, extra cells or other encodings, or doubled or cut short, and 23 awkward
  bill numbers typed into a draft, and then reloaded and downloaded.
- Blocked storage, a frozen tab, the Back button, opening a sheet during a replay, and discarding
  changes and getting them back from the download.
- Long names on phones, printing and high contrast.
- 7,360 write-offs at once and a draft of 20,000 entries, at under a second a step. A sheet with
  30,000 different tasks took up to 8 s a step.

### Bugs

**4. On a phone, one long task name hides every amount in a bill's table.**

- *Input:* In the small sheet, change the task `Research` to `Drafting and negotiating the share
  purchase agreement`. On a screen 390 pixels wide, open B1, type an amount of 100, and scroll the
  table sideways.
- *Right answer:* Each entry's amounts, and its share of the cut, can be brought into view. README.md
  says "Open a bill to see where each amount landed", and sets no limit on a name.
- *What it did:* The Entry column stayed in place and covered all the others, however far the table
  was scrolled. No amount could be seen for either entry. With `L110 Fact Investigation/Development`,
  at 375 pixels, no amount fitted whole in the strip that was left.

**5. Columns that the page doesn't use can get a good sheet refused.**

- *Input:* Add two columns to the small sheet, both headed `comment`. Or separate its cells with
  semicolons, and add one last column whose heading is on two lines, as `"Our⏎ref"`.
- *Right answer:* It opens with $2,400.00 recorded, and lists the cells that were left out. README.md
  says "Such cells never get a sheet refused".
- *What it did:* It refused the first with "It isn't valid CSV (two columns have the same name, on
  line 1)", which doesn't say which name. It refused the second with "an unquoted cell contains a
  quote, on line 1", though that heading is properly quoted.

### For the owner to decide

- **Books that are kept up to date are aged to a day that hasn't come.** On January 9, one entry of
  January 4 makes them read as of January 31. A bill of November 1 is then 69 days old, but is listed
  as 91, and the button offers to write it off. The ticket does say "as the panel ages it".
- **A 0 in a bill's `amount` loses the whole bill.** It's read as a fixed fee of nothing, so B2's $500
  is lost with no warning. An export may well write 0 for "no fee".
- **`1.200` is only questioned between semicolons.** Between tabs, a fee of `1.200` on B2 is read as
  $1.20, and $498.80 is lost with no warning.
- **Names that look the same can be two clients.** With a no-break space in one row's `Acme Ltd`, the
  chart has two bars of that name, and the first one's write-off lists B1 and misses B2.
- **The ledger's search misses words that it shows.** In the sample, `Unbilled` and `Fixed fee` each
  give "No results", though 298 entries and 13 bills are marked so. Amounts can't be searched either.
- **The charts have no bars in high-contrast mode, or when printed without background graphics.** Only
  their labels are left.
