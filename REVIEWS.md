# Reviews

## 2027-01-09, of 588b36b

I found three bugs, and no wrong figure. All of this was tried on the built page, in Chromium:

- 40 generated books against a separate model of the accounts, with about 200 cuts, payments, raised
  bills, write-offs and undos, and then a reload, an earlier month and the download. The totals, the
  bands, both sides of the switch and the write-off question agreed to the cent.
- About 40 odd sheets: signs, separators, line ends, repeats, extreme dates and awkward names.
- Two tabs, full storage, double clicks, 2,000 random presses, phone sizes and dark mode.
- Sheets of 55,000 entries, 15,000 bills and 3,000 clients, which each opened in about two seconds.

Below, *the small sheet* is `quiet_firm` in site/src/quiet_firm.tests. *The large sheet* is that with
80,000 more rows such as `time,2026-06-10,,U1,Bolt,Sale,Quinn,Bo,Associate,Advice,1,100,,`, which
makes 5.4 MB.

### Bugs

**1. Once the warning about a failed save is dismissed, later changes are lost with no warning.**

- *Input:* In a fresh browser, open the large sheet. The page says "Your changes couldn't be saved on
  this device", though you've made none yet. Press *Dismiss*. Choose Acme, write off its old bills,
  and reload.
- *Right answer:* The page says that the write-offs weren't saved. README.md says "the page says when
  a save fails", and the ticket says that a write-off survives a reload.
- *What it did:* It showed $900.00 lost and only "You've added 2 changes to these books". After the
  reload it showed the sample, with no message, and both write-offs were gone.

**2. After one failed save, a tab can stop saving for good, and ignores the other tabs.**

- *Input:* Open the small sheet, with tabs A and B. In A, open the large sheet, which can't be saved.
  In B, pay $200 on B2. In A, open a copy of the small sheet with Acme renamed Zed, pay $10 on B3, and
  reload.
- *Right answer:* Either Zed's books and the $10 are saved, since there's room, or A says that another
  tab has changed the books and does nothing. README.md says that tabs share one set of books, and
  that if another alters them unnoticed, "what you asked for isn't done, and the page says so".
- *What it did:* A showed Zed's books with $410.00 of cash, and never mentioned the other tab. After
  the reload it had Acme's books with $600.00, and the $10 was gone. The first warning stays up, but
  if it was dismissed there's none at all. Without B's payment, the same steps are saved.

**3. A large, part-paid bill with many entry cuts freezes the page for minutes.**

- *Input:* A 357 KB sheet with one hourly bill of 5,000 one-hour entries at $300, issued 2026-01-31.
  $750,000 is paid on 2026-02-10, and on 2026-03-10 there's an entry cut of $300 on each of 1,000
  entries.
- *Right answer:* It opens in seconds. README.md allows all of it, and with the payment dated after
  the cuts it takes 8 s.
- *What it did:* It froze for 157 s on opening, and since the sheet is saved, for 76 s on a reload.
  The figures were right. With 2,000 entries and 400 cuts it takes 10 s and 5 s.

### For the owner to decide

Each of these looks deliberate, but could hurt a user.

- **Old unbilled work isn't written off.** The ticket wants a client cleared out of both *Over 90
  days* bands. For Lumen Studios the button is disabled, and $77,563.50 stays. The page says why, and
  this is README.md's first question.
- **A client can't pay after a write-off.** A sheet in which B2 is written off in June and paid in
  July is refused whole: "only $0.00 is still owed on it". The write-off has to be removed or redated,
  which changes June.
- **One mistyped year ages everything.** With T6 dated 2062, the books end in June 2062, and the
  button offers to write off all three of Acme's bills. Only the dates and ages give it away.
- **A repeated payment row counts twice,** with no warning, as long as that much is still owed.
- **A download can be too large to keep.** A 2.9 MB sheet of 35,000 entries was saved. Its download
  was 4.7 MB, and opened in a fresh browser but couldn't be saved there, which leads to bug 1.
- **Opening other books, or *Back to the sample*, drops the saved sheet without asking** if you've
  added no changes to it.
- **Two tabs that save at the same instant lose a change,** as README.md warns, and neither says so.
  That happened in 10 of 10 tries, with the presses timed by a script.
