# From Hours to Cash

A law firm dashboard that follows recorded time through discounts, fixed fees, trimmed bills and
partial payments, and shows whose work loses value and at which step. It opens on a year of a
made-up firm's books. There's no server, and nothing leaves the browser.

It's written in Stet, whose pages are experimental. It has only been tried in Chromium.

    stet run --watch                  # serves the page, and needs Node 22.15 or later
    stet prove --thorough             # proves the claims
    stet test --thorough --scripts    # runs the tests, some of them in Chromium

## Using it

- **Choose a step of the waterfall** to chart it by client, partner, task and seniority.
- **Choose bars, people or months** to filter the page, or follow a lead under *Where to look*. Two
  choices in one chart widen the filter. A chart keeps its own other bars, faded, for comparison.
- **Flip the switch** to see each loss under who did the work, or under who approved it. Choose a
  partner and flip it back to see whose work they cut.
- **Replay the year,** or drag the slider to read the books as of any month's end.
- **Open a bill** to see where each amount landed. If money is still owed on it, try a cut, a
  payment or a write-off. Your changes are kept in the browser, and can be undone.
- **Download the books** as CSV, change them in a spreadsheet, and open them again.

## Choices where the brief is silent

- An unpaid balance is outstanding, however old it is, until a partner cuts it or writes it off.
- Unbilled work stays at its standard value. Even an agreed discount only counts once it's billed.
- A fixed fee covers the work on its bill, and is shared by standard value. The difference is an
  overrun or a gain, and a gain on one bill isn't netted against an overrun on another.
- A general cut, a payment or a write-off is shared by what's still owed on each entry. No amount
  can be more than what's owed, so there are no refunds or credit balances.
- Discounts and overruns count as approved by the partner who agreed the rates or the fee.
- The partner chart goes by who is in charge of the matter, who needn't be the one who approved a cut.
- Choosing an approver narrows the losses in the bar charts and the tables. It leaves out no work,
  so the reconciliation, the waterfall's bars, the leads and the months stay as they were.
- A loss is given as a percentage of billed work, so slow billing doesn't flatter anyone.
- A change that you add is dated at the end of the books' last month.

## The rules, and how they're checked

These are **proved** of the code in site/src/rules, for any books, whenever that code returns.

| Rule | Where |
|-|-|
| For any set of entries, and so under any filter: recorded value + fixed-fee gains − losses − unbilled − unpaid = cash, to the cent. | flow, totals |
| Each entry that had been recorded by a given day is counted once. | books |
| Work that hadn't been billed by that day has lost nothing. | trails, bills, books |
| A cut aimed at one entry takes its whole amount from that entry, and changes no other. | events |
| A general cut, a payment, a write-off or a fixed fee is shared in full, and each entry's share is within a cent of its exact proportion. | shares, events, pricing |
| A payment never counts as a loss, and an amount that's refused changes nothing. | events, books |
| Losses have the same total at each step, whether they're under workers or approvers. | totals |
| The waterfall's bars join up, from the first to the last. | steps |

These are **only tested**, mostly against six entries that are worked out by hand in
site/src/small_firm.tests:

- which entries a filter picks, and which person a loss is shown under;
- that a bill is priced by its own terms, and that its events count in order, from their own dates;
- the figures in the bar charts and the tables, the percentages, the leads and the previews;
- all that's drawn, including the sizes of bars, and how money is written;
- reading and writing CSV, saving, undoing, and two tabs that are open at once.

## Your own books

A sheet has one row for each record, in any order, except that a bill's events on the same day
happen in the sheet's order. Dates are written as 2026-03-31. A sheet with a mistake is refused, and
the page says what's wrong. Any row but a bill's may have a `note`.

| `record` | Needs | May have |
|-|-|-|
| time | date, entry, client, matter, partner, person, seniority, task, hours, standard_rate | bill, agreed_rate |
| bill | date, bill | amount, which makes it a fixed fee; approver, if that isn't the matter's partner |
| entry cut | date, bill, entry, amount, approver | |
| general cut, write-off | date, bill, amount, approver | |
| payment | date, bill, amount | |

Seniority is Partner, Senior associate, Associate, Trainee or Paralegal. An entry has up to 24
hours, at a standard rate from $1 to $100,000, and its agreed rate can't be higher than that. A bill
is for one matter, and an amount can be up to a billion dollars.

## The code

In site/src, rules/ has the accounting, with no vars or views. sample/ makes up the firm, sheet/
reads and writes CSV, state/ has what's saved and chosen, and views/ draws it.

The tables, dialogs, tabs, tooltips, toasts, avatars, icons and file button are Stet's own parts.
There's none for charts, so those are HTML buttons. Two parts that might have fitted were left:

- `MultiSelect`, because filters are chosen on the charts, and the chips only show and remove them.
- extra/undo, because its history is one in-memory list of whole copies, and here undo is for one
  bill, and has to outlast a reload.
