import widgets/dialog { ConfirmDialog }
import widgets/toasts { ToastList }
import widgets/tooltips { Tooltips }
import ./state/dashboard
import ./state/saving
import ./views/ages { Ages }
import ./views/bill_dialog { BillDialog }
import ./views/charts { Charts }
import ./views/draft_dialog { DraftDialog }
import ./views/findings { Findings }
import ./views/ledger { Ledger }
import ./views/masthead { Masthead }
import ./views/method { Method }
import ./views/months { Months }
import ./views/notices { Notices }
import ./views/people { People }
import ./views/reconciliation { Reconciliation }
import ./views/toolbar { Toolbar }
import ./views/waterfall { Waterfall }

// No handler discards all of a reader's changes without asking, by itself or with their books, or
// replaces what another tab has saved and this one hasn't shown.
claim before saving.save(request, seen, _) {
  request is :add(_) | :raise(_) | :undo(_)
    or (seen.shown.changes.is_empty() and seen.shown.raised.is_empty() and not seen.has_clash())
    or dialog.confirm returned true
}

// Nothing goes around that by writing to the browser's storage itself.
claim never uses Storage.set except [saving.save]

view Page() {
  <Masthead/>
  <Toolbar/>
  <main>
    <Notices/>
    <Reconciliation flow={dashboard.flow} entry_count={dashboard.trails.size}/>
    <div class="pair"><Waterfall/><Findings/></div>
    <Charts/>
    <div class="pair"><People/><Months/></div>
    <Ages/>
    <Ledger/>
    <Method/>
    if dashboard.bill is some(bill) {
      <BillDialog key={bill.terms.number} bill={bill} on.close={dashboard.close_bill()}/>
    }
    if dashboard.drafted is some(matter) {
      <DraftDialog matter={matter} on.close={dashboard.close_draft()}/>
    }
  </main>
  <ConfirmDialog/>
  <ToastList/>
  <Tooltips/>
}
