import widgets/dialog { ConfirmDialog }
import widgets/tooltips { Tooltips }
import ./state/dashboard
import ./state/library
import ./views/bill_dialog { BillDialog }
import ./views/charts { Charts }
import ./views/findings { Findings }
import ./views/ledger { Ledger }
import ./views/months { Months }
import ./views/notices { Notices }
import ./views/people { People }
import ./views/reconciliation { Reconciliation }
import ./views/toolbar { Toolbar }
import ./views/waterfall { Waterfall }

view Page() {
  <header class="masthead">
    <hgroup>
      <h1>"From Hours " <em>"to"</em> " Cash"</h1>
      <p>{library.sheet_name else "Harlow & Finch, a made-up law firm"}</p>
    </hgroup>
  </header>
  <Toolbar/>
  <main>
    <Notices/>
    <Reconciliation flow={dashboard.flow} entry_count={dashboard.trails.size}/>
    <div class="pair"><Waterfall/><Findings/></div>
    <Charts/>
    <div class="pair"><People/><Months/></div>
    <Ledger/>
    if dashboard.bill is some(bill) {
      <BillDialog key={bill.terms.number} bill={bill} on.close={dashboard.close_bill()}/>
    }
  </main>
  <ConfirmDialog/>
  <Tooltips/>
}
