import widgets/tooltips { Tooltips }
import ./state/dashboard
import ./state/library
import ./views/reconciliation { Reconciliation }
import ./views/waterfall { Waterfall }

view Page() {
  <header class="masthead">
    <hgroup>
      <h1>"From Hours " <em>"to"</em> " Cash"</h1>
      <p>{library.sheet_name else "Harlow & Finch, a made-up law firm"}</p>
    </hgroup>
  </header>
  <main>
    <Reconciliation flow={dashboard.flow} entry_count={dashboard.trails.size}/>
    <Waterfall/>
  </main>
  <Tooltips/>
}
