import widgets/dialog
import widgets/toasts
import ./library
import ./views/bug_list { BugList }
import ./views/loader { Loader }
import ./views/masthead { Masthead }

view Page() {
  <div class="app">
    <Masthead/>
    if library.is_loading {
      <main class="welcome muted">"Reading your reports…"</main>
    } else if library.reports.is_empty() {
      <main class="welcome stack">
        <h2>"Bring your own crashes"</h2>
        <Loader/>
      </main>
    } else {
      <main class="workbench"><aside class="ledger"><BugList/></aside></main>
    }
    <dialog.ConfirmDialog/>
    <toasts.ToastList/>
  </div>
}
