import icons { Icon }
import ./desk
import ./views/bug_list { BugList }

view Page() {
  <div class="app">
    <header class="masthead">
      <h1><Icon name={icons.gavel}/>"Blame the Right Frame"</h1>
      <p class="source muted">
        "{desk.reports.size.with_commas()} reports from {desk.installations.with_commas()} installations"
      </p>
    </header>
    <main><aside class="ledger"><BugList/></aside></main>
  </div>
}
