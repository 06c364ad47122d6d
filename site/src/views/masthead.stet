// The bar along the top of the page.
import icons { Icon }
import widgets/dialog
import widgets/menus
import widgets/toasts
import ../desk
import ../dialogs
import ../history
import ../library { Source }
import ../rules/triage { Triage }
import ../work
import ./bug_list { download_bug_list }
import ./loader

const all_releases = "All releases"

pub view Masthead() {
  <header class="masthead">
    <h1><Icon name={icons.gavel}/>"Blame the Right Frame"</h1>
    <div class="segmented" role="group" aria-label="Reports to triage">
      <button aria-pressed={library.source == :sample} on.click={desk.switch_to(:sample)}>
        "Sample app"
      </button>
      <button aria-pressed={library.source == :own} on.click={desk.switch_to(:own)}>
        "Your reports"
      </button>
    </div>
    <CountFrom/>
    <p class="totals muted">
      if library.chosen_release is not none { "{library.counted.size.with_commas()} of " }
      "{library.reports.size.with_noun("report", "reports")} from {library.installations.with_noun("installation", "installations")}"
    </p>
    <div class="tools">
      <button
        class="ghost"
        aria-label="Undo"
        disabled={not desk.can_undo}
        on.click={desk.undo_step()}
      >
        <Icon name={icons.undo_2}/><span class="wide-only">"Undo"</span>
      </button>
      <button
        class="ghost"
        aria-label="Redo"
        disabled={not history.can_redo}
        on.click={history.redo_step()}
      >
        <Icon name={icons.redo_2}/><span class="wide-only">"Redo"</span>
      </button>
      <button
        class="ghost icon"
        aria-label="How it works"
        data-tip="How it works"
        on.click={dialogs.open(:help)}
      >
        <Icon name={icons.circle_question_mark}/>
      </button>
      <menus.Menu aria-label="More" class="ghost icon">
        view label() { <Icon name={icons.ellipsis}/> }
        <menus.MenuItem on.click={dialogs.open_loader()}>"Load reports…"</menus.MenuItem>
        if not work.bugs.is_empty() {
          <menus.MenuItem on.click={download_bug_list()}>"Download the bug list"</menus.MenuItem>
        }
        if work.triage != Triage() {
          <menus.MenuItem on.click={ask_to_clear()}>"Clear verdicts and notes…"</menus.MenuItem>
        }
        if library.source == :own and not library.reports.is_empty() {
          <menus.MenuItem on.click={loader.ask_to_remove_own()}>
            "Remove your reports…"
          </menus.MenuItem>
        }
      </menus.Menu>
    </div>
  </header>
}

// A select takes what's typed even while it's closed, so after a choice it would swallow the keys
// for the verdicts.
view CountFrom() {
  <menus.Menu class="count-from" popup_label="Count from">
    view label() {
      <span class="muted">"Count from"</span>
      " "
      <span class="chosen-release">
        {library.chosen_release.map(it => it.name()) else all_releases}
      </span>
      <Icon name={icons.chevron_down}/>
    }
    <menus.RadioItem checked={library.chosen_release is none} on.click={desk.choose_release(none)}>
      {all_releases}
    </menus.RadioItem>
    for release in library.releases key release {
      <menus.RadioItem
        checked={library.chosen_release == release}
        on.click={desk.choose_release(release)}
      >
        {release.name()}
      </menus.RadioItem>
    }
  </menus.Menu>
}

action ask_to_clear() {
  skip if running

  asked = library.source
  if not await confirm_clearing(asked) { return }
  if library.source == asked {
    desk.clear_work(asked)
  } else {
    toasts.show("Nothing was cleared, since another tab switched away from {name_of(asked)}.")
  }
}

table name_of(source: Source) -> Str {
  :sample => "the sample app"
  :own    => "your reports"
}

pub fn confirm_clearing(source: Source) -> Bool {
  question = "Clear every verdict and note on {name_of(source)}?"
  detail = "Undo can bring them back, but not after a reload or a change of reports."
  await dialog.confirm(question, detail, accept: "Clear", is_destructive: true)
}
