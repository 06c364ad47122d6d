// The panel that takes a person's own reports.
import browser
import icons { Icon }
import uploads
import extra/code_view
import widgets/dialog
import widgets/toasts
import ../library
import ../rules/report { Report }
import ../rules/report_file

const example = `{"id": "r1", "installation": "phone-7", "release": "4.10", "error": "SIGABRT", "stack": ["abort", "Feed.load", "main"]}`

pub view Loader(on.load) {
  var problems = List<Text>()

  // The first reports take this panel's place, so every file is checked before any is added.
  action load(files: List<File>) {
    queue if running

    @problems = []
    var reports = List<Report>()
    for file in files {
      found = await reports_in(file) catch refused {
        @problems.push("Nothing was loaded, because of {Files.name(file)}. {refused.reason}")
        continue
      }

      reports.append(found)
    }

    if not @problems.is_empty() { return }
    add_and_announce(reports)
    await on.load()
  }

  <div class="stack">
    <p>
      "Put one report on each line, as JSON, with the function that failed first in its stack. Your reports stay in this browser."
    </p>
    <code_view.Code
      text={example}
      language="json"
      title="reports.jsonl"
      line_numbers={false}
      wrap={true}
    />
    <uploads.DropZone class="empty" on.files={load(value)}>
      <uploads.FileButton class="primary" on.files={load(value)}>
        <Icon name={icons.upload}/>"Choose files"
      </uploads.FileButton>
      <p>"or drop them here"</p>
    </uploads.DropZone>
    for at, problem in @problems key at { <p class="alert danger" role="alert">{problem}</p> }
    <p>
      <button class="link" on.click={download_sample()}>
        "Download the sample in this format"
      </button>
    </p>
  </div>
}

pub view LoaderDialog(on.close) {
  <dialog.Dialog aria-label="Load reports" on.close={on.close()}>
    <h2>"Load reports"</h2>
    <Loader on.load={on.close()}/>
    <footer><button on.click={on.close()}>"Close"</button></footer>
  </dialog.Dialog>
}

type Refused { reason: Text }

fn reports_in(file: File) -> List<Report> {
  text = await Files.read_text(file) else fail Refused { reason: "It isn't UTF-8 text." }
  reports = report_file.read(text) catch bad {
    fail Refused { reason: "Line {bad.number}: {bad.reason}" }
  }

  if reports.is_empty() { fail Refused { reason: "It has no reports." } }
  reports
}

fn add_and_announce(reports: [Report]) {
  added = library.add(reports)
  repeats = if added < reports.size {
    ", and skipped {(reports.size - added).with_noun("repeat", "repeats")}"
  } else {
    ""
  }

  toasts.show("Added {added.with_noun("report", "reports")}{repeats}.", kind: :success)
}

fn download_sample() {
  Files.download(File([report_file.write(library.sample_reports)], "murmur.jsonl"))
}

pub action ask_to_remove_own() {
  skip if running

  detail = "Your verdicts and notes are kept, and apply to the next reports that you load."
  if await dialog.confirm("Remove your reports?", detail, accept: "Remove", is_destructive: true) {
    library.remove_own()
  }
}
