// The ranked list of groups, on the page and as a download.
import browser
import fields
import icons { Icon }
import extra/data_table
import ../desk
import ../draft
import ../library
import ../open_group
import ../rules/groups { Group }
import ../rules/ownership { own_notes }
import ../rules/verdicts { Signature, Status, title_of }
import ../rules/write_up { write_up }
import ../work
import ./labels { GroupName, StatusMark }

data Row {
  rank: Int,
  title: Text,
  signature: Signature,
  status: Status,
  installations: Int,
  reports: Int,
  first_seen: Text,
  // The table would sort 4.10 before 4.9, so it's given this to sort by.
  release_order: Int,
}

Row is fields.Fields

fn rows_of(groups: [Group]) -> List<Row> {
  releases = groups.map(it => it.first_seen).sorted()
  var rows = List<Row>()
  for at, it in groups {
    rows.push(Row {
      rank: at + 1,
      title: title_of(it.signature),
      signature: it.signature,
      status: it.status,
      installations: it.installations,
      reports: it.reports.size,
      first_seen: it.first_seen.name(),
      release_order: releases.partition_point(release => release < it.first_seen),
    })
  }

  rows
}

// Lists every group, or `only` some, which keep their ranks.
pub view BugList(only: read Set<Signature>? = none, on.open) {
  live columns = [
    data_table.column("rank", "#", searchable: false),
    data_table.column("title", "Blamed on", cell_class: "wrap"),
    data_table.column("installations", "Installs", searchable: false),
    data_table.column("reports", "Reports", cell_class: "muted", searchable: false),
    data_table.column("release_order", "Since", searchable: false),
  ]
  live rows = rows_of(work.bugs).filter(row => only?.has(row.signature) else true)
  live signatures = work.bugs.map(it => it.signature)
  live table = data_table.table(@rows, row => "{row.rank}", @columns, default_sort: "rank")

  <data_table.Search table={@table} label="Find a function"/>
  <data_table.Table
    table={@table}
    label="Bugs"
    cards={false}
    class="bugs"
    empty="There are no reports yet."
  >
    view cell(row, field) {
      match field {
        "title" => <BugLink row={row} among={@signatures} on.open={on.open()}/>
        "installations" => "{row.installations.with_commas()}"
        "reports" => "{row.reports.with_commas()}"
        "release_order" => "{row.first_seen}"
        else => "{@table.cell_text(row, field)}"
      }
    }
  </data_table.Table>
  if @table.page_count > 1 { <data_table.Footer table={@table} class="pages"/> }
}

view BugLink(row: Row, among: [Signature], on.open) {
  <button
    class="plain row-link bug"
    aria-label="Open {row.title}"
    aria-current={if open_group.position == row.rank - 1 { "true" } else { none }}
    on.click={
      desk.open(row.signature)
      on.open()
    }
  >
    <StatusMark status={row.status}/>
    <GroupName signature={row.signature} among={among}/>
    if not own_notes(work.placed_notes, row.signature).is_empty() {
      <span class="has-notes" role="img" aria-label="Has notes">
        <Icon name={icons.sticky_note}/>
      </span>
    }
  </button>
}

pub fn download_bug_list() {
  draft.heed(:downloading)
  text = write_up(work.bugs, work.placed_notes, library.chosen_release)
  Files.download(File([text], "bug-list.txt"))
}
