// A bar that holds every counted report, cut into its groups. It fills with green as they're
// settled.
import ../desk
import ../library
import ../news
import ../open_group
import ../rules/progress { Tile, count_reports, status_order, tiles_of }
import ../rules/short_signatures { short_title }
import ../rules/verdicts { Signature, Status, status_label }
import ../work
import ./labels { StatusMark }

pub view Mosaic() {
  live tiles = tiles_of(work.bugs)

  <section class="mosaic" aria-label="Progress">
    // The bug list offers the same groups to the keyboard and to screen readers.
    <div class="tiles" aria-hidden="true">
      for tile in @tiles key identity_of(tile) { <TileBox tile={tile}/> }
    </div>
    <p class="news two-lines" role="status">
      if not news.latest.is_empty() {
        {news.latest}
      } else if library.source == :sample {
        "This made-up social app has {library.planted.size} bugs, and shared helpers lump them together. Can you tell them apart?"
      } else {
        "Each block is a group, as wide as its share of the reports."
      }
    </p>
    <ul class="legend" aria-label="Reports by status">
      for status in status_order {
        reports = count_reports(work.bugs, status)
        if reports > 0 or status != :unblamed {
          <li>
            <StatusMark status={status}/>"{status_label(status)} " <b>{reports.with_commas()}</b>
          </li>
        }
      }
    </ul>
  </section>
}

fn percent(reports: Int) -> F64 { 100.0 * F64(reports) / F64(library.counted.size) }

view TileBox(tile: Tile) {
  live name = if tile.signature is some(signature) {
    short_title(signature)
  } else {
    "Small groups"
  }

  <button
    tabindex="-1"
    class="plain tile"
    class.open={tile.signature is some(signature) and signature == open_group.current?.signature}
    data-status={tile.status}
    data-tip="{@name}: {tile.reports.with_noun("report", "reports")}"
    style.left="{percent(tile.start)}%"
    style.width="{percent(tile.reports)}%"
    on.click={if tile.signature is some(signature) { desk.open(signature) }}
  >
    <span class="code">{@name}</span>
  </button>
}

// A group keeps its tile when its status changes, so that the tile slides to its new place.
fn identity_of(tile: Tile) -> (Signature?, Status?) {
  (tile.signature, if tile.signature is none { tile.status } else { none })
}
