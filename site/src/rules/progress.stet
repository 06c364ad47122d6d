// Divides one bar among the groups by their reports, with the settled ones first.
import ./groups { Group }
import ./verdicts { Signature, Status }

pub const status_order: List<Status> = [:settled, :unblamed, :doubtful]

// A group with less than this share of the reports would be too thin to see.
const least_share = 0.002

// `start` counts the reports on the tiles before it. A tile that has no signature stands for all
// the thin groups with its status.
pub data Tile { signature: Signature?, status: Status, start: Int, reports: Int }

pub fn count_reports(groups: [Group], status: Status) -> Int {
  groups.sum(it => if it.status == status { it.reports.size } else { 0 })
}

pub fn tiles_of(groups: [Group]) -> List<Tile> {
  least = F64(groups.sum(it => it.reports.size)) * least_share
  var tiles = List<Tile>(), start = 0
  for status in status_order {
    end = start + count_reports(groups, status)
    for it in groups {
      if it.status == status and F64(it.reports.size) >= least {
        tiles.push(Tile { signature: it.signature, status, start, reports: it.reports.size })
        start += it.reports.size
      }
    }

    if start < end {
      tiles.push(Tile { signature: none, status, start, reports: end - start })
    }

    start = end
  }

  tiles
}
