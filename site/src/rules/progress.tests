import ./groups { group }
import ./helpers { crash, judged }

test "settled groups come first, and thin ones share a tile" {
  var reports = List.filled(990, crash("ann", "4.9", "free"))
  reports.append(List.filled(8, crash("bo", "4.9", "feed")))
  reports.extend([crash("cy", "4.9", "chat"), crash("di", "4.9", "photo")])
  expect tiles_of(group(reports, judged(culprits: "feed"))) == [
    Tile { signature: ["feed"], status: :settled, start: 0, reports: 8 },
    Tile { signature: ["free"], status: :doubtful, start: 8, reports: 990 },
    Tile { signature: none, status: :doubtful, start: 998, reports: 2 },
  ]
}
