// Every caller at every depth, including those that the drawing has no room for.
import extra/tree_view
import extra/viewers/trees { Item }
import ../rules/callers { Branch, fork }
import ../rules/report { count_installations }

// Only the open branches are worked out, since stacks can be long.
fn items_of(branches: [Branch], parent: Str, open: [Text]) -> List<Item> {
  branches.map(branch => {
    id = "{parent}\n{branch.function else ""}"
    reports = branch.reports
    installs = count_installations(reports).with_noun("install", "installs")
    Item {
      id,
      label: branch.function else "No caller left",
      detail: "{installs} · {reports.size.with_noun("report", "reports")} · since {branch.first_seen().name()}",
      is_branch: reports.any(it => not it.stack.is_empty()),
      children: if open.has(id) { items_of(branch.twigs(), id, open) } else { [] },
    }
  })
}

pub view CallerOutline(trunk: Branch) {
  var open = List<Text>()
  live items = items_of(fork(trunk), "", @open)

  <tree_view.Tree
    items={@items}
    label="Every caller"
    open={@open}
    on.open={@open = value}
    style.max-height="26rem"
  >
    view text(row) {
      <span class="code">{row.label}</span> " " <small class="muted">{row.detail}</small>
    }
  </tree_view.Tree>
}
