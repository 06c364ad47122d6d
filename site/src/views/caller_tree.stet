// Draws a group's callers as boxes, joined by ribbons that are as thick as the reports they carry.
import ../rules/callers { Branch }
import ../rules/short_names { short_name }
import ../rules/tree_layout { Node, lay_out, trunk_height }
import ../work
import ./labels { Breakable, VerdictIcon }
import ./verdict_menu { VerdictMenu }

// Widths are percentages of the drawing's, so that it stretches with the window.
const trunk_width = 17.5
const ribbon_width = 5.5
const box_width = 22.0

// A short tree grows by up to this much, to use the room that it has.
const most_stretch = 1.8

// A box that's this many pixels high has room for a third line.
const tall_box = 60.0

// These count bytes, since no character is wider than as many letters as it has bytes.
const ending_size = 9
const longest_in_trunk = 40

fn left_of(column: Int) -> F64 {
  trunk_width + ribbon_width + F64(column) * (box_width + ribbon_width)
}

fn ribbon_path(node: Node) -> Text {
  to = left_of(node.column)
  (from, bend) = (to - ribbon_width, to - ribbon_width / 2.0)

  // Even a single report has to be visible.
  half = max(node.thickness, 1.5) / 2.0
  (start, end) = (node.source, node.middle)
  "M{from} {start - half} C{bend} {start - half} {bend} {end - half} {to} {end - half} "
    + "V{end + half} C{bend} {end + half} {bend} {start + half} {from} {start + half} Z"
}

pub view CallerTree(leader: Str, trunk: Branch) {
  live layout = lay_out(trunk)
  live shown: List<Text> =
    @layout.nodes.filter_map(it => if it.caller is :function(name) { name } else { none })

  <div class="scroller">
    <div
      class="tree"
      style.min-height="{@layout.height}px"
      style.max-height="{@layout.height * most_stretch}px"
    >
      <svg viewBox="0 0 100 {@layout.height}" preserveAspectRatio="none" aria-hidden="true">
        for at, node in @layout.nodes key at { <path data-limb={node.limb} d={ribbon_path(node)}/> }
      </svg>
      <div
        class="trunk"
        style.width="{trunk_width}%"
        style.height="{100.0 * trunk_height / @layout.height}%"
      >
        if leader.size > longest_in_trunk {
          <BothEnds name={leader}/>
        } else {
          <span class="code"><Breakable name={leader}/></span>
        }
        <small>{trunk.reports.size.with_noun("report", "reports")}</small>
      </div>
      for at, node in @layout.nodes key (at, node.caller) {
        <NodeBox node={node} shown={@shown} scale={100.0 / @layout.height}/>
      }
    </div>
  </div>
}

// `scale` turns the layout's heights into percentages.
view NodeBox(node: Node, shown: [Text], scale: F64) {
  <div
    class="node"
    data-limb={node.limb}
    data-column={node.column}
    style.left="{left_of(node.column)}%"
    style.width="{box_width}%"
    style.top="{(node.middle - node.height / 2.0) * scale}%"
    style.height="{node.height * scale}%"
  >
    match node.caller {
      :function(name) => <VerdictMenu subject={:function(name)} class="plain face" title={name}>
        <Face node={node} shown={shown}/>
      </VerdictMenu>
      else => <div class="face vague"><Face node={node} shown={shown}/></div>
    }
  </div>
}

view Face(node: Node, shown: [Text]) {
  <span class="name">
    match node.caller {
      :function(name) => {
        <BothEnds name={short_name(name, shown)}/>
        if work.verdicts.get(name) is some(verdict) {
          <span class="ruling" data-verdict={verdict} role="img" aria-label={verdict.label}>
            <VerdictIcon verdict={verdict}/>
          </span>
        }
      }
      :nobody => "No caller left"
      :others(count) => "{count} small branches"
    }
  </span>
  <small>
    "{node.installations.with_noun("install", "installs")} · since {node.first_seen.name()}"
  </small>
  if node.height >= tall_box {
    <small>{node.reports.with_noun("report", "reports")}</small>
  }
}

// If the name doesn't fit, the style sheet cuts its beginning short, so what's lost is the middle.
view BothEnds(name: Str) {
  ending = name.last_bytes(ending_size)

  <span class="code" style.--ending-width="{ending_size}ch">
    <span class="beginning">{name.first_bytes(name.size - ending.size)}</span>
    <span class="ending">{ending}</span>
  </span>
}
