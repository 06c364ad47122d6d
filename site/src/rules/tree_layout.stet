// Lays out a tree of callers from left to right. Heights are in pixels.
import ./callers { Branch, fork }
import ./release { Release }
import ./report { count_installations }

pub const columns = 3
pub const most_first_branches = 7
pub const trunk_height = 112.0

const least_box_height = 36.0
const gap = 4.0

// Branches that there's no room for are drawn together, as `others`.
pub type Caller = function(Text) | nobody | others(count: Int)

// A box, and the ribbon that leads to it. The ribbon's thickness stands for its reports, and it
// leaves the box before at `source`. `limb` numbers the branch of the trunk that it grows from.
pub data Node {
  caller: Caller,
  reports: Int,
  installations: Int,
  first_seen: Release,
  column: Int,
  limb: Int,
  middle: F64,
  height: F64,
  thickness: F64,
  source: F64 = 0.0,
}

// The trunk is halfway down.
pub data Layout { nodes: List<Node> = [], height: F64 = 0.0 }

type Shoot { caller: Caller, branch: Branch }

pub fn lay_out(trunk: Branch) -> Layout {
  total = trunk.reports.size
  lay_out_fork(prune(fork(trunk), most_first_branches), total, total, 0)
}

// Stacks the shoots that leave one box, which has `through` reports out of the tree's `total`.
fn lay_out_fork(shoots: [Shoot], through: Int, total: Int, column: Int) -> Layout {
  var layout = Layout {}
  for at, shoot in shoots { layout.put_below(lay_out_shoot(shoot, total, column), at) }

  layout.grow_to(box_height(through, total) + gap)
  var edge = (layout.height - thickness_of(through, total)) / 2.0
  for edit node in layout.nodes {
    if node.column == column {
      node.source = edge + node.thickness / 2.0
      edge += node.thickness
    }
  }

  layout
}

fn lay_out_shoot(shoot: Shoot, total: Int, column: Int) -> Layout {
  reports = shoot.branch.reports
  twigs = if column + 1 < columns and shoot.caller is :function(_) {
    shoot.branch.twigs()
  } else {
    []
  }

  // A branch gets room for more callers the more of the reports it carries.
  room = if reports.size * 20 < total { 1 } else { 2 + reports.size * 4 / total }
  var layout = lay_out_fork(prune(twigs, room), reports.size, total, column + 1)
  layout.nodes.insert(0, Node {
    caller: shoot.caller,
    reports: reports.size,
    installations: count_installations(reports),
    first_seen: shoot.branch.first_seen(),
    column,
    limb: 0,
    middle: layout.height / 2.0,
    height: box_height(reports.size, total),
    thickness: thickness_of(reports.size, total),
  })

  layout
}

// If the branches don't all fit, the smallest share the last place.
fn prune(branches: [Branch], room: Int) -> List<Shoot> {
  kept = if branches.size <= room { branches.size } else { room - 1 }
  var shoots = branches[..kept].map(branch => Shoot { caller: caller_of(branch), branch })
  if kept < branches.size {
    rest = Branch {
      function: none,
      reports: branches[kept..].flat_map(it => it.reports),
      older: branches[kept..].flat_map(it => it.older),
    }

    shoots.push(Shoot { caller: :others(branches.size - kept), branch: rest })
  }

  shoots
}

fn caller_of(branch: Branch) -> Caller { :function(branch.function else return :nobody) }

fn thickness_of(reports: Int, total: Int) -> F64 { trunk_height * F64(reports) / F64(total) }

fn box_height(reports: Int, total: Int) -> F64 {
  max(thickness_of(reports, total), least_box_height)
}

fn Layout.put_below(edit self, take part: Layout, limb: Int) {
  part.move_down(@height)
  @height += part.height
  for node in part.nodes { @nodes.push(Node { ..node, limb }) }
}

// Adds any room that's missing equally above and below.
fn Layout.grow_to(edit self, least: F64) {
  if @height >= least { return }
  @move_down((least - @height) / 2.0)
  @height = least
}

fn Layout.move_down(edit self, distance: F64) {
  for edit node in @nodes {
    node.middle += distance
    node.source += distance
  }
}
