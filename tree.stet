// A hierarchy in the form that the search works on, with numbers in place of names and values.

pub type NodeId = Size
pub type ValueId = Size
pub type Cost = Int where it >= 0

// `allowed` lists the values that the node may end up with, and `existing` is the one that it
// declares today. A pin allows only its own value.
pub data Node { parent: NodeId?, allowed: List<ValueId>, existing: ValueId?, is_pinned: Bool }
  where not allowed.is_empty(), not is_pinned or allowed.all(value => existing == value)

// In a list, `[from][to]` is the cost of declaring `to` below a parent that has `from`.
pub type Costs = one_per_change | listed(List<List<Cost>>)

// A parent comes before its children, so one loop can go down the tree or up it, however deep it
// is.
pub data Tree { nodes: List<Node>, value_count: Size, costs: Costs }
  where every id, node in nodes {
    if node.parent is some(parent) { parent < id }
  },
    if costs is :listed(rows) {
      rows.size == value_count and rows.all(row => row.size == value_count)
    },
    nodes.all(node => node.allowed.all(value => value < value_count))

// What a placement, or a part of one, is judged by. The cost is wide enough for every node to pay
// the largest Cost, which a caller may well use to mean "never".
pub data Score { cost: i128 = 0, removed: Int = 0, added: Int = 0 }

pub fn Score.plus(self, other: Score) -> Score {
  Score { cost: @cost + other.cost, removed: @removed + other.removed, added: @added + other.added }
}

// The cost comes first. Ties go to the fewest removals, and then to the fewest additions.
pub fn Score.beats(self, other: Score) -> Bool {
  if @cost != other.cost { return @cost < other.cost }
  if @removed != other.removed { return @removed < other.removed }
  @added < other.added
}

// Says whether the node has a declaration when it ends up with `value`. `inherited` is its parent's
// value, or none at the top.
pub fn Node.declares(self, inherited: ValueId?, value: ValueId) -> Bool {
  @is_pinned or inherited != value
}

fn Costs.of_change(self, from: ValueId, to: ValueId) -> Cost {
  match self {
    :one_per_change => 1
    :listed(rows) => rows[from][to]
  }
}

// Scores one node's own part of a placement.
pub fn Tree.score_at(self, id: NodeId, inherited: ValueId?, value: ValueId) -> Score {
  node = @nodes[id]
  declares = node.declares(inherited, value)
  keeps = declares and node.existing == value
  Score {
    cost: if inherited is some(from) and from != value { @costs.of_change(from, value) } else { 0 },
    removed: Int(node.existing is not none and not keeps),
    added: Int(declares and not keeps),
  }
}

// What each node declares, and the value that it ends up with.
pub data Placement { declared: List<ValueId?>, values: List<ValueId> }
