// What a placement is, when it's valid and what it's judged by, on a numbered tree. The search's
// claims are stated in these terms, which call nothing that the search does.

import ../tree { NodeId, Placement, Tree, ValueId }

// The value of the node's parent, or none at the top.
pub spec fn inherited_at(tree: Tree, values: [ValueId], id: Int) -> ValueId? {
  node = try tree.nodes.get(id)
  values.get(try node.parent)
}

// Each of the first `values.size` nodes has a value that it allows.
pub spec fn is_allowed(tree: Tree, values: [ValueId]) -> Bool {
  every id, value in values { tree.nodes.get(id) is some(node) and node.allowed.has(value) }
}

// Each node's value is the one that it declares or else inherits, and is one that it allows. Each
// pin is in place.
pub spec fn is_valid(tree: Tree, placement: Placement) -> Bool {
  placement.declared.size == tree.nodes.size
    and placement.values.size == tree.nodes.size
    and every id, node in tree.nodes {
      (placement.declared[id] else inherited_at(tree, placement.values, id)) == placement.values[id]
        and node.allowed.has(placement.values[id])
        and if node.is_pinned { placement.declared[id] == node.existing }
    }
}

// Only a pin declares the value that its node would inherit anyway.
pub spec fn has_no_repeats(tree: Tree, placement: Placement) -> Bool {
  every id, declared in placement.declared {
    if declared is not none and declared == inherited_at(tree, placement.values, id) {
      tree.nodes.get(id) is some(node) and node.is_pinned
    }
  }
}

// The cost of going from a parent's value to its child's.
pub spec fn change_cost(tree: Tree, from: ValueId?, to: ValueId?) -> Int {
  if from is some(above) and to is some(value) and above != value {
    :listed(rows) = tree.costs else return 1
    row = rows.get(above) else return 0
    row.get(value) else 0
  } else {
    0
  }
}

pub spec fn total_cost(tree: Tree, values: [ValueId]) -> Int {
  range_list(0, tree.nodes.size).sum(id => {
    change_cost(tree, inherited_at(tree, values, id), values.get(id))
  })
}

// The number of existing declarations that are removed or changed.
pub spec fn removals(tree: Tree, placement: Placement) -> Int {
  range_list(0, tree.nodes.size)
    .count(id => is_lost(existing_at(tree, id), declared_at(placement, id)))
}

// The number of declarations that are new or changed.
pub spec fn additions(tree: Tree, placement: Placement) -> Int {
  range_list(0, tree.nodes.size)
    .count(id => is_lost(declared_at(placement, id), existing_at(tree, id)))
}

pub spec fn is_lost(before: ValueId?, after: ValueId?) -> Bool {
  before is not none and after != before
}

pub spec fn existing_at(tree: Tree, id: Int) -> ValueId? { (try tree.nodes.get(id)).existing }

pub spec fn declared_at(placement: Placement, id: Int) -> ValueId? {
  try placement.declared.get(id)
}
