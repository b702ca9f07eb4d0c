// Each node is under the one before, and the last is the only leaf.
fn chain(changes: [Change]) -> Tree {
  Tree {
    nodes: List.filled_by(changes.size, id => {
      Node { parent: Size.of(id - 1), is_leaf: id == changes.size - 1, change: changes[id] }
    }),
  }
}

test "an addition lands before anything changes up to the present source" {
  source = each(Change.remove, Change.replace)
  expect earliest(chain([:replace, source, :add, :nothing, :add, :nothing]))
    == [0, 1, 1, none, 0, none]
}

test "a removal waits for everything up to the final source" {
  source = each(Change.add, Change.replace)
  expect earliest(chain([:replace, source, :remove, :nothing, :remove, :nothing]))
    == [0, 0, 0, none, 1, none]
}

test "a declaration that's kept or replaced shields its leaves from the steps above" {
  expect earliest(chain([:add, :remove, :keep])) == [0, 0, none]
  expect earliest(chain([:add, :remove, :replace])) == [0, 0, 0]
}

test "steps that no leaf depends on all go at once" {
  var tree = chain([:replace, :add, :remove, :add])
  tree.nodes[3].is_leaf = false
  expect earliest(tree) == [0, 0, 0, 0]
}

test "waits add up when every node is a leaf" {
  var nodes = chain([:add, :remove, :remove, :add, :add]).nodes
  for edit node in nodes { node.is_leaf = true }
  expect earliest(Tree { nodes }) == [0, 1, 2, 1, 0]
}

test "a node's sources are the nearest declarations, now and at the end" {
  found = find_sources(chain([:nothing, :add, :remove, :nothing, :replace]))
  expect found.map(sources => sources.now) == [none, none, 2, 2, 4]
  expect found.map(sources => sources.at_end) == [none, 1, 1, 1, 4]
}
