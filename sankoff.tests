import ./tree { Costs, Node }

fn node(parent: NodeId?, take allowed: List<ValueId>, existing: ValueId? = none) -> Node {
  Node { parent, allowed, existing, is_pinned: false }
}

type Placed { declared: List<ValueId?>, values: List<ValueId>, score: Score }

fn place(take nodes: List<Node>, take costs: Costs = :one_per_change) -> Placed {
  tree = Tree { nodes, value_count: 2, costs }
  Placement { declared, values } = best_placement(tree, score_subtrees(tree))
  Placed { declared, values, score: score_values(tree, values) }
}

test "the top takes the value that most leaves want" {
  placement = place([node(none, [0, 1]), node(0, [1]), node(0, [0]), node(0, [1])])
  expect placement.values == [1, 1, 0, 1]
  expect placement.declared == [1, none, 0, none]
  expect placement.score == Score { cost: 1, removed: 0, added: 2 }
}

test "a cost runs from the parent's value to the child's" {
  placement =
    place([node(none, [0, 1]), node(0, [1]), node(0, [0]), node(0, [1])], :listed([[0, 2], [5, 0]]))
  expect placement.declared == [0, 1, none, 1]
  expect placement.score.cost == 4
}

test "a tie in cost goes to the placement that keeps a declaration" {
  kept = each(0..2)
  placement = place([node(none, [0, 1]), node(0, [kept], existing: kept), node(0, [1 - kept])])
  expect placement.declared == [1 - kept, kept, none]
}

test "a tie in cost and removals goes to the fewest additions" {
  placement = place([node(none, [0, 1]), node(0, [1])], :listed([[0, 0], [0, 0]]))
  expect placement.declared == [1, none]
}

test "a declaration that repeats its parent's value stays only if it's pinned" {
  pin = Node { parent: 0, allowed: [1], existing: 1, is_pinned: true }
  placement = place([node(none, [0, 1]), pin, node(0, [1], existing: 1)])
  expect placement.declared == [1, 1, none]
  expect placement.score == Score { cost: 0, removed: 1, added: 1 }
}
