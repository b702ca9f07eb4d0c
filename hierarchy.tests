fn node(
  name: Str,
  take parent: Text?,
  take accepts: List<Int>? = none,
  existing: Existing<Int> = :nothing,
) -> Node<Int> {
  Node { name, parent, accepts, existing }
}

fn read(nodes: [Node<Int>]) -> Numbering<Int> {
  var numbering = number(nodes, [])
  numbering.set_costs((from, to) => 10 * from + to)
  numbering
}

test "children may be listed before their parents" {
  numbering = read([node("leaf", "group", [7]), node("group", "top"), node("top", none)])
  expect numbering.ids == [2, 1, 0]
  expect numbering.tree.nodes.map(each_node => each_node.parent) == [none, 0, 1]
}

test "a group allows every value, a leaf those it accepts, and a pin its own" {
  numbering = read([
    node("top", none),
    node("a", "top", [7, 8, 7], :declared(9)),
    node("b", "top", [7, 8], :pinned(8)),
  ])

  expect numbering.values == [7, 8, 9]
  expect numbering.tree.nodes == [
    numbered.Node { parent: none, allowed: [0, 1, 2], existing: none, is_pinned: false },
    numbered.Node { parent: 0, allowed: [0, 1], existing: 2, is_pinned: false },
    numbered.Node { parent: 0, allowed: [1], existing: 1, is_pinned: true },
  ]
}

test "costs are by parent and then child, and keeping a value is free" {
  expect read([node("top", none, [1, 2])]).tree.costs == :listed([[0, 12], [21, 0]])
}

test "a list that isn't a hierarchy is refused" {
  top = node("top", none, [1])
  expect read([top, top]) fails :duplicate_name("top")
  expect read([top, node("a", "tpo")]) fails :unknown_parent("a")
  expect read([top, node("a", "a")]) fails :cycle("a")
}

test "a cycle is reported by a node that's on it" {
  expect read([node("leaf", "a", [1]), node("a", "b"), node("b", "a")]) fails :cycle("a")
}

test "a hierarchy with no valid placement is refused" {
  expect read([node("a", none, [])]) fails :accepts_nothing("a")
  expect read([node("a", none, [1], :pinned(2))]) fails :unacceptable_pin("a")
  expect read([node("a", none)]) fails :no_values
}

test "a negative cost is refused" {
  expect read([node("a", none, [0, -1])]) fails :negative_cost(-1)
}

test "a problem names its node" {
  expect "{Problem.unknown_parent("lab-1")}" == `the parent of "lab-1" isn't in the hierarchy`
}
