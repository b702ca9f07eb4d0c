// What a caller is told when there's no plan, or no rollout.

import overrides { Node, group, leaf, plan, plan_with_costs, rollout }

fn message(nodes: [Node<Int>], cost: Int = 1) -> Text {
  _ = plan_with_costs(nodes, (_, _) => cost) catch problem { return "{problem}" }
  "it was planned"
}

test "a list that isn't a hierarchy is refused in words that name the node" {
  expect message([group("all"), leaf("a", "all", [1]), leaf("a", "all", [2])])
    == `more than one node is named "a"`
  expect message([group("all"), leaf("a", "lab", [1])])
    == `the parent of "a" isn't in the hierarchy`
  expect message([leaf("a", "lab", [1]), group("lab", "lab")]) == `"lab" is its own ancestor`
}

test "a hierarchy with no valid placement is refused in words that say why" {
  expect message([group("all"), leaf("a", "all", [1]), leaf("b", "all", [])])
    == `"b" accepts no value`
  expect message([group("all"), leaf("a", "all", [1], :pinned(2))])
    == `"a" is pinned to a value that it doesn't accept`
  expect message([group("all")])
    == "no value is accepted or declared anywhere, so the top has none to declare"
}

test "a cost that's out of range is refused in words that say which way" {
  nodes: List<Node<Int>> = [leaf("all", none, [1]), leaf("a", "all", [2]), leaf("b", "all", [3])]
  expect message(nodes, cost: -5) == "a change of value costs -5, which is less than 0"
  expect message(nodes, cost: Int.max_value())
    == "even the cheapest placement costs more than an Int can hold"
}

fn rollout_message(nodes: [Node<Int>], limit: Int? = none) -> Text {
  found = plan<Int>([group("all"), leaf("a", "all", [1], :declared(1))])
  _ = rollout(nodes, found, limit) catch reason { return "{reason}" }
  "it was rolled out"
}

test "a rollout is refused in words that say why" {
  expect rollout_message([], limit: 0) == "a wave is limited to 0 steps, which is less than 1"
  expect rollout_message([group("all", "all")]) == `"all" is its own ancestor`
  expect rollout_message([group("all", existing: :declared(2))])
    == `what "all" declares is neither what the plan started from nor what it ends with`
  expect rollout_message([group("all"), leaf("a", "all", [1], :pinned(1))])
    == `the plan changes or removes the pinned declaration of "a"`
  expect rollout_message([leaf("b", none, [1])]) == `"b" would end with no value`
  expect rollout_message([group("all"), leaf("b", "all", [2])])
    == `"b" would end with a value that it doesn't accept`
}
