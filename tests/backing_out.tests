// Backing out, by a rollout of the plan with `add` and `remove` swapped.

import overrides { Node, Plan, Refusal, group, leaf, plan, rollout }
import ./fixtures { device, written }

// The README's checked way back, from the nodes as they are `now`.
fn backing_out(start: [Node<Text>], now: [Node<Text>]) -> List<Text> {
  found = plan(start)
  written(rollout(now, Plan { cost: 0, keep: found.keep, remove: found.add, add: found.remove }))
}

fn two_copies() -> List<Node<Text>> { [group("t"), device("a", "t", "x"), device("b", "t", "x")] }

fn one_default() -> List<Node<Text>> {
  [group("t", existing: :declared("x")), leaf("a", "t", ["x"]), leaf("b", "t", ["x"])]
}

test "the way back undoes as much as has landed" {
  expect backing_out(two_copies(), one_default()) == ["a ->x, b ->x", "t x>-"]

  var partway = two_copies()
  partway[0].existing = :declared("x")
  expect backing_out(two_copies(), partway) == ["t x>-"]
}

test "the way back is refused if a leaf that has joined would lose its value" {
  expect backing_out(
    two_copies(),
    one_default() + [leaf<Text>("n", "t", ["x"])],
  ) fails Refusal.ends_without_value("n")
}

test "the way back is refused for a leaf that started with no value or a wrong one" {
  var start = one_default()
  start[0].existing = :nothing
  expect backing_out(start, one_default()) fails Refusal.ends_without_value("a")

  start[0].existing = :declared("y")
  expect backing_out(start, one_default()) fails Refusal.ends_unaccepted("a")
}
