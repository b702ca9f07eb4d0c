// Backing out, by a rollout of the plan with `add` and `remove` swapped.

import overrides { Node, Plan, Refusal, group, leaf, plan, rollout }
import ./fixtures { changing_default, device, redeclared, written }

// The README's checked way back, from the nodes as they are `now`.
fn backing_out(start: [Node<Text>], now: [Node<Text>], until_last: [Text] = []) -> List<Text> {
  found = plan(start)
  back = Plan<Text> { cost: 0, keep: found.keep, remove: found.add, add: found.remove }
  written(rollout(now, back, until_last: until_last))
}

fn two_copies() -> List<Node<Text>> { [group("t"), device("a", "t", "x"), device("b", "t", "x")] }

fn one_default() -> List<Node<Text>> {
  [group("t", existing: :declared("x")), leaf("a", "t", ["x"]), leaf("b", "t", ["x"])]
}

// What `changing_default` is like once its plan has been rolled out in full.
fn changed_default() -> List<Node<Text>> {
  [group<Text>("u", existing: :declared("y")), device("off", "u", "x")]
    + ["c", "d", "e"].map(name => leaf<Text>(name, "u", ["y"]))
}

test "the way back undoes as much as has landed" {
  expect backing_out(two_copies(), one_default()) == ["a ->x, b ->x", "t x>-"]

  var partway = two_copies()
  partway[0].existing = :declared("x")
  expect backing_out(two_copies(), partway) == ["t x>-"]
}

test "the way back is refused if a leaf that has joined would lose its value" {
  expect backing_out(
    two_copies(),
    one_default() + [leaf<Text>("n", "t", ["x"])],
  ) fails Refusal.ends_without_value("n")
}

test "the way back is refused for a leaf that started with no value or a wrong one" {
  var start = one_default()
  start[0].existing = :nothing
  expect backing_out(start, one_default()) fails Refusal.ends_without_value("a")

  start[0].existing = :declared("y")
  expect backing_out(start, one_default()) fails Refusal.ends_unaccepted("a")
}

test "the way back takes a list, like any rollout" {
  expect backing_out(changing_default(none), changed_default(), ["c"])
    == ["d ->y, e ->y", "c ->y", "u y>x", "off x>-"]
}

test "the way back is refused if an addition has since been pinned" {
  now = redeclared(changed_default(), [("off", :pinned("x"))])
  expect backing_out(changing_default(none), now) fails Refusal.changes_pin("off")
}
