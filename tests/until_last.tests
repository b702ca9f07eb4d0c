// Rollouts with a list of nodes to leave until last.

import overrides { Existing, Node, Refusal, group, leaf, plan, rollout }
import ./fixtures {
  changing_default, device, fleet, from_the_start, redeclared, stray_defaults, time_zones, written,
}

fn leaving(nodes: [Node<Text>], names: [Text], limit: Int? = none) -> List<Text> {
  written(rollout(nodes, plan(nodes), limit, until_last: names))
}

fn five_copies() -> List<Node<Text>> {
  top = group<Text>("t", existing: :declared("x"))
  [top] + ["a", "b", "c", "d", "e"].map(name => device(name, "t", "x"))
}

// The copies on g, a and b can go in any order.
fn harmless_copies(parent: Text?, existing: Existing<Text>) -> List<Node<Text>> {
  [
    group("t", parent, existing),
    group("g", "t", :declared("x")),
    device("a", "g", "x"),
    device("b", "g", "x"),
  ]
}

// The copies on g, a and b are in the same branch as the default that changes.
fn copies_under_a_changing_default() -> List<Node<Text>> {
  changing_default(none)
    + [group<Text>("g", "u", :declared("y")), device("a", "g", "y"), device("b", "g", "y")]
}

test "a listed step goes in a wave of its own at the end, and the limit cuts the waves afterward" {
  expect leaving(five_copies(), ["b"]) == ["a x>-, c x>-, d x>-, e x>-", "b x>-"]
  expect leaving(five_copies(), ["b"], 3) == ["a x>-, c x>-, d x>-", "e x>-", "b x>-"]
}

test "the list's order and repeats don't matter, and the last wave is cut too" {
  expect leaving(five_copies(), ["e", "a", "c", "a"], 2)
    == ["b x>-, d x>-", "a x>-, c x>-", "e x>-"]
}

test "a wave that's left empty is dropped" {
  expect leaving(five_copies(), ["a", "b", "c", "d", "e"]) == ["a x>-, b x>-, c x>-, d x>-, e x>-"]
}

test "a listed step keeps its leaves" {
  expect leaving(time_zones(), ["b"]) == ["all ->utc", "a utc>-", "b gmt>- [b gmt>utc]"]
}

test "listed steps from different waves go together" {
  expect leaving(stray_defaults(), ["a", "b"]) == ["g y>-, e z>-", "a x>-, b x>-"]
}

test "a name stands for its node alone, and is ignored if it has no step or no node" {
  nodes: List<Node<Text>> = [
    group("t", existing: :declared("x")),
    group("g", "t"),
    device("a", "g", "x"),
    device("b", "g", "x"),
    device("c", "t", "x"),
  ]

  expect leaving(nodes, ["g", "q"]) == ["a x>-, b x>-, c x>-"]
}

test "a listed node is resumed, or refused, like any other" {
  found = plan(five_copies())
  var nodes = five_copies()
  for at in [1, 3, 4, 5] { nodes[at].existing = :nothing }
  expect written(rollout(nodes, found, until_last: ["b"])) == ["b x>-"]

  nodes = five_copies()
  nodes[2].existing = :declared("z")
  expect rollout(nodes, found, until_last: ["b"]) fails Refusal.unexpected_declaration("b")

  nodes[2].existing = :pinned("x")
  expect rollout(nodes, found, until_last: ["b"]) fails Refusal.changes_pin("b")
}

test "an empty list changes nothing" {
  nodes = each(fleet(), time_zones(), stray_defaults())
  expect leaving(nodes, []) == from_the_start(nodes)
}

test "steps that would give a leaf a wrong value follow the listed step that they need" {
  expect leaving(fleet(), ["s"]) == ["s ->x", "t x>y", "c y>-, d y>-, e y>-"]
  expect leaving(fleet(), ["t"]) == ["s ->x", "t x>y", "c y>-, d y>-, e y>-"]
  expect leaving(time_zones(), ["all"]) == ["all ->utc", "a utc>-, b gmt>- [b gmt>utc]"]
}

test "steps that don't need a listed one still go before it" {
  expect leaving(stray_defaults(), ["g"]) == ["b x>-, e z>-", "g y>-", "a x>-"]
}

test "a listed step that nothing needs doesn't stall those that wait for another" {
  expect leaving(fleet(), ["s", "c"]) == ["s ->x", "t x>y", "d y>-, e y>-", "c y>-"]
  expect leaving(stray_defaults(), ["g", "b", "e"]) == ["g y>-", "a x>-", "b x>-, e z>-"]
}

test "listed steps don't go together if one needs the other" {
  expect leaving(stray_defaults(), ["a", "g"]) == ["b x>-, e z>-", "g y>-", "a x>-"]
}

// If a went first, it would keep x, and then get y from a step that doesn't list it.
test "a step that lists a leaf is still the one that changes its value" {
  nodes: List<Node<Text>> = [
    group("t", existing: :declared("x")),
    leaf("a", "t", ["y"], :declared("x")),
    leaf("b", "t", ["y"]),
  ]

  expect leaving(nodes, ["t"]) == ["t x>y [b x>y]", "a x>- [a x>y]"]
}

test "a copy needn't wait for a listed copy above it, which has the same value" {
  nodes: List<Node<Text>> = [
    group("t", existing: :declared("x")),
    group("g", "t", :declared("x")),
    device("a", "g", "x"),
  ]

  expect from_the_start(nodes) == ["g x>-", "a x>-"]
  expect leaving(nodes, ["g"]) == ["a x>-", "g x>-"]
  expect leaving(nodes, ["g", "a"]) == ["g x>-, a x>-"]
}

test "a copy needn't wait for a listed exception below it, which inherits the same value" {
  nodes: List<Node<Text>> = [
    group("t", existing: :declared("x")),
    group("g", "t", :declared("x")),
    leaf("a", "g", ["y"]),
    leaf("b", "g", ["x"]),
  ]

  expect from_the_start(nodes) == ["a ->y [a x>y]", "g x>-"]
  expect leaving(nodes, ["a"]) == ["g x>-", "a ->y [a x>y]"]
}

test "a clash in one branch doesn't bring a listed step forward in another" {
  nodes = each(
    harmless_copies(none, :declared("x")) + changing_default(none),
    harmless_copies(none, :declared("x")) + changing_default("t"),
    changing_default(none) + harmless_copies("u", :pinned("x")),
  )

  expect leaving(nodes, ["g", "off"])
    == ["a x>-, b x>-", "off ->x", "u x>y", "c y>-, d y>-, e y>-", "g x>-"]
  expect leaving(nodes, ["g", "off"], 2)
    == ["a x>-, b x>-", "off ->x", "u x>y", "c y>-, d y>-", "e y>-", "g x>-"]
}

test "within a branch that has a clash, a copy waits for a listed copy above it" {
  expect leaving(copies_under_a_changing_default(), ["g", "off"])
    == ["off ->x, g y>-", "u x>y", "c y>-, d y>-, e y>-, a y>-, b y>-"]
}

test "once the step that clashed has landed, a resumed rollout leaves the other listed one last" {
  start = copies_under_a_changing_default()
  now = redeclared(start, [("off", :declared("x"))])
  expect written(rollout(now, plan(start), until_last: ["g", "off"]))
    == ["u x>y", "c y>-, d y>-, e y>-, a y>-, b y>-", "g y>-"]
}

test "branches that each have a clash share their waves" {
  nodes = changing_default(none) + [group<Text>("t"), device("a", "t", "x"), device("b", "t", "x")]
  expect leaving(nodes, ["off", "t", "a"])
    == ["off ->x, t ->x", "u x>y, b x>-", "c y>-, d y>-, e y>-", "a x>-"]
}
