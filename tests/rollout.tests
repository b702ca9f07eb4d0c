// Rollouts in the usual order: their waves, a limit, resuming and refusals.

import overrides { Existing, Node, Problem, Refusal, group, leaf, plan, plan_with_costs, rollout }
import ./fixtures {
  changing_default, device, fleet, from_the_start, redeclared, stray_defaults, time_zones, written,
}

fn fleet_with(changes: [(Str, Existing<Text>)]) -> List<Node<Text>> { redeclared(fleet(), changes) }

fn resumed(nodes: [Node<Text>]) -> List<Text> { written(rollout(nodes, plan(fleet()))) }

test "a default is added before the copies go, and a pin has no step" {
  expect from_the_start(time_zones()) == ["all ->utc", "a utc>-, b gmt>- [b gmt>utc]"]
}

test "a default is replaced in one step, once its leaves no longer need it" {
  expect from_the_start(fleet()) == ["s ->x", "t x>y", "c y>-, d y>-, e y>-"]
}

test "a copy stays until the wrong value above it has gone" {
  expect from_the_start(stray_defaults()) == ["g y>-, b x>-, e z>-", "a x>-"]
}

test "an exception is added before the default that it overrides" {
  expect from_the_start([
    group("t"),
    leaf("a", "t", ["x"]),
    leaf("b", "t", ["x"]),
    leaf("c", "t", ["y"]),
  ]) == ["c ->y [c ->y]", "t ->x [a ->x] [b ->x]"]
}

test "steps are in the order of the nodes, even if children come first" {
  expect from_the_start(fleet().reversed()) == ["s ->x", "t x>y", "e y>-, d y>-, c y>-"]
}

test "a plan with costs of its own may bring in a value that no node mentions" {
  nodes: List<Node<Text>> = [group("t"), leaf("a", "t", ["x"]), leaf("b", "t", ["y"])]
  found = plan_with_costs(nodes, (from, _) => if from == "z" { 1 } else { 9 }, ["z"])
  expect written(rollout(nodes, found)) == ["a ->x [a ->x], b ->y [b ->y]", "t ->z"]
}

test "a leaf with children is listed like any other, and passes its value on" {
  expect from_the_start([leaf("b", "a", ["y"]), leaf("a", none, ["y"], :declared("x"))])
    == ["a x>y [b x>y] [a x>y]"]
}

test "a declared none isn't taken for no declaration" {
  nodes: List<Node<Int?>> = [group("t"), leaf("a", "t", [none])]
  [[step]] = rollout(nodes, plan(nodes)) else panic("there's one step")
  expect step.node == "t" and step.from is none and step.to is some(none)
  expect step.leaves is [change] and change.from is none and change.to is none
}

test "the empty text is a name and a value like any other" {
  nodes: List<Node<Text>> = [group(""), device("a", "", ""), device("b", "", "")]
  found = plan(nodes)
  expect found.cost == 0 and found.keep.is_empty()
  expect found.add.map(it => (it.node, it.value)) == [("", "")]
  expect found.remove.map(it => (it.node, it.value)) == [("a", ""), ("b", "")]
  expect written(rollout(nodes, found)) == [" ->", "a >-, b >-"]
}

test "with nothing to do there are no waves" {
  expect from_the_start([]) == []
  expect from_the_start([group("t", existing: :declared("x")), leaf("a", "t", ["x"])]) == []
}

test "a limit cuts a large wave in order, and never joins small ones" {
  found = plan(fleet())
  expect written(rollout(fleet(), found, limit: 2)) == ["s ->x", "t x>y", "c y>-, d y>-", "e y>-"]
  expect written(rollout(fleet(), found, limit: 1)) == ["s ->x", "t x>y", "c y>-", "d y>-", "e y>-"]
  expect rollout(fleet(), found, limit: each(3, 4, Int.max_value())) == rollout(fleet(), found)
}

test "a limit below 1 is refused, even with nothing to do" {
  nodes = each(fleet(), [])
  limit = each(0, -1, Int.min_value())
  expect rollout(nodes, plan(nodes), limit) fails Refusal.limit_too_low(limit)
}

test "an interrupted rollout gives only what's left" {
  var done: List<(Str, Existing<Text>)> = [
    ("s", :declared("x")),
    ("t", :declared("y")),
    ("d", :nothing),
  ]
  expect resumed(fleet_with(done)) == ["c y>-, e y>-"]

  done.extend([("c", :nothing), ("e", :nothing)])
  expect resumed(fleet_with(done)) == []
}

test "a node that has gone is ignored, and a new one gets no step" {
  nodes = fleet().filter(node => node.name != "e") + [leaf<Text>("f", "t", ["x", "y"])]
  expect resumed(nodes) == ["s ->x", "t x>y [f x>y]", "c y>-, d y>-"]
}

test "a declaration that the plan neither started from nor ends with is refused" {
  expect resumed(fleet_with([("c", :declared("z"))])) fails Refusal.unexpected_declaration("c")
  expect resumed(fleet_with([("t", :nothing)])) fails Refusal.unexpected_declaration("t")
  expect resumed(fleet_with([("t", :pinned("z"))])) fails Refusal.unexpected_declaration("t")
  expect resumed(fleet() + [device("f", "t", "y")]) fails Refusal.unexpected_declaration("f")
}

test "a new pin is refused only if a step would touch it" {
  expect resumed(fleet_with([("c", :pinned("y"))])) fails Refusal.changes_pin("c")
  expect resumed(fleet_with([("t", :pinned("x"))])) fails Refusal.changes_pin("t")
  expect resumed(fleet_with([("s", :pinned("x"))])) == ["t x>y", "c y>-, d y>-, e y>-"]
}

test "a leaf that would end without a value that it accepts is refused" {
  expect resumed(fleet() + [leaf<Text>("f", "s", ["y"])]) fails Refusal.ends_unaccepted("f")
  expect resumed(fleet() + [leaf<Text>("f", none, ["y"])]) fails Refusal.ends_without_value("f")
}

test "a group may end with no value, even if there are no values at all" {
  expect resumed([group("spare")]) == []
}

test "a malformed hierarchy is refused as it is in planning" {
  (extra, problem) = each<(Node<Text>, Problem)>(
    (device("a", "t", "x"), :duplicate_name("a")),
    (device("f", "u", "x"), :unknown_parent("f")),
    (device("f", "f", "x"), :cycle("f")),
    (leaf("f", "t", []), :accepts_nothing("f")),
    (leaf("f", "t", ["x"], :pinned("y")), :unacceptable_pin("f")),
  )

  nodes = fleet_with([("c", :declared("z"))]) + [extra]
  expect plan(nodes) fails (problem)
  expect resumed(nodes) fails Problem(problem)
}

test "the limit is refused first, then a malformed hierarchy, a declaration and a leaf's end" {
  found = plan(changing_default(none))
  var nodes = redeclared(changing_default(none), [("e", :declared("z"))]) + [device("c", "u", "y")]
  nodes[1] = leaf("off", "u", ["z"])
  expect rollout(nodes, found, limit: 0) fails Refusal.limit_too_low(0)
  expect rollout(nodes, found) fails Problem.duplicate_name("c")

  _ = nodes.pop()
  expect rollout(nodes, found) fails Refusal.unexpected_declaration("e")

  nodes = redeclared(nodes, [("e", :declared("y"))])
  expect rollout(nodes, found) fails Refusal.ends_unaccepted("off")
}
