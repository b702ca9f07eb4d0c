import overrides {
  Existing, Node, Plan, Problem, Refusal, Step, group, leaf, plan, plan_with_costs, rollout,
}

fn shown(value: Text?) -> Text { value else "-" }

fn written_step(step: Step<Text>) -> Text {
  leaves = step.leaves.map(it => " [{it.leaf} {shown(it.from)}>{it.to}]")
  "{step.node} {shown(step.from)}>{shown(step.to)}{leaves.join("")}"
}

// A step is written as "node from>to", with "-" for no value, and then each of its leaves.
fn written(waves: [List<Step<Text>>]) -> List<Text> {
  waves.map(wave => wave.map(written_step).join(", "))
}

fn from_the_start(nodes: [Node<Text>]) -> List<Text> { written(rollout(nodes, plan(nodes))) }

// A leaf that carries its own copy of the only value that it accepts.
fn device(name: Str, parent: Str, value: Str) -> Node<Text> {
  leaf<Text>(name, parent, [value], :declared(value))
}

// Its plan moves the default x down to s, so that y can be the default.
fn fleet() -> List<Node<Text>> {
  [
    group("t", existing: :declared("x")),
    group("s", "t"),
    leaf("a", "s", ["x"]),
    leaf("b", "s", ["x"]),
    device("c", "t", "y"),
    device("d", "t", "y"),
    device("e", "t", "y"),
  ]
}

fn time_zones() -> List<Node<Text>> {
  [
    group("all"),
    leaf("a", "all", ["utc"], :declared("utc")),
    leaf("b", "all", ["utc", "gmt"], :declared("gmt")),
    leaf("c", "all", ["cet"], :pinned("cet")),
  ]
}

test "a default is added before the copies go, and a pin has no step" {
  expect from_the_start(time_zones()) == ["all ->utc", "a utc>-, b gmt>- [b gmt>utc]"]
}

test "a default is replaced in one step, once its leaves no longer need it" {
  expect from_the_start(fleet()) == ["s ->x", "t x>y", "c y>-, d y>-, e y>-"]
}

fn stray_defaults() -> List<Node<Text>> {
  [
    group("t", existing: :declared("x")),
    group("g", "t", :declared("y")),
    device("a", "g", "x"),
    device("b", "t", "x"),
    group("e", "t", :declared("z")),
  ]
}

test "a copy stays until the wrong value above it has gone" {
  expect from_the_start(stray_defaults()) == ["g y>-, b x>-, e z>-", "a x>-"]
}

test "an exception is added before the default that it overrides" {
  expect from_the_start([
    group("t"),
    leaf("a", "t", ["x"]),
    leaf("b", "t", ["x"]),
    leaf("c", "t", ["y"]),
  ]) == ["c ->y [c ->y]", "t ->x [a ->x] [b ->x]"]
}

test "steps are in the order of the nodes, even if children come first" {
  expect from_the_start(fleet().reversed()) == ["s ->x", "t x>y", "e y>-, d y>-, c y>-"]
}

test "a plan with costs of its own may bring in a value that no node mentions" {
  nodes: List<Node<Text>> = [group("t"), leaf("a", "t", ["x"]), leaf("b", "t", ["y"])]
  found = plan_with_costs(nodes, (from, _) => if from == "z" { 1 } else { 9 }, ["z"])
  expect written(rollout(nodes, found)) == ["a ->x [a ->x], b ->y [b ->y]", "t ->z"]
}

test "a leaf with children is listed like any other, and passes its value on" {
  expect from_the_start([leaf("b", "a", ["y"]), leaf("a", none, ["y"], :declared("x"))])
    == ["a x>y [b x>y] [a x>y]"]
}

test "a declared none isn't taken for no declaration" {
  nodes: List<Node<Int?>> = [group("t"), leaf("a", "t", [none])]
  [[step]] = rollout(nodes, plan(nodes)) else panic("there's one step")
  expect step.node == "t" and step.from is none and step.to is some(none)
  expect step.leaves is [change] and change.from is none and change.to is none
}

test "with nothing to do there are no waves" {
  expect from_the_start([]) == []
  expect from_the_start([group("t", existing: :declared("x")), leaf("a", "t", ["x"])]) == []
}

test "a limit cuts a large wave in order, and never joins small ones" {
  found = plan(fleet())
  expect written(rollout(fleet(), found, limit: 2)) == ["s ->x", "t x>y", "c y>-, d y>-", "e y>-"]
  expect written(rollout(fleet(), found, limit: 1)) == ["s ->x", "t x>y", "c y>-", "d y>-", "e y>-"]
  expect rollout(fleet(), found, limit: each(3, 4, Int.max_value())) == rollout(fleet(), found)
}

test "a limit below 1 is refused, even with nothing to do" {
  nodes = each(fleet(), [])
  limit = each(0, -1, Int.min_value())
  expect rollout(nodes, plan(nodes), limit) fails Refusal.limit_too_low(limit)
}

// The fleet, in which these nodes now have other declarations.
fn fleet_with(changes: [(Str, Existing<Text>)]) -> List<Node<Text>> {
  var nodes = fleet()
  for (name, existing) in changes {
    for edit node in nodes {
      if node.name == name { node.existing = existing }
    }
  }

  nodes
}

fn resumed(nodes: [Node<Text>]) -> List<Text> { written(rollout(nodes, plan(fleet()))) }

test "an interrupted rollout gives only what's left" {
  var done: List<(Str, Existing<Text>)> = [
    ("s", :declared("x")),
    ("t", :declared("y")),
    ("d", :nothing),
  ]
  expect resumed(fleet_with(done)) == ["c y>-, e y>-"]

  done.extend([("c", :nothing), ("e", :nothing)])
  expect resumed(fleet_with(done)) == []
}

test "a node that has gone is ignored, and a new one gets no step" {
  nodes = fleet().filter(node => node.name != "e") + [leaf<Text>("f", "t", ["x", "y"])]
  expect resumed(nodes) == ["s ->x", "t x>y [f x>y]", "c y>-, d y>-"]
}

test "a declaration that the plan neither started from nor ends with is refused" {
  expect resumed(fleet_with([("c", :declared("z"))])) fails Refusal.unexpected_declaration("c")
  expect resumed(fleet_with([("t", :nothing)])) fails Refusal.unexpected_declaration("t")
  expect resumed(fleet_with([("t", :pinned("z"))])) fails Refusal.unexpected_declaration("t")
  expect resumed(fleet() + [device("f", "t", "y")]) fails Refusal.unexpected_declaration("f")
}

test "a new pin is refused only if a step would touch it" {
  expect resumed(fleet_with([("c", :pinned("y"))])) fails Refusal.changes_pin("c")
  expect resumed(fleet_with([("t", :pinned("x"))])) fails Refusal.changes_pin("t")
  expect resumed(fleet_with([("s", :pinned("x"))])) == ["t x>y", "c y>-, d y>-, e y>-"]
}

test "a leaf that would end without a value that it accepts is refused" {
  expect resumed(fleet() + [leaf<Text>("f", "s", ["y"])]) fails Refusal.ends_unaccepted("f")
  expect resumed(fleet() + [leaf<Text>("f", none, ["y"])]) fails Refusal.ends_without_value("f")
}

test "a group may end with no value, even if there are no values at all" {
  expect resumed([group("spare")]) == []
}

test "a malformed hierarchy is refused as it is in planning" {
  (extra, problem) = each<(Node<Text>, Problem)>(
    (device("a", "t", "x"), :duplicate_name("a")),
    (device("f", "u", "x"), :unknown_parent("f")),
    (device("f", "f", "x"), :cycle("f")),
    (leaf("f", "t", []), :accepts_nothing("f")),
    (leaf("f", "t", ["x"], :pinned("y")), :unacceptable_pin("f")),
  )

  nodes = fleet_with([("c", :declared("z"))]) + [extra]
  expect plan(nodes) fails (problem)
  expect resumed(nodes) fails Problem(problem)
}

// The README's checked way back, from the nodes as they are `now`.
fn backing_out(start: [Node<Text>], now: [Node<Text>]) -> List<Text> {
  found = plan(start)
  written(rollout(now, Plan { cost: 0, keep: found.keep, remove: found.add, add: found.remove }))
}

fn two_copies() -> List<Node<Text>> { [group("t"), device("a", "t", "x"), device("b", "t", "x")] }

fn one_default() -> List<Node<Text>> {
  [group("t", existing: :declared("x")), leaf("a", "t", ["x"]), leaf("b", "t", ["x"])]
}

test "the way back undoes as much as has landed" {
  expect backing_out(two_copies(), one_default()) == ["a ->x, b ->x", "t x>-"]

  var partway = two_copies()
  partway[0].existing = :declared("x")
  expect backing_out(two_copies(), partway) == ["t x>-"]
}

test "the way back is refused if a leaf that has joined would lose its value" {
  expect backing_out(
    two_copies(),
    one_default() + [leaf<Text>("n", "t", ["x"])],
  ) fails Refusal.ends_without_value("n")
}

test "the way back is refused for a leaf that started with no value or a wrong one" {
  var start = one_default()
  start[0].existing = :nothing
  expect backing_out(start, one_default()) fails Refusal.ends_without_value("a")

  start[0].existing = :declared("y")
  expect backing_out(start, one_default()) fails Refusal.ends_unaccepted("a")
}

fn leaving(nodes: [Node<Text>], names: [Text], limit: Int? = none) -> List<Text> {
  written(rollout(nodes, plan(nodes), limit, until_last: names))
}

fn five_copies() -> List<Node<Text>> {
  top = group<Text>("t", existing: :declared("x"))
  [top] + ["a", "b", "c", "d", "e"].map(name => device(name, "t", "x"))
}

test "a listed step goes in a wave of its own at the end, and the limit cuts the waves afterward" {
  expect leaving(five_copies(), ["b"]) == ["a x>-, c x>-, d x>-, e x>-", "b x>-"]
  expect leaving(five_copies(), ["b"], 3) == ["a x>-, c x>-, d x>-", "e x>-", "b x>-"]
}

test "the list's order and repeats don't matter, and the last wave is cut too" {
  expect leaving(five_copies(), ["e", "a", "c", "a"], 2)
    == ["b x>-, d x>-", "a x>-, c x>-", "e x>-"]
}

test "a wave that's left empty is dropped" {
  expect leaving(five_copies(), ["a", "b", "c", "d", "e"]) == ["a x>-, b x>-, c x>-, d x>-, e x>-"]
}

test "a listed step keeps its leaves" {
  expect leaving(time_zones(), ["b"]) == ["all ->utc", "a utc>-", "b gmt>- [b gmt>utc]"]
}

test "listed steps from different waves go together" {
  expect leaving(stray_defaults(), ["a", "b"]) == ["g y>-, e z>-", "a x>-, b x>-"]
}

test "a name stands for its node alone, and is ignored if it has no step or no node" {
  nodes: List<Node<Text>> = [
    group("t", existing: :declared("x")),
    group("g", "t"),
    device("a", "g", "x"),
    device("b", "g", "x"),
    device("c", "t", "x"),
  ]

  expect leaving(nodes, ["g", "q"]) == ["a x>-, b x>-, c x>-"]
}

test "a listed node is resumed, or refused, like any other" {
  found = plan(five_copies())
  var nodes = five_copies()
  for at in [1, 3, 4, 5] { nodes[at].existing = :nothing }
  expect written(rollout(nodes, found, until_last: ["b"])) == ["b x>-"]

  nodes = five_copies()
  nodes[2].existing = :declared("z")
  expect rollout(nodes, found, until_last: ["b"]) fails Refusal.unexpected_declaration("b")

  nodes[2].existing = :pinned("x")
  expect rollout(nodes, found, until_last: ["b"]) fails Refusal.changes_pin("b")
}

test "an empty list changes nothing" {
  nodes = each(fleet(), time_zones(), stray_defaults())
  expect leaving(nodes, []) == from_the_start(nodes)
}

test "steps that would give a leaf a wrong value follow the listed step that they need" {
  expect leaving(fleet(), ["s"]) == ["s ->x", "t x>y", "c y>-, d y>-, e y>-"]
  expect leaving(fleet(), ["t"]) == ["s ->x", "t x>y", "c y>-, d y>-, e y>-"]
  expect leaving(time_zones(), ["all"]) == ["all ->utc", "a utc>-, b gmt>- [b gmt>utc]"]
}

test "steps that don't need a listed one still go before it" {
  expect leaving(stray_defaults(), ["g"]) == ["b x>-, e z>-", "g y>-", "a x>-"]
}

test "a listed step that nothing needs doesn't stall those that wait for another" {
  expect leaving(fleet(), ["s", "c"]) == ["s ->x", "t x>y", "d y>-, e y>-", "c y>-"]
  expect leaving(stray_defaults(), ["g", "b", "e"]) == ["g y>-", "a x>-", "b x>-, e z>-"]
}

test "listed steps don't go together if one needs the other" {
  expect leaving(stray_defaults(), ["a", "g"]) == ["b x>-, e z>-", "g y>-", "a x>-"]
}

// If a went first, it would keep x, and then get y from a step that doesn't list it.
test "a step that lists a leaf is still the one that changes its value" {
  nodes: List<Node<Text>> = [
    group("t", existing: :declared("x")),
    leaf("a", "t", ["y"], :declared("x")),
    leaf("b", "t", ["y"]),
  ]

  expect leaving(nodes, ["t"]) == ["t x>y [b x>y]", "a x>- [a x>y]"]
}

test "a copy needn't wait for a listed copy above it, which has the same value" {
  nodes: List<Node<Text>> = [
    group("t", existing: :declared("x")),
    group("g", "t", :declared("x")),
    device("a", "g", "x"),
  ]

  expect from_the_start(nodes) == ["g x>-", "a x>-"]
  expect leaving(nodes, ["g"]) == ["a x>-", "g x>-"]
  expect leaving(nodes, ["g", "a"]) == ["g x>-, a x>-"]
}

test "a copy needn't wait for a listed exception below it, which inherits the same value" {
  nodes: List<Node<Text>> = [
    group("t", existing: :declared("x")),
    group("g", "t", :declared("x")),
    leaf("a", "g", ["y"]),
    leaf("b", "g", ["x"]),
  ]

  expect from_the_start(nodes) == ["a ->y [a x>y]", "g x>-"]
  expect leaving(nodes, ["a"]) == ["g x>-", "a ->y [a x>y]"]
}

// The copies on g, a and b can go in any order.
fn harmless_copies(parent: Text?, existing: Existing<Text>) -> List<Node<Text>> {
  [
    group("t", parent, existing),
    group("g", "t", :declared("x")),
    device("a", "g", "x"),
    device("b", "g", "x"),
  ]
}

// The leaf off has to take over x before the default changes to y, so listing it is a clash.
fn changing_default(parent: Text?) -> List<Node<Text>> {
  [group<Text>("u", parent, :declared("x")), leaf("off", "u", ["x"])]
    + ["c", "d", "e"].map(name => device(name, "u", "y"))
}

test "a clash in one branch doesn't bring a listed step forward in another" {
  nodes = each(
    harmless_copies(none, :declared("x")) + changing_default(none),
    harmless_copies(none, :declared("x")) + changing_default("t"),
    changing_default(none) + harmless_copies("u", :pinned("x")),
  )

  expect leaving(nodes, ["g", "off"])
    == ["a x>-, b x>-", "off ->x", "u x>y", "c y>-, d y>-, e y>-", "g x>-"]
  expect leaving(nodes, ["g", "off"], 2)
    == ["a x>-, b x>-", "off ->x", "u x>y", "c y>-, d y>-", "e y>-", "g x>-"]
}

test "within a branch that has a clash, a copy waits for a listed copy above it" {
  nodes = changing_default(none)
    + [group<Text>("g", "u", :declared("y")), device("a", "g", "y"), device("b", "g", "y")]
  expect leaving(nodes, ["g", "off"])
    == ["off ->x, g y>-", "u x>y", "c y>-, d y>-, e y>-, a y>-, b y>-"]
}
