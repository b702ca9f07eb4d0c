// The small hierarchies that several files of tests use, and a short way to write a rollout.

import overrides { Existing, Node, Step, group, leaf, plan, rollout }

// A leaf that carries its own copy of the only value that it accepts.
pub fn device(name: Str, parent: Str, value: Str) -> Node<Text> {
  leaf<Text>(name, parent, [value], :declared(value))
}

// Its plan moves the default x down to s, so that y can be the default.
pub fn fleet() -> List<Node<Text>> {
  [
    group("t", existing: :declared("x")),
    group("s", "t"),
    leaf("a", "s", ["x"]),
    leaf("b", "s", ["x"]),
    device("c", "t", "y"),
    device("d", "t", "y"),
    device("e", "t", "y"),
  ]
}

pub fn time_zones() -> List<Node<Text>> {
  [
    group("all"),
    leaf("a", "all", ["utc"], :declared("utc")),
    leaf("b", "all", ["utc", "gmt"], :declared("gmt")),
    leaf("c", "all", ["cet"], :pinned("cet")),
  ]
}

pub fn stray_defaults() -> List<Node<Text>> {
  [
    group("t", existing: :declared("x")),
    group("g", "t", :declared("y")),
    device("a", "g", "x"),
    device("b", "t", "x"),
    group("e", "t", :declared("z")),
  ]
}

// The leaf off has to take over x before the default changes to y, so listing it is a clash.
pub fn changing_default(parent: Text?) -> List<Node<Text>> {
  [group<Text>("u", parent, :declared("x")), leaf("off", "u", ["x"])]
    + ["c", "d", "e"].map(name => device(name, "u", "y"))
}

// The same hierarchy, once the named nodes have come to declare something else.
pub fn redeclared(
  take nodes: List<Node<Text>>,
  changes: [(Str, Existing<Text>)],
) -> List<Node<Text>> {
  for (name, existing) in changes {
    for edit node in nodes {
      if node.name == name { node.existing = existing }
    }
  }

  nodes
}

fn shown(value: Text?) -> Text { value else "-" }

fn written_step(step: Step<Text>) -> Text {
  leaves = step.leaves.map(it => " [{it.leaf} {shown(it.from)}>{it.to}]")
  "{step.node} {shown(step.from)}>{shown(step.to)}{leaves.join("")}"
}

// A step is written as "node from>to", with "-" for no value, and then each of its leaves.
pub fn written(waves: [List<Step<Text>>]) -> List<Text> {
  waves.map(wave => wave.map(written_step).join(", "))
}

pub fn from_the_start(nodes: [Node<Text>]) -> List<Text> { written(rollout(nodes, plan(nodes))) }
