// Plans for hierarchies that are small or regular enough to work out by hand.

import overrides { Alternative, Declaration, Node, Plan, group, leaf, plan, plan_with_costs }
import ./fixtures { changing_default, device }

fn written<V: Shown>(declarations: [Declaration<V>]) -> Text {
  declarations.map(declaration => "{declaration.node}={declaration.value}").join(" ")
}

fn edits<V: Shown>(found: Plan<V>) -> Text {
  "keep [{written(found.keep)}] remove [{written(found.remove)}] add [{written(found.add)}]"
}

test "copies give way to a default, and the exception stays" {
  found = plan<Text>([
    group("all"),
    device("a", "all", "utc"),
    device("b", "all", "cet"),
    device("c", "all", "utc"),
  ])

  expect edits(found) == "keep [b=cet] remove [a=utc c=utc] add [all=utc]"
  expect found.cost == 1
}

test "a thousand copies become three declarations" {
  zones = ["utc", "utc", "cet", "jst"]
  var nodes: List<Node<Text>> = [group("all")]
  for site in 0..4 { nodes.push(group("site{site}", "all")) }
  for n in 0..1000 { nodes.push(device("device{n}", "site{n % 4}", zones[n % 4])) }

  found = plan(nodes)
  expect written(found.add) == "all=utc site2=cet site3=jst"
  expect found.remove.size == 1000 and found.keep.is_empty()
}

test "a declaration that changes its value is removed and added" {
  found = plan<Text>([group("all", existing: :declared("old")), leaf("a", "all", ["new"])])
  expect edits(found) == "keep [] remove [all=old] add [all=new]"
}

test "a default changes for the majority, and the leaf that relied on it takes a copy" {
  expect edits(plan(changing_default(none))) == "keep [] remove [u=x c=y d=y e=y] add [u=y off=x]"
}

test "one device's own value may become the default, since a top always declares one" {
  found =
    plan<Text>([group("t"), device("a", "t", "x"), device("b", "t", "y"), device("c", "t", "z")])
  expect edits(found) == "keep [b=y c=z] remove [a=x] add [t=x]"
  expect found.cost == 2
  expect found.choices[0].alternatives == [
    Alternative { value: "y", is_declared: true, extra_removals: 0 },
    Alternative { value: "z", is_declared: true, extra_removals: 0 },
  ]
}

test "an empty group loses its default only if that saves something" {
  nodes: List<Node<Text>> = [
    group("t", existing: :declared("x")),
    leaf("a", "t", ["x"]),
    group("e", "t", :declared("z")),
  ]

  expect edits(plan(nodes)) == "keep [t=x] remove [e=z] add []"
  expect edits(plan_with_costs(nodes, (_, _) => 0)) == "keep [t=x e=z] remove [] add []"
}

test "a pin stays, though every leaf has to override it" {
  found = plan<Text>([
    group("all", existing: :pinned("old")),
    group("lab", "all"),
    device("a", "lab", "new"),
    device("b", "lab", "new"),
  ])

  expect edits(found) == "keep [all=old] remove [a=new b=new] add [lab=new]"
}

test "a leaf changes to another acceptable value if that saves an override" {
  found = plan<Int>([group("all"), leaf("a", "all", [1]), leaf("b", "all", [1, 2], :declared(2))])
  expect edits(found) == "keep [] remove [b=2] add [all=1]"
}

test "a pinned node above the top stands for a built-in default" {
  found = plan<Text>([
    group("built-in", existing: :pinned("unset")),
    group("all", "built-in"),
    device("a", "all", "utc"),
    device("b", "all", "cet"),
  ])

  expect edits(found) == "keep [built-in=unset a=utc b=cet] remove [] add []"
}

test "each top has a declaration of its own" {
  found = plan<Int>([leaf("a", none, [1]), group("b"), leaf("c", "b", [1])])
  expect edits(found) == "keep [] remove [] add [a=1 b=1]"
  expect found.cost == 0
}

test "an empty hierarchy needs nothing" {
  expect edits(plan(List<Node<Int>>())) == "keep [] remove [] add []"
}

test "a value that no node mentions is used only if it's offered" {
  nodes: List<Node<Int>> = [group("all"), leaf("a", "all", [0]), leaf("b", "all", [4])]
  expect plan_with_costs(nodes, (from, to) => (to - from).pow(2)).cost == 16

  found = plan_with_costs(nodes, (from, to) => (to - from).pow(2), other_values: [1, 2, 3])
  expect edits(found) == "keep [] remove [] add [all=2 a=0 b=4]"
  expect found.cost == 8
}

test "the largest costs add up exactly, and only the total has to fit" {
  most = Int.max_value()
  var nodes: List<Node<Int>> = [group("all"), leaf("odd", "all", [2])]
  for n in 0..5 { nodes.push(leaf("leaf{n}", "all", [1])) }
  expect plan_with_costs(nodes, (_, _) => most).cost == most

  nodes.push(leaf("odder", "all", [3]))
  expect plan_with_costs(nodes, (_, _) => most) fails :cost_too_large
}

test "a chain that's too deep for recursion, listed from the bottom" {
  depth = 100_000
  var nodes: List<Node<Int>> = [leaf("0", "1", [7])]
  for n in 1..depth { nodes.push(group("{n}", "{n + 1}")) }
  nodes.push(group("{depth}"))
  expect edits(plan(nodes)) == "keep [] remove [] add [{depth}=7]"
}

test "a clear majority forces every choice" {
  found =
    plan<Int>([group("all"), leaf("a", "all", [1]), leaf("b", "all", [1]), leaf("c", "all", [2])])
  expect found.choices.all(choice => choice.is_forced())
}

test "an even split could go either way, though each leaf's value is forced" {
  found = plan<Int>([group("all"), leaf("a", "all", [1], :declared(1)), leaf("b", "all", [2])])
  expect edits(found) == "keep [a=1] remove [] add [all=2]"
  expect found.choices.map(choice => choice.alternatives) == [
    [Alternative { value: 1, is_declared: true, extra_removals: 1 }],
    [Alternative { value: 1, is_declared: false, extra_removals: 1 }],
    [Alternative { value: 2, is_declared: true, extra_removals: 1 }],
  ]

  expect found.choices.map(choice => choice.is_value_forced()) == [false, true, true]
}

test "when all else ties, the value that's mentioned first wins" {
  (first, second) = each((1, 2), (2, 1))
  found = plan<Int>([group("all"), leaf("a", "all", [first]), leaf("b", "all", [second])])
  expect written(found.add) == "all={first} b={second}"

  alone = plan<Int>([leaf("a", none, [second]), leaf("b", none, [first, second])])
  expect written(alone.add) == "a={second} b={first}"
}

test "a value that a node mentions wins a tie with one that's only offered" {
  nodes: List<Node<Int>> = [group("all"), leaf("a", "all", [0]), leaf("b", "all", [2])]
  found = plan_with_costs(nodes, (from, to) => (to - from).abs(), other_values: [2, 1])
  expect written(found.add) == "all=0 b=2"

  offered = plan_with_costs<Int>([group("all")], (_, _) => 1, other_values: [2, 1])
  expect written(offered.add) == "all=2"
}

test "a node mentions the values that it accepts before the one that it declares" {
  found = plan<Int>([group("spare"), leaf("a", none, [2], :declared(1))])
  expect written(found.add) == "spare=2 a=2"
}

test "a cost is asked for once for each ordered pair of different values" {
  nodes: List<Node<Int>> = [group("all"), leaf("a", "all", [1, 2, 1]), leaf("b", "all", [2])]
  var asked = List<(Int, Int)>()
  _ = plan_with_costs(
    nodes,
    (from, to) => {
      asked.push((from, to))
      1
    },
    other_values: [3, 1],
  )
  expect asked.sorted() == [(1, 2), (1, 3), (2, 1), (2, 3), (3, 1), (3, 2)]
}
