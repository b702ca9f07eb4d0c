// Plans and rolls out large hierarchies whose values are as long as certificates.

import overrides { Node, group, leaf }
import tasks
import ./fleets { fleet }

// The top declares the value. Under it are 100,000 groups, ten to a parent, and each of the last
// 1,000 has a leaf with a copy.
fn sparse_copies<V: Copy + Owned>(value: V) -> List<Node<V>> {
  var nodes: List<Node<V>> = [group("0", existing: :declared(value))]
  for n in 1..=100_000 { nodes.push(group("{n}", "{(n - 1) / 10}")) }
  for n in 0..1000 {
    nodes.push(leaf("leaf{n}", "{99_001 + n}", [value], :declared(value)))
  }

  nodes
}

fn can_plan_in(memory: Int, nodes: [Node<Text>]) -> Bool {
  _ = tasks.isolated(
    tasks.Limits { memory },
    () => overrides.plan(nodes).cost,
  ) catch tasks.StopReport(report) {
    if report.reason != :memory { fail report }
    return false
  }

  true
}

// `estimate` is the number of bytes that the README's section on memory gives.
fn check_estimate(title: Str, nodes: [Node<Text>], estimate: Int) {
  if can_plan_in(estimate / 2, nodes) or not can_plan_in(2 * estimate, nodes) {
    Log.line("{title}: the plan's memory isn't within a factor of two of {estimate} bytes")
    panic("the README's figure is wrong")
  }
}

// The plan alone takes 2 GB, and the rollout gets a tenth of that.
fn leave_one_until_last() {
  certificate = "x".repeat(20_000)
  nodes = sparse_copies<Text>(certificate)
  found = overrides.plan(nodes)
  start = Clock.monotonic()
  waves = tasks.isolated(tasks.Limits { memory: 200_000_000 }, () => {
    overrides.rollout(nodes, found, until_last: ["leaf0"])
  })

  Console.print("rollout of long values with a list: {Clock.monotonic() - start}")
  others = List.filled_by(999, n => "leaf{n + 1}")
  if waves.map(wave => wave.map(step => step.node)) != [others, ["leaf0"]]
      or waves.any(wave => wave.any(step => step.from != certificate or step.to is not none)) {
    panic("rollout of long values: {waves.size} waves, with the wrong steps")
  }
}

// The README's advice for long values. The limit covers the nodes as well as the plan.
fn plan_with_numbers() {
  found = tasks.isolated(
    tasks.Limits { memory: 200_000_000 },
    () => overrides.plan(sparse_copies<Int>(0)),
  )

  leaves = List.filled_by(1000, n => "leaf{n}")
  if found.cost != 0
      or not found.add.is_empty()
      or found.keep.map(it => it.node) != ["0"]
      or found.remove.map(it => it.node) != leaves {
    panic("plan with numbered values: a cost of {found.cost}, or the wrong edits")
  }
}

fn main() {
  leave_one_until_last()
  plan_with_numbers()
  check_estimate("one long value", sparse_copies<Text>("x".repeat(20_000)), 2_100_000_000)

  // Each leaf has 1,000 bytes of its own, so nearly every choice is a tie.
  keys = fleet<Text>(10_000, 200, n => "{n}".pad_start(1000))
  check_estimate("10,000 long values", keys, 2_300_000_000)
}
