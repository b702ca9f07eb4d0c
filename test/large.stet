// Plans and rolls out hierarchies that are far larger than the model can check, and whose answers
// are known.

import overrides { Node, Step, group, leaf }
import ./fleets { fleet }

// Each site's devices all have the same value, and the sites take the values in turn.
fn by_site(devices: Size, sites: Size, values: Size) -> List<Node<Int>> {
  fleet(devices, sites, n => n % sites % values)
}

// No two devices agree, so nearly every choice is a tie.
fn all_different(devices: Size, sites: Size) -> List<Node<Int>> { fleet(devices, sites, n => n) }

// Groups in a chain, each with one leaf. The lower half of the leaves want another value.
fn chain(depth: Size) -> List<Node<Int>> {
  var nodes: List<Node<Int>> = [group("0")]
  for n in 0..depth {
    nodes.push(group("{n + 1}", "{n}"))
    nodes.push(leaf("leaf{n}", "{n + 1}", [2 * n / depth]))
  }

  nodes
}

// Groups in a chain that all declare the same value, above one leaf.
fn chain_of_copies(depth: Size) -> List<Node<Int>> {
  var nodes: List<Node<Int>> = [group("1", existing: :declared(7))]
  for n in 2..=depth { nodes.push(group("{n}", "{n - 1}", :declared(7))) }
  nodes.push(leaf("leaf", "{depth}", [7]))
  nodes
}

// The same with a leaf under each group, so that each removal has to wait for the one above.
fn chain_of_copies_with_leaves(depth: Size) -> List<Node<Int>> {
  var nodes = chain_of_copies(depth)
  for n in 1..depth { nodes.push(leaf("leaf{n}", "{n}", [7])) }
  nodes
}

// A million copies under a group g, and a second tree, whose default can't change before "off"
// does.
fn copies_beside_a_clash() -> List<Node<Int>> {
  var nodes: List<Node<Int>> = [group("t", existing: :declared(7)), group("g", "t", :declared(7))]
  for n in 0..1_000_000 { nodes.push(leaf("leaf{n}", "g", [7], :declared(7))) }
  nodes.extend([group("u", existing: :declared(7)), leaf("off", "u", [7])])
  for name in ["c", "d", "e"] { nodes.push(leaf(name, "u", [8], :declared(8))) }
  nodes
}

// Plans for the nodes, and prints how long the rollout then takes.
fn timed_rollout<V: Key + Copy + Owned>(
  title: Str,
  nodes: [Node<V>],
  listed: [Text],
) -> List<List<Step<V>>> {
  found = overrides.plan(nodes)
  start = Clock.monotonic()
  waves = overrides.rollout(nodes, found, until_last: listed)
  Console.print("rollout of {title}: {Clock.monotonic() - start}")
  waves
}

// `last` is the node of the very last step.
fn roll_out(title: Str, nodes: [Node<Int>], wave_sizes: [Int], last: Str, listed: [Text] = []) {
  waves = timed_rollout(title, nodes, listed)
  if waves.map(wave => Int(wave.size)) != wave_sizes or waves.last()?.last()?.node != last {
    panic("rollout of {title}: {waves.size} waves, with the wrong steps")
  }
}

// A million copies of the top's value, with every second one left until last.
fn leave_half_until_last() {
  names = List.filled_by(1_000_000, n => "leaf{n}")
  var nodes: List<Node<Text>> = [group("t", existing: :declared("x"))]
  for name in names { nodes.push(leaf(name, "t", ["x"], :declared("x"))) }

  listed = List.filled_by(500_000, n => names[2 * n])
  others = List.filled_by(500_000, n => names[2 * n + 1])
  waves = timed_rollout("1,000,000 copies, half listed", nodes, listed)
  if waves.map(wave => wave.map(step => step.node)) != [others, listed]
      or waves.any(wave => wave.any(step => step.from != "x" or step.to is not none)) {
    panic("rollout with 500,000 listed: {waves.size} waves, with the wrong steps")
  }
}

fn run(title: Str, nodes: [Node<Int>], cost: Int, removals: Size) {
  start = Clock.monotonic()
  found = overrides.plan(nodes)
  Console.print("{title}: {Clock.monotonic() - start}")
  if found.cost != cost or found.remove.size != removals {
    panic("{title}: cost {found.cost}, with {found.remove.size} removals")
  }
}

fn main() {
  run("1,000 devices, 20 sites, 5 values", by_site(1000, 20, 5), 16, 1000)
  run("1,000,000 devices, 1,000 sites, 20 values", by_site(1_000_000, 1000, 20), 950, 1_000_000)
  run("1,000 devices, 20 sites, 1,000 values", all_different(1000, 20), 999, 1)
  run("10,000 devices, 20 sites, 10,000 values", all_different(10_000, 20), 9999, 1)
  run("20,000 devices, 2,000 sites, 2,000 values", by_site(20_000, 2000, 2000), 1999, 20_000)
  run("500,000 groups deep, 2 values", chain(500_000), 1, 0)

  roll_out("1,000,000 devices", by_site(1_000_000, 1000, 20), [951, 1_000_000], "device999999")
  roll_out("1,000,000 groups deep", chain_of_copies(1_000_000), [999_998, 1], "1000000")
  roll_out("499,999 waves", chain_of_copies_with_leaves(500_000), List.filled(499_999, 1), "500000")

  leave_half_until_last()
  copies = chain_of_copies_with_leaves(500_000)
  roll_out("a chain, all listed", copies, [499_999], "500000", copies.map(node => node.name))

  // Every other step needs the top's, and only the first device's can go at the very end.
  devices = by_site(1_000_000, 1000, 1)
  roll_out("a listed default", devices, [1, 999_999, 1], "device0", ["all", "device0"])

  // Each removal waits for the one above, and they all wait for the listed one at the top.
  var blocked = chain_of_copies_with_leaves(500_000)
  blocked[1].existing = :declared(8)
  roll_out("a listed chain that clashes", blocked, List.filled(499_999, 1), "500000", ["2"])

  roll_out("a distant clash", copies_beside_a_clash(), [1_000_000, 1, 1, 3, 1], "g", ["g", "off"])
}
