// A hierarchy with many different values has to be planned and rolled out in reasonable time and
// memory.

import overrides { Declaration, Existing, Node, Plan, group, leaf, plan, rollout }
import random
import tasks
import ./shapes { Scale, Shape, random_hierarchy, with_long_values }

test "a thousand sites, each with a value of its own" {
  var nodes: List<Node<Int>> = [group("all")]
  for site in 0..1000 {
    nodes.push(group("site{site}", "all"))
    for n in 0..2 {
      nodes.push(leaf("device{site}-{n}", "site{site}", [site], :declared(site)))
    }
  }

  found = plan(nodes)
  expect found.cost == 999 and found.remove.size == 2000 and found.add.size == 1000
}

fn count_values(nodes: [Node<Int>]) -> Size {
  var values = Set<Int>()
  for node in nodes {
    if node.accepts is some(accepted) { values.extend(accepted) }
    if node.existing is :declared(value) | :pinned(value) { values.add(value) }
  }

  values.size
}

// A test measures CPU time in steps, so the verdict is the same on every machine.
test "no shape takes more than a fixed amount for each node and value" (shape: Shape, seed: u64) {
  nodes = random_hierarchy(shape, [1, 12, 300], seed)
  value_count = count_values(nodes)
  options = nodes.sum(node => node.accepts?.size else value_count)
  limits = tasks.Limits {
    cpu: :total(1ms + 2us * (nodes.size * value_count + options)),
    memory: 100_000 + 1000 * nodes.size + 300 * options,
  }

  expect tasks.isolated(limits, () => plan(nodes).choices.size) == nodes.size
}

// No two declarations have the same value. The plan is written by hand, since planning would take
// far longer than the rollout.
test "a rollout takes a fixed amount for each node, at any depth" (reach: Scale, seed: u64) {
  size = 3000
  var rng = random.new(seed), nodes = List<Node<Int>>(), found = Plan<Int> { cost: 0 }
  var inherited = List<Int>(), steps = 0
  for at in 0..size {
    parent = if at == 0 {
      none
    } else {
      some(at - 1 - rng.below(min(at, [1, 12, size][Int(reach)])))
    }

    existing: Existing<Int> = if rng.below(2) == 0 { :declared(at) } else { :nothing }
    if existing is :declared(value) { found.remove.push(Declaration { node: "{at}", value }) }

    is_added = at == 0 or rng.below(4) == 0
    if is_added {
      found.add.push(Declaration { node: "{at}", value: size + at })
    }

    inherited.push(
      if parent is some(above) and not is_added { inherited[above] } else { size + at }
    )
    steps += Int(is_added or existing != :nothing)

    accepts: List<Int>? = if rng.below(2) == 0 { some([inherited[at]]) } else { none }
    nodes.push(Node { name: "{at}", parent: parent.map(above => "{above}"), accepts, existing })
  }

  limits = tasks.Limits { cpu: :total(2us * size), memory: 2000 * size }
  expect tasks.isolated(limits, () => rollout(nodes, found, limit: 1).size) == steps

  // The budget is the same with a list, however much of the hierarchy it names.
  for one_in in [1, 2, size] {
    names = nodes.filter(_ => rng.below(one_in) == 0).map(node => node.name)
    expect tasks.isolated(limits, () => rollout(nodes, found, 1, names).size) == steps
  }
}

// Few nodes declare anything, so there's no room for a copy of what each of the others inherits.
test "a rollout only pays for the long values that are declared or change, with any list" (
  shape: Shape,
  seed: u64,
) {
  length = 20_000
  var rng = random.new(seed)
  var short = random_hierarchy(Shape { ..shape, values: :few, accepted: :few }, [1, 2, 300], seed)
  for edit node in short {
    if node.parent is not none and rng.below(30) > 0 { node.existing = :nothing }
    if node.accepts is not none and rng.below(30) > 0 { node.accepts = some([0, 1]) }
  }

  nodes = with_long_values(short, length)
  found = plan(nodes)
  steps = rollout(nodes, found).flat_map(wave => wave)
  values =
    found.keep.size + found.remove.size + found.add.size + steps.sum(step => step.leaves.size)
  limits = tasks.Limits { memory: 100_000 + 2000 * nodes.size + 5 * length * values }
  for one_in in [1, 2, nodes.size] {
    names = nodes.filter(_ => rng.below(one_in) == 0).map(node => node.name)
    expect tasks.isolated(limits, () => rollout(nodes, found, 1, names).size) == steps.size
  }

  expect tasks.isolated(limits, () => rollout(nodes, found, 1).size) == steps.size
}

// What the README's section on memory gives for a plan of `nodes`, if each value has `length`
// bytes.
fn bytes_by_readme(nodes: [Node<Int>], length: Size) -> Int {
  found = plan(nodes)
  value_count = count_values(nodes)
  alternatives = found.choices.sum(choice => choice.alternatives.size)
  declarations = found.keep.size + found.remove.size + found.add.size
  copies = nodes.size + alternatives + declarations + value_count
  options = nodes.sum(node => node.accepts?.size else value_count)
  400 * nodes.size + 60 * options + (50 + length) * copies
}

fn fits_twice_the_readme(nodes: [Node<Int>], length: Size) -> Bool {
  long = with_long_values(nodes, length)
  limits = tasks.Limits { memory: 100_000 + 2 * bytes_by_readme(nodes, length) }
  tasks.isolated(limits, () => plan(long).choices.size) == nodes.size
}

table Length | bytes: Size {
  short      | 8
  key        | 100
  long       | 1000
}

test "a plan takes no more than twice the memory that the README gives" (
  shape: Shape,
  length: Length,
  seed: u64,
) {
  expect fits_twice_the_readme(random_hierarchy(shape, [1, 12, 100], seed), length.bytes)
}

test "the README's memory covers leaves that accept many values" {
  shape = Shape { groups: :few, leaves: :many, values: :many, accepted: :many, reach: :one }
  expect fits_twice_the_readme(random_hierarchy(shape, [1, 12, 100], 1), 100)
}
