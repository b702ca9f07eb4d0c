// Compares the package with a model that tries every way to place declarations on a small
// hierarchy. The model is written from SPEC.md, and shares no code with the package.

import overrides { Existing, Node, Plan, plan, plan_with_costs }
import random

const value_count = 3

// The nodes are named by their positions, and `parents` repeats their parents as positions.
// With no `costs`, the plan is for the fewest overrides.
type World {
  nodes: List<Node<Int>>,
  parents: List<Int?>,
  costs: List<List<Int>>?,
  other_values: List<Int>,
}

// A valid placement, and what comes of it.
type Outcome { declared: List<Int?>, values: List<Int>, cost: Int, disturbed: Int, added: Int }

fn Outcome.choice_at(self, node: Int) -> (Int, Bool) {
  (@values[node], @declared[node] is not none)
}

fn World.value_of(self, declared: [Int?], node: Int) -> Int? {
  declared[node] else @value_of(declared, try @parents[node])
}

fn World.depth_of(self, node: Int) -> Int {
  if @parents[node] is some(parent) { 1 + @depth_of(parent) } else { 0 }
}

// Every value that a node may be given, in the order that they're mentioned, with any repeats.
fn World.mentioned(self) -> List<Int> {
  var values = List<Int>()
  for node in @nodes {
    if node.accepts is some(accepted) { values.extend(accepted) }
    if node.existing is :declared(value) | :pinned(value) { values.push(value) }
  }

  values + @other_values
}

// The last tie-break, in which the lowest list wins. It has an item for each node, from the top
// down, which says how early a leaf lists its value, or how early a group's value is mentioned.
fn World.lateness(self, outcome: Outcome) -> List<Int> {
  top_down = List.filled_by(@nodes.size, at => at).sorted_by(at => @depth_of(at))
  top_down.map(at => {
    preferred = copy @nodes[at].accepts else @mentioned()
    preferred.find(outcome.values[at]) else panic("a valid placement has no other value")
  })
}

// Returns none if the placement isn't valid.
fn World.judge(self, declared: [Int?]) -> Outcome? {
  var outcome = Outcome { declared, values: [], cost: 0, disturbed: 0, added: 0 }
  for at, node in @nodes {
    value = try @value_of(declared, at)
    if node.accepts is some(accepted) and not accepted.has(value) { return none }
    outcome.values.push(value)

    match node.existing {
      :pinned(pin) => if declared[at] != pin { return none }
      :declared(before) => if declared[at] != before { outcome.disturbed += 1 }
      :nothing => {}
    }

    is_old = node.existing == :pinned(value) or node.existing == :declared(value)
    if declared[at] is not none and not is_old { outcome.added += 1 }

    parent = @parents[at] else continue
    inherited = try @value_of(declared, parent)
    if inherited != value {
      outcome.cost += if @costs is some(costs) { costs[inherited][value] } else { 1 }
    } else if declared[at] is not none and node.existing is not :pinned(_) {
      return none  // It only repeats what the node would inherit.
    }
  }

  outcome
}

fn World.cheapest_outcomes(self) -> List<Outcome> {
  values = Set.of(@mentioned())
  var placements: List<List<Int?>> = [[]]
  for _ in @nodes {
    var longer = List<List<Int?>>()
    for placement in placements {
      longer.push(placement + [none])
      for value in values { longer.push(placement + [some(value)]) }
    }

    placements = longer
  }

  outcomes = placements.filter_map(placement => @judge(placement))
  lowest = outcomes.map(outcome => outcome.cost).min()
  outcomes.filter(outcome => lowest == outcome.cost)
}

// Says whether the reason for a refusal is true of this hierarchy.
fn World.has(self, problem: overrides.Problem) -> Bool {
  match problem {
    :accepts_nothing(name) => @nodes[position(name)].accepts is some([])
    :unacceptable_pin(name) => {
      node = @nodes[position(name)]
      node.existing is :pinned(pin) and node.accepts is some(accepted) and not accepted.has(pin)
    }
    :no_values => @mentioned().is_empty()
    else => false
  }
}

// Carries out a plan as its user would, and checks that each edit makes sense when it's reached.
fn World.apply(self, found: Plan<Int>) -> List<Int?> {
  var declared: List<Int?> = @nodes.map(node => match node.existing {
    :nothing => none
    :declared(value) | :pinned(value) => some(value)
  })

  for removal in found.remove {
    expect declared[position(removal.node)] == removal.value
    declared[position(removal.node)] = none
  }

  var left = List<overrides.Declaration<Int>>()
  for at, slot in declared {
    if slot is some(value) { left.push(overrides.Declaration { node: "{at}", value }) }
  }

  expect found.keep == left
  expect found.remove.map(it => position(it.node)).is_sorted()
  expect found.add.map(it => position(it.node)).is_sorted()
  for addition in found.add {
    expect declared[position(addition.node)] is none
    declared[position(addition.node)] = addition.value
  }

  declared
}

fn position(name: Str) -> Int {
  name.to_int() else panic("nodes are named by their positions")
}

// Costs are small, so that ties are common. They needn't be symmetric, and may be 0.
fn random_world(edit rng: random.Rng) -> World {
  size = 1 + rng.below(6)
  var order = List.filled_by(size, at => at), parents = List<Int?>.filled(size, none)
  rng.shuffle(edit order)
  for rank in 1..size {
    if rng.below(10) > 0 { parents[order[rank]] = order[rng.below(rank)] }
  }

  var nodes = List<Node<Int>>()
  for at, parent in parents {
    is_leaf = rng.below(10) < if parents.has(at) { 1 } else { 9 }
    accepts = if is_leaf { some(random_values(edit rng)) } else { none }
    existing = random_existing(edit rng)
    nodes.push(Node { name: "{at}", parent: parent.map(above => "{above}"), accepts, existing })
  }

  if rng.below(3) == 0 {
    return World { nodes, parents, costs: none, other_values: [] }
  }

  costs = List.filled_by(value_count, _ => List.filled_by(value_count, _ => rng.below(4)))
  var other_values = List.filled_by(value_count, value => value)
  rng.shuffle(edit other_values)
  if rng.below(2) == 0 { other_values.truncate(rng.below(value_count)) }
  World { nodes, parents, costs, other_values }
}

fn random_values(edit rng: random.Rng) -> List<Int> {
  count = if rng.below(50) == 0 { 0 } else { 1 + rng.below(2) }
  List.filled_by(count, _ => rng.below(value_count))
}

fn random_existing(edit rng: random.Rng) -> Existing<Int> {
  match rng.below(10) {
    0 => :pinned(rng.below(value_count))
    1..=5 => :declared(rng.below(value_count))
    else => :nothing
  }
}

fn World.real_plan(self) -> Plan<Int> {
  costs = @costs else return plan(@nodes)
  plan_with_costs(@nodes, (from, to) => costs[from][to], @other_values)
}

fn compare_with_model(world: World) {
  cheapest = world.cheapest_outcomes()
  found = world.real_plan() catch problem {
    expect cheapest.is_empty()
    expect world.has(problem)
    return
  }

  chosen = world.judge(world.apply(found)) else panic("the plan isn't valid")
  expect found.cost == chosen.cost and chosen.cost == cheapest[0].cost
  expect found.remove.size == chosen.disturbed and found.add.size == chosen.added
  expect cheapest.all(other => (chosen.disturbed, chosen.added) <= (other.disturbed, other.added))

  best = cheapest.filter(it => (it.disturbed, it.added) == (chosen.disturbed, chosen.added))
  expect best.all(other => world.lateness(chosen) <= world.lateness(other))

  expect found.choices.size == world.nodes.size
  for at, choice in found.choices {
    expect choice.node == "{at}" and (choice.value, choice.is_declared) == chosen.choice_at(at)

    var expected = Map<(Int, Bool), Int>()
    for other in cheapest {
      if other.choice_at(at) == chosen.choice_at(at) { continue }
      extra = other.disturbed - chosen.disturbed
      edit fewest = expected.get_or_insert(other.choice_at(at), extra)
      fewest = min(fewest, extra)
    }

    listed = Map.of(choice.alternatives, other => {
      ((other.value, other.is_declared), Int(other.extra_removals))
    })

    expect listed == expected and choice.alternatives.size == expected.size
    expect choice.is_forced() == expected.is_empty()
    expect choice.is_value_forced() == cheapest.all(other => other.values[at] == choice.value)
  }
}

test "a plan is the best of all placements, and lists exactly the ties" (seed: u64) {
  var rng = random.new(seed)
  for _ in 0..10 { compare_with_model(random_world(edit rng)) }
}
