// Compares `rollout` with a model that tries every way to order the steps on a small hierarchy. The
// model is written from the rules' words, and shares no code with the package.

import overrides {
  Existing, LeafChange, Node, Plan, Problem, Refusal, Step, plan_with_costs, rollout,
}
import random

const value_count = 3

// A plan, and the hierarchy as it is now. A set of nodes is a mask with a bit for each position.
type World { nodes: List<Node<Int>>, found: Plan<Int> }

fn holds(set: Int, at: Int) -> Bool { ((set >> at) & 1) == 1 }

fn subsets(set: Int) -> List<Int> {
  List.filled_by(set + 1, it => it).filter(it => (it & set) == it)
}

fn World.positions(self) -> List<Int> { List.filled_by(@nodes.size, at => at) }
fn World.leaves(self) -> List<Int> { @positions().filter(at => @nodes[at].accepts is not none) }

fn World.now(self, at: Int) -> Int? {
  if @nodes[at].existing is :declared(value) | :pinned(value) { value } else { none }
}

fn World.start(self, at: Int) -> Int? {
  (@found.keep + @found.remove).first_where(it => it.node == @nodes[at].name)?.value
}

fn World.end(self, at: Int) -> Int? {
  choice = try @found.choices.first_where(it => it.node == @nodes[at].name)
  if choice.is_declared { choice.value } else { none }
}

fn World.steps(self) -> Int {
  @positions().filter(at => @now(at) != @end(at)).sum(at => 1 << at)
}

// The position and the value of the nearest declaration, once these steps have landed.
fn World.source(self, landed: Int, at: Int) -> (Int, Int)? {
  declared = if holds(landed, at) { @end(at) } else { @now(at) }
  if declared is some(value) { return (at, value) }
  @source(landed, try @nodes.find_where(node => node.name == @nodes[at].parent))
}

fn World.value(self, landed: Int, at: Int) -> Int? { (try @source(landed, at)).1 }

fn World.is_safe(self, landed: Int) -> Bool {
  @leaves().all(at => [@source(0, at), @source(@steps(), at)].has(@source(landed, at)))
}

// The steps that each wave is the first to allow, in any safe series of waves.
fn World.earliest_waves(self) -> List<Int> {
  steps = @steps()
  safe = Set.of(subsets(steps).filter(landed => @is_safe(landed)))
  var reached = Set.of([0]), placed = 0, waves = List<Int>()
  while placed != steps {
    var next = 0
    for done in reached.keys() {
      for wave in subsets(steps & ~done) {
        if not reached.has(done | wave) and subsets(wave).all(part => safe.has(done | part)) {
          reached.add(done | wave)
          next |= wave & ~placed
        }
      }
    }

    expect next != 0
    waves.push(next)
    placed |= next
  }

  waves
}

fn World.step(self, landed: Int, at: Int) -> Step<Int> {
  var leaves = List<LeafChange<Int>>()
  for leaf in @leaves() {
    from = @value(landed, leaf)
    to = @value(landed | (1 << at), leaf)
    if from == to { continue }
    leaves.push(LeafChange {
      leaf: @nodes[leaf].name,
      from,
      to: to else panic("it lost its value"),
    })
  }

  Step { node: @nodes[at].name, from: @now(at), to: @end(at), leaves }
}

fn World.expected(self, limit: Int?) -> List<List<Step<Int>>> {
  var waves = List<List<Step<Int>>>(), landed = 0
  for wave in @earliest_waves() {
    expect subsets(wave).all(part => @is_safe(landed | part))
    waves.push([])
    for at in @positions().filter(at => holds(wave, at)) {
      if limit == waves[waves.size - 1].size { waves.push([]) }
      waves[waves.size - 1].push(@step(landed, at))
    }

    landed |= wave
  }

  waves
}

// Every reason to refuse a hierarchy that isn't malformed, with the one to report first.
fn World.refusals(self) -> List<Refusal> {
  var reasons = List<Refusal>()
  for at, node in @nodes {
    if not [@start(at), @end(at)].has(@now(at)) { reasons.push(:unexpected_declaration(node.name)) }
    if node.existing is :pinned(_) and holds(@steps(), at) { reasons.push(:changes_pin(node.name)) }
  }

  for at, node in @nodes {
    accepted = node.accepts else continue
    if @value(@steps(), at) is some(value) {
      if not accepted.has(value) { reasons.push(:ends_unaccepted(node.name)) }
    } else {
      reasons.push(:ends_without_value(node.name))
    }
  }

  reasons
}

// Gives the nodes new parents, which mostly make long chains, and then a new order.
fn rearrange(edit nodes: List<Node<Int>>, edit rng: random.Rng) {
  rng.shuffle(edit nodes)
  for at in 0..nodes.size {
    is_top = at == 0 or rng.below(20) == 0
    nodes[at].parent = if is_top { none } else { nodes[at - 1 - rng.below(min(at, 2))].name }
  }

  rng.shuffle(edit nodes)
}

fn random_node(name: Str, edit rng: random.Rng) -> Node<Int> {
  value = rng.below(value_count)
  accepts: List<Int>? = match rng.below(4) {
    0 => some([value])
    1 => some([value, rng.below(value_count)])
    else => none
  }

  existing: Existing<Int> = match rng.below(12) {
    0 => :pinned(value)
    1..=6 => :declared(rng.below(value_count))
    else => :nothing
  }

  Node { name, parent: none, accepts, existing }
}

fn declaring(value: Int?) -> Existing<Int> {
  if value is some(declared) { :declared(declared) } else { :nothing }
}

fn random_world(edit rng: random.Rng) -> World {
  var nodes = List.filled_by(2 + rng.below(6), at => random_node("{at}", edit rng))
  rearrange(edit nodes, edit rng)
  costs = List.filled_by(value_count, _ => List.filled_by(value_count, _ => rng.below(4)))
  found = plan_with_costs(nodes, (from, to) => costs[from][to], [0, 1, 2])
  var world = World { nodes, found }
  for _ in 0..rng.below(4) { world.drift(edit rng) }
  world
}

// Makes one of the changes that may follow planning.
fn World.drift(edit self, edit rng: random.Rng) {
  at = rng.below(@nodes.size)
  match rng.below(10) {
    0 | 1 => @nodes[at].existing = declaring(@end(at))
    2 => @nodes[at].existing = random_node("", edit rng).existing
    3 => if @now(at) is some(value) { @nodes[at].existing = :pinned(value) }
    4 => @nodes[at].accepts = random_node("", edit rng).accepts
    5 => {
      node = random_node("new{rng.below(1000)}", edit rng)
      @nodes.push(Node { ..node, parent: @nodes[at].name })
    }
    6 => if @nodes.size > 1 {
      gone = @nodes.remove(at)
      for edit node in @nodes {
        if node.parent == gone.name { node.parent = gone.parent }
      }
    }
    else => {
      // Leaves that accept anything keep this from being refused, so any steps can meet.
      rearrange(edit @nodes, edit rng)
      for edit node in @nodes {
        node.accepts = if rng.below(2) == 0 { some([0, 1, 2]) } else { none }
      }
    }
  }
}

fn malformation(nodes: [Node<Int>]) -> Problem? {
  _ = plan_with_costs(nodes, (_, _) => 1, [0]) catch problem { return problem }
  none
}

fn compare_with_model(world: World, limit: Int?) {
  if malformation(world.nodes) is some(problem) {
    expect rollout(world.nodes, world.found, limit) fails Problem(problem)
  } else if world.refusals().first() is some(reason) {
    expect rollout(world.nodes, world.found, limit) fails Refusal(reason)
  } else {
    expect rollout(world.nodes, world.found, limit) == world.expected(limit)
  }
}

test "a rollout has the earliest safe waves, or is refused for the first reason" (seed: u64) {
  var rng = random.new(seed)
  for _ in 0..20 {
    world = random_world(edit rng)
    compare_with_model(world, none)
    compare_with_model(world, 1 + rng.below(3))
  }
}

test "a hierarchy with several faults is refused for the same one as in planning" (seed: u64) {
  var rng = random.new(seed), world = random_world(edit rng)
  for _ in 0..3 {
    edit node = world.nodes[rng.below(world.nodes.size)]
    match rng.below(8) {
      0 => node.name = "{rng.below(3)}"
      1 => node.parent = "{rng.below(9)}"
      2..=4 => node.accepts = some([])
      else => node = Node { ..node, accepts: some([0]), existing: :pinned(1) }
    }
  }

  compare_with_model(world, none)
}
