// Compares `rollout` with a model that tries every way to order the steps on a small hierarchy. The
// model is written from the rules' words, and shares no code with the package.

import overrides {
  Choice, Declaration, Existing, LeafChange, Node, Plan, Problem, Refusal, Step, plan_with_costs,
  rollout,
}
import random

const value_count = 3

// A plan, and the hierarchy as it is now. A set of nodes is a mask with a bit for each position.
type World { nodes: List<Node<Int>>, found: Plan<Int> }

fn holds(set: Int, at: Int) -> Bool { ((set >> at) & 1) == 1 }

fn subsets(set: Int) -> List<Int> {
  List.filled_by(set + 1, it => it).filter(it => (it & set) == it)
}

fn World.positions(self) -> List<Int> { List.filled_by(@nodes.size, at => at) }
fn World.leaves(self) -> List<Int> { @positions().filter(at => @nodes[at].accepts is not none) }

fn World.now(self, at: Int) -> Int? {
  if @nodes[at].existing is :declared(value) | :pinned(value) { value } else { none }
}

fn World.start(self, at: Int) -> Int? {
  (@found.keep + @found.remove).first_where(it => it.node == @nodes[at].name)?.value
}

fn World.end(self, at: Int) -> Int? {
  choice = try @found.choices.first_where(it => it.node == @nodes[at].name)
  if choice.is_declared { choice.value } else { none }
}

fn World.steps(self) -> Int {
  @positions().filter(at => @now(at) != @end(at)).sum(at => 1 << at)
}

// The position and the value of the nearest declaration, once these steps have landed.
fn World.source(self, landed: Int, at: Int) -> (Int, Int)? {
  declared = if holds(landed, at) { @end(at) } else { @now(at) }
  if declared is some(value) { return (at, value) }
  @source(landed, try @nodes.find_where(node => node.name == @nodes[at].parent))
}

fn World.value(self, landed: Int, at: Int) -> Int? { (try @source(landed, at)).1 }

fn World.is_safe(self, landed: Int) -> Bool {
  @leaves().all(at => [@source(0, at), @source(@steps(), at)].has(@source(landed, at)))
}

// The steps that each wave is the first to allow, in any safe series of waves that starts once
// `first` have landed, and ends with `steps`.
fn World.earliest_waves(self, first: Int, steps: Int) -> List<Int> {
  safe = Set.of(subsets(steps).filter(landed => @is_safe(landed)))
  var reached = Set.of([first]), placed = first, waves = List<Int>()
  while placed != steps {
    var next = 0
    for done in reached.keys() {
      for wave in subsets(steps & ~done) {
        if not reached.has(done | wave) and subsets(wave).all(part => safe.has(done | part)) {
          reached.add(done | wave)
          next |= wave & ~placed
        }
      }
    }

    expect next != 0
    waves.push(next)
    placed |= next
  }

  waves
}

fn World.step(self, landed: Int, at: Int) -> Step<Int> {
  var leaves = List<LeafChange<Int>>()
  for leaf in @leaves() {
    from = @value(landed, leaf)
    to = @value(landed | (1 << at), leaf)
    if from == to { continue }
    leaves.push(LeafChange {
      leaf: @nodes[leaf].name,
      from,
      to: to else panic("it lost its value"),
    })
  }

  Step { node: @nodes[at].name, from: @now(at), to: @end(at), leaves }
}

fn World.usual_waves(self) -> List<Int> {
  waves = @earliest_waves(0, @steps())
  expect stops(waves).all(landed => @is_safe(landed))
  waves
}

// Every set of steps that may have landed when these waves stop.
fn stops(waves: [Int]) -> List<Int> {
  var found: List<Int> = [0], landed = 0
  for wave in waves {
    found.extend(subsets(wave).map(part => landed | part))
    landed |= wave
  }

  found
}

fn World.expected(self, sets: [Int], limit: Int?) -> List<List<Step<Int>>> {
  var waves = List<List<Step<Int>>>(), landed = 0
  for wave in sets.filter(set => set != 0) {
    waves.push([])
    for at in @positions().filter(at => holds(wave, at)) {
      if limit == waves[waves.size - 1].size { waves.push([]) }
      waves[waves.size - 1].push(@step(landed, at))
    }

    landed |= wave
  }

  waves
}

// Every reason to refuse a hierarchy that isn't malformed, with the one to report first.
fn World.refusals(self) -> List<Refusal> {
  var reasons = List<Refusal>()
  for at, node in @nodes {
    if not [@start(at), @end(at)].has(@now(at)) { reasons.push(:unexpected_declaration(node.name)) }
    if node.existing is :pinned(_) and holds(@steps(), at) { reasons.push(:changes_pin(node.name)) }
  }

  for at, node in @nodes {
    accepted = node.accepts else continue
    if @value(@steps(), at) is some(value) {
      if not accepted.has(value) { reasons.push(:ends_unaccepted(node.name)) }
    } else {
      reasons.push(:ends_without_value(node.name))
    }
  }

  reasons
}

// Gives the nodes new parents, which mostly make long chains, and then a new order.
fn rearrange(edit nodes: List<Node<Int>>, edit rng: random.Rng) {
  rng.shuffle(edit nodes)
  for at in 0..nodes.size {
    is_top = at == 0 or rng.below(20) == 0
    nodes[at].parent = if is_top { none } else { nodes[at - 1 - rng.below(min(at, 2))].name }
  }

  rng.shuffle(edit nodes)
}

fn random_node(name: Str, edit rng: random.Rng) -> Node<Int> {
  value = rng.below(value_count)
  accepts: List<Int>? = match rng.below(4) {
    0 => some([value])
    1 => some([value, rng.below(value_count)])
    else => none
  }

  existing: Existing<Int> = match rng.below(12) {
    0 => :pinned(value)
    1..=6 => :declared(rng.below(value_count))
    else => :nothing
  }

  Node { name, parent: none, accepts, existing }
}

fn declaring(value: Int?) -> Existing<Int> {
  if value is some(declared) { :declared(declared) } else { :nothing }
}

// A plan that the package made for a random hierarchy, which may have changed since.
fn world_with_real_plan(edit rng: random.Rng) -> World {
  var nodes = List.filled_by(2 + rng.below(6), at => random_node("{at}", edit rng))
  rearrange(edit nodes, edit rng)
  costs = List.filled_by(value_count, _ => List.filled_by(value_count, _ => rng.below(4)))
  found = plan_with_costs(nodes, (from, to) => costs[from][to], [0, 1, 2])
  var world = World { nodes, found }
  for _ in 0..rng.below(4) { world.drift(edit rng) }
  world
}

// Makes one of the changes that may follow planning.
fn World.drift(edit self, edit rng: random.Rng) {
  at = rng.below(@nodes.size)
  match rng.below(10) {
    0 | 1 => @nodes[at].existing = declaring(@end(at))
    2 => @nodes[at].existing = random_node("", edit rng).existing
    3 => if @now(at) is some(value) { @nodes[at].existing = :pinned(value) }
    4 => @nodes[at].accepts = random_node("", edit rng).accepts
    5 => {
      node = random_node("new{rng.below(1000)}", edit rng)
      @nodes.push(Node { ..node, parent: @nodes[at].name })
    }
    6 => if @nodes.size > 1 {
      gone = @nodes.remove(at)
      for edit node in @nodes {
        if node.parent == gone.name { node.parent = gone.parent }
      }
    }
    else => {
      // Leaves that accept anything keep this from being refused, so any steps can meet.
      rearrange(edit @nodes, edit rng)
      for edit node in @nodes {
        node.accepts = if rng.below(2) == 0 { some([0, 1, 2]) } else { none }
      }
    }
  }
}

fn malformation(nodes: [Node<Int>]) -> Problem? {
  _ = plan_with_costs(nodes, (_, _) => 1, [0]) catch problem { return problem }
  none
}

// `listed` is the set of nodes to leave until last.
fn compare_with_model(world: World, limit: Int?, listed: Int? = none) {
  World { nodes, found } = world
  names = world.positions().filter(at => holds(listed else 0, at)).map(at => nodes[at].name)
  if malformation(nodes) is some(problem) {
    expect rollout(nodes, found, limit, names) fails Problem(problem)
  } else if world.refusals().first() is some(reason) {
    expect rollout(nodes, found, limit, names) fails Refusal(reason)
  } else if listed is some(set) {
    compare_order(world, set, limit, rollout(nodes, found, limit, names))
  } else {
    expect rollout(nodes, found, limit) == world.expected(world.usual_waves(), limit)
  }
}

test "a rollout has the earliest safe waves, or is refused for the first reason" (seed: u64) {
  var rng = random.new(seed)
  for _ in 0..20 {
    world = world_with_real_plan(edit rng)
    compare_with_model(world, none)
    compare_with_model(world, 1 + rng.below(3))
  }
}

// The README's way back. The model takes each node's end from the choices.
fn World.reversed(self) -> World {
  Plan { keep, remove, add, .. } = @found
  choices = (keep + remove).map(it => {
    Choice<Int> { node: it.node, value: it.value, is_declared: true, alternatives: [] }
  })

  World { nodes: @nodes, found: Plan { cost: 0, keep, remove: add, add: remove, choices } }
}

test "the way back safely reaches the plan's start, or is refused, whatever has changed" (
  seed: u64,
) {
  var rng = random.new(seed)
  for _ in 0..20 {
    var world = world_with_real_plan(edit rng)
    for at in world.positions().filter(_ => rng.below(3) > 0) {
      if world.now(at) != world.end(at) { world.nodes[at].existing = declaring(world.end(at)) }
    }

    world.drift(edit rng)
    compare_with_model(world.reversed(), none)
  }
}

test "a hierarchy with several faults is refused for the same one as in planning" (seed: u64) {
  var rng = random.new(seed), world = world_with_real_plan(edit rng)
  for _ in 0..3 {
    edit node = world.nodes[rng.below(world.nodes.size)]
    match rng.below(8) {
      0 => node.name = "{rng.below(3)}"
      1 => node.parent = "{rng.below(9)}"
      2..=4 => node.accepts = some([])
      else => node = Node { ..node, accepts: some([0]), existing: :pinned(1) }
    }
  }

  compare_with_model(world, none)
}

// Adds a group, and plans for it to go from one declaration to another.
fn World.push_edit(edit self, node: Str, parent: Text?, from: Int?, to: Int?) {
  @nodes.push(Node { name: node, parent, accepts: none, existing: declaring(from) })
  if from is some(value) { @found.remove.push(Declaration { node, value }) }
  if to is some(value) {
    @found.add.push(Declaration { node, value })
    @found.choices.push(Choice { node, value, is_declared: true, alternatives: [] })
  }
}

// Any edits at all, with two values so that they often repeat. A planner would choose few of them.
fn world_with_made_up_plan(edit rng: random.Rng) -> World {
  var shape = List.filled_by(2 + rng.below(6), at => random_node("{at}", edit rng))
  rearrange(edit shape, edit rng)
  var world = World { nodes: [], found: Plan { cost: 0 } }
  for at, node in shape {
    from: Int? = if rng.below(2) == 0 { rng.below(2) } else { none }
    to: Int? = if node.parent is none or rng.below(3) == 0 { rng.below(2) } else { none }
    world.push_edit(node.name, node.parent, from, to)
    if rng.below(3) == 0 { world.nodes[at].accepts = some([0, 1]) }
  }

  world
}

fn World.with_listed_last(self, listed: Int) -> List<Int> {
  @usual_waves().map(wave => wave & ~listed) + [@steps() & listed]
}

// At every stop, a leaf has its new value if the step that usually lists it has landed, and
// otherwise its old one.
fn World.is_harmless(self, waves: [Int]) -> Bool {
  usual = @expected(@usual_waves(), none).flat_map(wave => wave)
  @leaves().all(leaf => {
    step = usual.first_where(it => it.leaves.any(change => change.leaf == @nodes[leaf].name))
    step_at = @nodes.find_where(node => node.name == step?.node)
    stops(waves).all(landed => {
      has_landed = step_at is some(at) and holds(landed, at)
      @value(landed, leaf) == @value(if has_landed { @steps() } else { 0 }, leaf)
    })
  })
}

// The node's ancestors, up to the first with a declaration that stays as it is.
fn World.in_reach_above(self, at: Int) -> Int {
  parent = @nodes.find_where(node => node.name == @nodes[at].parent) else return 0
  is_kept = @now(parent) is not none and @now(parent) == @end(parent)
  (1 << parent) | if is_kept { 0 } else { @in_reach_above(parent) }
}

// Joins each step to those above it that it's linked to, and so to their branches.
fn World.branches(self) -> List<Int> {
  var branches = List<Int>()
  for at in @positions().filter(at => holds(@steps(), at)) {
    var joined = (1 << at) | (@in_reach_above(at) & @steps())
    for branch in branches {
      if (branch & joined) != 0 { joined |= branch }
    }

    branches.retain(branch => (branch & joined) == 0)
    branches.push(joined)
  }

  branches
}

// The order for a list, if `clashing` has the steps of the branches with a clash. There, a step
// waits for another if it's never safe without it.
fn World.with_followers(self, listed: Int, clashing: Int) -> List<Int> {
  steps = @steps()
  safe = subsets(steps).filter(landed => @is_safe(landed))
  var late = steps & listed, last = steps & listed
  for at in @positions().filter(at => holds(clashing, at)) {
    var awaited = steps & listed & ~(1 << at)
    for landed in safe.filter(landed => holds(landed, at)) { awaited &= landed }
    if awaited != 0 { late |= 1 << at }
    last &= ~awaited
  }

  // The other branches have no say in the middle waves, so they count as finished.
  middle = @earliest_waves(steps & ~(late & clashing), steps & ~(last & clashing))
  @usual_waves().map(wave => wave & ~late) + middle + [last]
}

// Safety may then rest on a value that a group has only in passing, which NOTES.md says isn't
// counted on. That takes a node that adds what it inherits, and a group that changes twice.
fn World.may_rest_on_passing_value(self, branch: Int, waves: [Int]) -> Bool {
  all_stops = stops(waves)
  steps = @positions().filter(at => holds(branch, at))
  steps.any(at => @now(at) is none and @end(at) == @value(0, at))
    and steps.any(at => all_stops.any(early => {
      @value(early, at) != @value(0, at)
        and all_stops.any(
          late => (early & late) == early and @value(late, at) != @value(@steps(), at)
        )
    }))
}

// The steps of the branches with a clash. There's more than one answer only if a branch may rest on
// a passing value.
fn World.possible_clashes(self, listed: Int) -> List<Int> {
  var answers: List<Int> = [0]
  for branch in @branches() {
    moved = @with_listed_last(listed & branch)
    with_branch = answers.map(clashing => clashing | branch)
    if not @is_harmless(moved) {
      answers = with_branch
    } else if @may_rest_on_passing_value(branch, moved) {
      answers += with_branch
    }
  }

  answers
}

fn compare_order(world: World, listed: Int, limit: Int?, found: [List<Step<Int>>]) {
  usual = rollout(world.nodes, world.found)
  expect found.flat_map(wave => wave).sorted_by(step => step.node[..])
    == usual.flat_map(wave => wave).sorted_by(step => step.node[..])

  orders = world.possible_clashes(listed).map(clashing => world.with_followers(listed, clashing))
  expect orders.any(order => found == world.expected(order, limit) and world.is_harmless(order))
}

test "listed steps go last if that's harmless, or else those that wait for them follow" (
  seed: u64,
) {
  var rng = random.new(seed)
  for _ in 0..10 {
    for world in [world_with_real_plan(edit rng), world_with_made_up_plan(edit rng)] {
      compare_with_model(world, none, listed: 1 << rng.below(world.nodes.size))
      listed = rng.below(1 << world.nodes.size)
      compare_with_model(world, 1 + rng.below(3), listed)
    }
  }
}

// Two or three short chains of edits. Each is a tree of its own, or is under an earlier node. That
// may be a step or a declaration that stays, so the chains may or may not be separate branches.
fn world_with_several_branches(edit rng: random.Rng) -> World {
  var world = World { nodes: [], found: Plan { cost: 0 } }
  while world.nodes.size < 6 {
    var parent: Text? = none
    if world.nodes.size > 0 and rng.below(3) > 0 { parent = "{rng.below(world.nodes.size)}" }

    for depth in 0..2 + rng.below(2) {
      name = "{world.nodes.size}"
      from: Int? = if rng.below(4) > 0 { rng.below(2) } else { none }
      to: Int? = if parent is none or rng.below(4) == 0 { rng.below(2) } else { none }
      world.push_edit(name, parent, from, to)
      if depth > 0 { world.nodes[world.nodes.size - 1].accepts = some([0, 1]) }
      parent = name
    }
  }

  rng.shuffle(edit world.nodes)
  world
}

test "only a branch's own clash keeps its listed steps from going last" (seed: u64) {
  var rng = random.new(seed)
  for _ in 0..10 {
    world = world_with_several_branches(edit rng)
    limit: Int? = if rng.below(2) == 0 { 1 + rng.below(3) } else { none }
    compare_with_model(world, limit, listed: rng.below(1 << world.nodes.size))
  }
}

test "a copy may move down in one wave, under a listed default that still has its value" {
  var world = World { nodes: [], found: Plan { cost: 0 } }
  world.push_edit("a", none, 1, 0)
  world.push_edit("b", "a", 1, none)
  world.push_edit("c", "b", none, 1)
  world.push_edit("d", "c", none, 0)
  world.nodes[3].accepts = some([0])

  moved = world.with_listed_last(0b1001)
  expect world.is_harmless(moved)
  expect rollout(world.nodes, world.found, until_last: ["a", "d"]) == world.expected(moved, none)
}

// If b and e simply went last, c and d would land together while b had 1, between two spells of 0.
test "a value that a group has only in passing isn't counted on" {
  var world = World { nodes: [], found: Plan { cost: 0 } }
  world.push_edit("a", none, 0, 1)
  world.push_edit("b", "a", none, 0)
  world.push_edit("c", "b", 1, none)
  world.push_edit("d", "c", none, 1)
  world.push_edit("e", "d", none, 0)
  world.nodes[4].accepts = some([0])

  listed = 0b10010
  moved = world.with_listed_last(listed)
  expect world.is_harmless(moved) and world.may_rest_on_passing_value(world.steps(), moved)
  expect rollout(world.nodes, world.found, until_last: ["b", "e"])
    == world.expected(world.with_followers(listed, world.steps()), none)
}
