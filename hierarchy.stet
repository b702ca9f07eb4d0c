// The hierarchy as a caller describes it, by names and values in any order, and how that's checked
// and numbered for the search.

part proofs/hierarchy

import ./tree as numbered { Cost, Costs, NodeId, Tree, ValueId }
import ./promises/labeling { accepts, declares_today, is_in_play, may_have, mentions, parent_of }
import ./promises/problems { ancestor, is_own_ancestor, is_repeated, lacks_its_parent }

// What a node declares today. A plan may remove a declaration unless it's pinned.
pub type Existing<V> = nothing | declared(V) | pinned(V)

// `accepts` is none for a node that may have any value, such as a group.
pub data Node<V> { name: Text, parent: Text?, accepts: List<V>?, existing: Existing<V> }

pub fn Existing.value(self) -> read V? {
  match self {
    :nothing => none
    :declared(value) | :pinned(value) => value
  }
}

// Why there's no plan. A Text is the name of a node.
pub type Problem =
  | duplicate_name(Text)
  | unknown_parent(Text)
  | cycle(Text)
  | accepts_nothing(Text)
  | unacceptable_pin(Text)
  | no_values
  | negative_cost(Int)
  | cost_too_large

Problem is Shown {
  fn text(self) -> Text {
    match self {
      :duplicate_name(name) => "more than one node is named \"{name}\""
      :unknown_parent(name) => "the parent of \"{name}\" isn't in the hierarchy"
      :cycle(name) => "\"{name}\" is its own ancestor"
      :accepts_nothing(name) => "\"{name}\" accepts no value"
      :unacceptable_pin(name) => "\"{name}\" is pinned to a value that it doesn't accept"
      :no_values => "no value is accepted or declared anywhere, so the top has none to declare"
      :negative_cost(cost) => "a change of value costs {cost}, which is less than 0"
      :cost_too_large => "even the cheapest placement costs more than an Int can hold"
    }
  }
}

// `ids[i]` is the number of the caller's node i, and a ValueId is a position in `values`.
// The proofs also need the rest of the outline that `ids` came from.
pub data Numbering<V> {
  tree: Tree,
  ids: List<NodeId>,
  values: List<V>,
  outline: ProofOnly<Outline>,
}

// Every change of value costs 1 in the result, until `set_costs` says otherwise.
pub fn number<V: Key + Copy>(nodes: [Node<V>], other_values: [V]) -> Numbering<V> fails Problem {
  claim never panics
  claim if succeeds {
    is_copy(nodes, result)
      and are_in_play(nodes, other_values, result.values)
      and result.tree.costs is :one_per_change
  }

  claim if fails problem { is_true_of_nodes(nodes, other_values, problem) }

  shape = outline(nodes)
  (tree_nodes, values) = number_values(nodes, other_values, shape.order, shape.parent_ids)

  tree = Tree { nodes: tree_nodes, value_count: values.size, costs: :one_per_change }
  Numbering { tree, values, outline: proof_only(shape), ids: take shape.ids }
}

pub fn Numbering.set_costs(edit self, cost: fn(V, V) -> Int) fails Problem {
  // allow(slow-guard): checking the size of each row is less work than filling it.
  @tree.costs = :listed(cost_table(@values, cost))
}

// The shape of a hierarchy, with numbers that put each parent before its children. `ids` and
// `parent_ids` are by the caller's positions, and `order` leads back to those from the numbers.
pub data Outline { ids: List<NodeId>, order: List<Size>, parent_ids: List<NodeId?> }

pub fn outline<V>(nodes: [Node<V>]) -> Outline fails Problem {
  claim terminates
  claim never panics
  claim if succeeds { is_outline(nodes, result) }
  claim if fails problem { problems.is_true_of_shape(nodes, problem) }

  parents = parent_positions(nodes)
  order = parents_first(nodes, parents)
  var ids = List<NodeId>.filled(nodes.size, 0)
  for id, position in order {
    // So far, `ids` undoes `order`.
    invariant every earlier in 0..id { ids[order[earlier]] == earlier }

    ids[position] = id
  }

  prove are_inverses(ids, order, nodes.size)

  parent_ids = parents.map(parent => parent.map(position => ids[position]))
  Outline { ids, order, parent_ids }
}

// Refuses a leaf that could have no value. Plans and rollouts both check each node with this.
pub fn check_leaf<V: Equal>(node: Node<V>) fails Problem {
  accepted = node.accepts else return
  if accepted.is_empty() { fail :accepts_nothing(node.name) }
  if node.existing is :pinned(pin) and not accepted.has(pin) { fail :unacceptable_pin(node.name) }
}

fn parent_positions<V>(nodes: [Node<V>]) -> List<Size?> fails Problem {
  claim never panics
  claim if succeeds {
    nodes.all_distinct(node => node.name) and result.size == nodes.size
  }

  claim if succeeds {
    every at, parent in result {
      parent == parent_of(nodes, at) and (parent is none) == (nodes[at].parent is none)
    }
  }

  claim if fails problem {
    (problem is :duplicate_name(name) and is_repeated(nodes, name))
      or (problem is :unknown_parent(orphan)
        and any node in nodes { node.name == orphan and lacks_its_parent(nodes, node) })
  }

  var names = Set<Str>()
  for at, node in nodes {
    invariant names.size == at
      and every earlier in 0..at { names.key_at(earlier) == nodes[earlier].name }

    if not names.add(node.name) { fail :duplicate_name(node.name) }
  }

  nodes.map(node => {
    parent = node.parent else return none
    names.position(parent) else fail Problem.unknown_parent(node.name)
  })
}

type Visit = not_yet | on_path | placed

// Orders the positions so that each parent comes before its children. From each node it climbs to
// one that's already placed, and then places the path that it climbed, from the top down.
fn parents_first<V>(nodes: [Node<V>], parents: [Size?]) -> List<Size> fails Problem {
  require parents.size == nodes.size,
    parents.all(parent => if parent is some(at) { at < nodes.size })
  spec are_true = every at, parent in parents { parent == parent_of(nodes, at) }
  claim terminates
  claim never panics
  claim if succeeds {
    is_top_down(result, parents) and every at in 0..nodes.size { result.has(at) }
  }

  claim if succeeds { result.size == nodes.size }
  claim if fails problem {
    problem is :cycle(name)
      and if are_true {
        any at, node in nodes { node.name == name and is_own_ancestor(nodes, at) }
      }
  }

  var order = List<Size>(), path = List<Size>(), visits = List.filled(nodes.size, Visit.not_yet)
  for start in 0..nodes.size {
    // Between climbs, every node that has been reached is placed, after its parent.
    invariant path.is_empty() and is_top_down(order, parents)

    // Each climb places the node that it starts from, so none is missed.
    invariant every at in 0..start { order.has(at) }

    var next: Size? = start
    while next is some(position) and visits[position] != :placed {
      decreases visits.count(visit => visit == :not_yet)
      invariant every at, visit in visits {
        (visit == :placed) == order.has(at) and (visit == :on_path) == path.has(at)
      }

      invariant (path.first() else next) == start
      invariant every step, at in path {
        parents[at] == if step + 1 < path.size { some(path[step + 1]) } else { next }
      }

      proof if are_true and visits[position] == :on_path { path_is_a_cycle(nodes, path, position) }
      if visits[position] == :on_path { fail :cycle(nodes[position].name) }
      visits[position] = :on_path
      path.push(position)
      next = parents[position]
    }

    spec before = order
    for step, position in reverse path {
      invariant is_top_down(order, parents)
      invariant every at, visit in visits { (visit == :placed) == order.has(at) }
      invariant every at, visit in visits {
        if visit == :on_path {
          any lower in 0..step { path[lower] == at }
        }
      }

      invariant every at in before { order.has(at) }
      invariant every other, at in path { order.has(at) == (other >= step) }

      visits[position] = :placed
      order.push(position)
    }

    path.clear()
  }

  proof pigeonhole_in_range(order, at => at, 0, nodes.size)
  proof pigeonhole(range_list(0, nodes.size), at => at, order)
  order
}

// Returns the nodes in the given order with numbers for their values, and the values by number.
fn number_values<V: Key + Copy>(
  nodes: [Node<V>],
  other_values: [V],
  order: [Size],
  parent_ids: [NodeId?],
) -> (List<numbered.Node>, List<V>) fails Problem {
  require parent_ids.size == nodes.size, order.all(position => position < nodes.size)
  claim never panics
  claim if succeeds {
    are_in_play(nodes, other_values, result.1) and result.1.all_distinct(value => value)
  }

  claim if succeeds {
    result.0.size == order.size and every id, node in result.0 {
      is_copy_of_node(nodes[order[id]], node, result.1) and node.parent == parent_ids[order[id]]
    }
  }

  claim if fails problem {
    any node in nodes {
      is_true_of_node(node, problems.has_no_values(nodes, other_values), problem)
    }
  }

  values = values_in_play(nodes, other_values)
  prove are_in_play(nodes, other_values, listed(values))
  tree_nodes = order.map(position => number_node(nodes[position], parent_ids[position], values))
  value_list = values.keys()
  prove value_list == listed(values)
  (tree_nodes, value_list)
}

fn values_in_play<V: Key + Copy>(nodes: [Node<V>], other_values: [V]) -> Set<V> {
  claim every value: V { result.has(value) == is_in_play(nodes, other_values, value) }

  var values = Set<V>()
  for at, node in nodes {
    invariant every value: V {
      values.has(value) == any earlier in 0..at { mentions(nodes[earlier], value) }
    }

    if node.accepts is some(accepted) { values.extend(accepted) }
    if node.existing.value() is some(value) { values.add(value) }
  }

  values.extend(other_values)
  values
}

fn number_node<V: Key + Copy>(node: Node<V>, parent: NodeId?, values: Set<V>) -> numbered.Node
    fails Problem {
  claim if succeeds {
    result.parent == parent and is_copy_of_node(node, result, listed(values))
  }

  claim if fails problem { is_true_of_node(node, values.is_empty(), problem) }

  check_leaf(node)
  numbered.Node {
    parent,
    allowed: allowed_ids(node, values),
    existing: node.existing.value().map(value => id_of(value, values)),
    is_pinned: node.existing is :pinned(_),
  }
}

// The values that the node may end up with, if it has passed `check_leaf`.
fn allowed_ids<V: Key + Copy>(node: Node<V>, values: Set<V>) -> List<ValueId> fails Problem {
  spec is_sound = node.accepts is not some([])
    and if node.existing is :pinned(pin) { accepts(node, pin) }
  claim if succeeds and is_sound {
    not result.is_empty()
      and result.all_distinct(id => id)
      and (every id in result { id < values.size })
      and every id, value in listed(values) { result.has(id) == may_have(node, value) }
  }

  claim if fails problem { problem is :no_values and values.is_empty() }

  if node.existing is :pinned(pin) {
    [id_of(pin, values)]
  } else if node.accepts is some(accepted) {
    Set.of(accepted.map(value => id_of(value, values))).into_list()
  } else {
    if values.is_empty() { fail :no_values }
    List<ValueId>.filled_by(values.size, id => id)
  }
}

fn id_of<V: Key>(value: V, values: Set<V>) -> ValueId {
  values.position(value) else panic("values_in_play has every value that a node mentions")
}

// Keeping a value isn't a change, so `cost` is only asked about values that differ.
fn cost_table<V>(values: [V], cost: fn(V, V) -> Int) -> List<List<Cost>> fails Problem {
  claim if succeeds { lists_costs(result, values, cost) }
  claim if fails problem {
    problem is :negative_cost(amount) and amount < 0 and any from in 0..values.size {
      any to in 0..values.size { from != to and cost(values[from], values[to]) == amount }
    }
  }

  List.filled_by(values.size, from => {
    List<Cost>.filled_by(values.size, to => {
      amount = if from == to { 0 } else { cost(values[from], values[to]) }
      Cost.of(amount) else fail Problem.negative_cost(amount)
    })
  })
}
