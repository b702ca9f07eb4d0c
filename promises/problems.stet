// When each Problem is true, and what a hierarchy that has none is like. `plan` and
// `plan_with_costs` claim both for rule 7 in NOTES.md. `rollout` claims the part that's about the
// nodes alone, for rule 13.

import ./labeling { accepts, is_in_play, is_valid, parent_of, position_of, total_cost }
import ../hierarchy { Node, Problem }

pub spec fn is_true<V: Equal>(
  nodes: [Node<V>],
  cost: fn(V, V) -> Int,
  other_values: [V],
  problem: Problem,
) -> Bool {
  match problem {
    :duplicate_name(_)
      | :unknown_parent(_)
      | :cycle(_)
      | :accepts_nothing(_)
      | :unacceptable_pin(_) => is_malformed(nodes, problem)
    :no_values => not nodes.is_empty() and has_no_values(nodes, other_values)
    :negative_cost(amount) => amount < 0 and any from: V {
      any to: V {
        is_change(nodes, other_values, from, to) and cost(from, to) == amount
      }
    }
    :cost_too_large => every labels: List<V> {
      if is_valid(nodes, other_values, labels) { total_cost(nodes, cost, labels) > Int.max_value() }
    }
  }
}

// The problem is one of the five that mean a malformed hierarchy, and is true.
pub spec fn is_malformed<V: Equal>(nodes: [Node<V>], problem: Problem) -> Bool {
  is_true_of_shape(nodes, problem) or any node in nodes { is_true_of_leaf(node, problem) }
}

pub spec fn is_true_of_shape<V>(nodes: [Node<V>], problem: Problem) -> Bool {
  match problem {
    :duplicate_name(name) => is_repeated(nodes, name)
    :unknown_parent(name) => any node in nodes {
      node.name == name and lacks_its_parent(nodes, node)
    }
    :cycle(name) => any at, node in nodes { node.name == name and is_own_ancestor(nodes, at) }
    else => false
  }
}

pub spec fn is_true_of_leaf<V: Equal>(node: Node<V>, problem: Problem) -> Bool {
  match problem {
    :accepts_nothing(name) => node.name == name and node.accepts is some([])
    :unacceptable_pin(name) =>
      node.name == name and node.existing is :pinned(pin) and not accepts(node, pin)
    else => false
  }
}

// No name is repeated, no parent is missing, and there's no cycle.
pub spec fn is_hierarchy<V>(nodes: [Node<V>]) -> Bool {
  nodes.all_distinct(node => node.name) and every at, node in nodes {
    not lacks_its_parent(nodes, node) and not is_own_ancestor(nodes, at)
  }
}

// The nodes form a hierarchy, and no cost is negative. The other problems are ruled out by the
// plan's promises.
pub spec fn is_well_formed<V: Equal>(
  nodes: [Node<V>],
  cost: fn(V, V) -> Int,
  other_values: [V],
) -> Bool {
  is_hierarchy(nodes) and every from: V {
    every to: V {
      if is_change(nodes, other_values, from, to) { cost(from, to) >= 0 }
    }
  }
}

pub spec fn is_repeated<V>(nodes: [Node<V>], name: Text) -> Bool {
  any at, node in nodes {
    node.name == name and any earlier in 0..at { nodes[earlier].name == name }
  }
}

pub spec fn lacks_its_parent<V>(nodes: [Node<V>], node: Node<V>) -> Bool {
  node.parent is some(name) and position_of(nodes, name) is none
}

pub spec fn is_own_ancestor<V>(nodes: [Node<V>], at: Int) -> Bool {
  any steps: Int { steps > 0 and ancestor(nodes, at, steps) == at }
}

pub spec fn ancestor<V>(nodes: [Node<V>], at: Int, steps: Int) -> Int? {
  if steps <= 0 { at } else { parent_of(nodes, try ancestor(nodes, at, steps - 1)) }
}

pub spec fn has_no_values<V: Equal>(nodes: [Node<V>], other_values: [V]) -> Bool {
  every value: V { not is_in_play(nodes, other_values, value) }
}

pub spec fn is_change<V: Equal>(nodes: [Node<V>], other_values: [V], from: V, to: V) -> Bool {
  from != to and is_in_play(nodes, other_values, from) and is_in_play(nodes, other_values, to)
}
