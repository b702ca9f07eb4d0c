// Rule 7 in NOTES.md: when each refusal is true, and what a hierarchy that gets a plan is like.
// `plan` and `plan_with_costs` claim both.

import ./labeling { accepts, is_in_play, is_valid, parent_of, position_of, total_cost }
import ../hierarchy { Node, Problem }

pub spec fn is_true<V: Equal>(
  nodes: [Node<V>],
  cost: fn(V, V) -> Int,
  other_values: [V],
  problem: Problem,
) -> Bool {
  match problem {
    :duplicate_name(name) => is_repeated(nodes, name)
    :unknown_parent(name) => any node in nodes {
      node.name == name and lacks_its_parent(nodes, node)
    }
    :cycle(name) => any at, node in nodes { node.name == name and is_own_ancestor(nodes, at) }
    :accepts_nothing(name) => any node in nodes { node.name == name and node.accepts is some([]) }
    :unacceptable_pin(name) => any node in nodes {
      node.name == name and node.existing is :pinned(pin) and not accepts(node, pin)
    }
    :no_values => not nodes.is_empty() and has_no_values(nodes, other_values)
    :negative_cost(amount) => amount < 0 and any from: V {
      any to: V {
        is_change(nodes, other_values, from, to) and cost(from, to) == amount
      }
    }
    :cost_too_large => every labels: List<V> {
      if is_valid(nodes, other_values, labels) { total_cost(nodes, cost, labels) > Int.max_value() }
    }
  }
}

// The nodes form a hierarchy, and no cost is negative. The other reasons for a refusal are ruled
// out by the plan's promises.
pub spec fn is_well_formed<V: Equal>(
  nodes: [Node<V>],
  cost: fn(V, V) -> Int,
  other_values: [V],
) -> Bool {
  nodes.all_distinct(node => node.name)
    and (every at, node in nodes {
      not lacks_its_parent(nodes, node) and not is_own_ancestor(nodes, at)
    })
    and every from: V {
      every to: V {
        if is_change(nodes, other_values, from, to) { cost(from, to) >= 0 }
      }
    }
}

pub spec fn is_repeated<V>(nodes: [Node<V>], name: Text) -> Bool {
  any at, node in nodes {
    node.name == name and any earlier in 0..at { nodes[earlier].name == name }
  }
}

pub spec fn lacks_its_parent<V>(nodes: [Node<V>], node: Node<V>) -> Bool {
  node.parent is some(name) and position_of(nodes, name) is none
}

pub spec fn is_own_ancestor<V>(nodes: [Node<V>], at: Int) -> Bool {
  any steps: Int { steps > 0 and ancestor(nodes, at, steps) == at }
}

pub spec fn ancestor<V>(nodes: [Node<V>], at: Int, steps: Int) -> Int? {
  if steps <= 0 { at } else { parent_of(nodes, try ancestor(nodes, at, steps - 1)) }
}

pub spec fn has_no_values<V: Equal>(nodes: [Node<V>], other_values: [V]) -> Bool {
  every value: V { not is_in_play(nodes, other_values, value) }
}

pub spec fn is_change<V: Equal>(nodes: [Node<V>], other_values: [V], from: V, to: V) -> Bool {
  from != to and is_in_play(nodes, other_values, from) and is_in_play(nodes, other_values, to)
}
