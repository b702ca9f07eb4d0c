// Random hierarchies of any shape, which are too large for the models.

import overrides { Existing, Node, group, leaf }
import random

pub table Scale {
  one
  few
  many
}

// Each leaf lists `accepted` values. Each node's parent is among the `reach` nodes before it, so a
// small reach makes a deep hierarchy.
pub data Shape { groups: Scale, leaves: Scale, values: Scale, accepted: Scale, reach: Scale }

// `counts` has the number that each Scale stands for.
pub fn random_hierarchy(shape: Shape, counts: [Size; 3], seed: u64) -> List<Node<Int>> {
  groups = counts[Int(shape.groups)]
  values = counts[Int(shape.values)]
  reach = counts[Int(shape.reach)]

  var rng = random.new(seed), nodes = List<Node<Int>>()
  for at in 0..groups + counts[Int(shape.leaves)] {
    parent = if at == 0 { none } else { some("{at - 1 - rng.below(min(at, reach))}") }
    accepts = List.filled_by(counts[Int(shape.accepted)], _ => rng.below(values))
    existing: Existing<Int> = match rng.below(10) {
      0 => :pinned(accepts[0])
      1..=5 => :declared(rng.below(values))
      else => :nothing
    }

    nodes.push(
      if at < groups {
        group("{at}", parent, existing)
      } else {
        leaf("{at}", parent, accepts, existing)
      }
    )
  }

  nodes
}

// The same hierarchy with `length` bytes in each value. They only differ at the very end.
pub fn with_long_values(nodes: [Node<Int>], length: Size) -> List<Node<Text>> {
  nodes.map(node => Node<Text> {
    name: node.name,
    parent: node.parent,
    accepts: node.accepts.map(accepted => accepted.map(value => "{value}".pad_start(length))),
    existing: match node.existing {
      :nothing => :nothing
      :declared(value) => :declared("{value}".pad_start(length))
      :pinned(value) => :pinned("{value}".pad_start(length))
    },
  })
}
