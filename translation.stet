// Carries facts between a labeling of the caller's nodes and the same one in the search's numbers.
// None of this is compiled.

import ./hierarchy { Node, Numbering, are_in_play, is_copy }
import ./labeling
import ./placement
import ./tree { ValueId }

// The labels and the numbered values are the same labeling.
pub spec fn agree<V: Equal>(numbering: Numbering<V>, labels: [V], values: [ValueId]) -> Bool {
  labels.size == numbering.ids.size
    and values.size == numbering.ids.size
    and every at, id in numbering.ids {
      values.get(id) is some(value) and numbering.values.get(value) == labels[at]
    }
}

pub spec fn labels_for<V: Equal>(numbering: Numbering<V>, values: [ValueId]) -> [V] {
  require every id in numbering.ids { id < values.size and values[id] < numbering.values.size }

  numbering.ids.map(id => numbering.values[values[id]])
}

pub spec fn label_for<V>(numbering: Numbering<V>, value: ValueId?) -> V? {
  numbering.values.get(try value)
}

pub proof fn labels_are_valid<V: Equal>(
  nodes: [Node<V>],
  other_values: [V],
  numbering: Numbering<V>,
  values: [ValueId],
) {
  require is_copy(nodes, numbering), are_in_play(nodes, other_values, numbering.values)
  require values.size == nodes.size, placement.is_allowed(numbering.tree, values)
  claim every id in numbering.ids { id < values.size and values[id] < numbering.values.size }
  claim agree(numbering, labels_for(numbering, values), values)
  claim labeling.is_valid(nodes, other_values, labels_for(numbering, values))
}

pub proof fn node_agrees<V: Equal>(
  nodes: [Node<V>],
  numbering: Numbering<V>,
  labels: [V],
  values: [ValueId],
  at: Int,
) {
  require is_copy(nodes, numbering), agree(numbering, labels, values), 0 <= at < nodes.size

  spec id = numbering.ids[at]
  spec inherited = placement.inherited_at(numbering.tree, values, id)
  claim labeling.inherited_at(nodes, labels, at) == label_for(numbering, inherited)
  claim (labeling.inherited_at(nodes, labels, at) is none) == (inherited is none)
  claim labeling.is_declared(nodes, labels, at)
    == numbering.tree.nodes[id].declares(inherited, values[id])
}
