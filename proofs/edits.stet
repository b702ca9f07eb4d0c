// Why a Plan's three lists are right, and what comes of applying them.

part of overrides

spec type Edit = keep | remove | add

// The value that a node has in one of the lists, if it's there.
spec fn edit_at<V: Equal>(nodes: [Node<V>], labels: [V], kind: Edit, at: Int) -> V? {
  existing = labeling.existing_of(try nodes.get(at))
  wanted = labeling.declared_at(nodes, labels, at)
  match kind {
    :keep => if wanted == existing { existing } else { none }
    :remove => if wanted == existing { none } else { existing }
    :add => if wanted == existing { none } else { wanted }
  }
}

// One of the lists, as far as the first `count` nodes.
spec fn listing<V: Equal>(
  nodes: [Node<V>],
  labels: [V],
  kind: Edit,
  count: Int,
) -> [Declaration<V>] {
  if not 0 < count <= nodes.size { return [] }
  earlier = listing(nodes, labels, kind, count - 1)
  value = edit_at(nodes, labels, kind, count - 1) else return earlier
  earlier + [Declaration { node: nodes[count - 1].name, value }]
}

// The plan describes this labeling, as far as the first `count` nodes.
spec fn describes<V: Equal>(nodes: [Node<V>], labels: [V], found: Plan<V>, count: Int) -> Bool {
  found.keep == listing(nodes, labels, :keep, count)
    and found.remove == listing(nodes, labels, :remove, count)
    and found.add == listing(nodes, labels, :add, count)
    and found.choices.size == count
    and every at, choice in found.choices {
      nodes.get(at) is some(node)
        and choice.node == node.name
        and labels.get(at) == choice.value
        and choice.is_declared == labeling.is_declared(nodes, labels, at)
    }
}

// What `write_plan` needs of the numbering and the search.
spec fn is_sound_answer<V: Equal>(
  nodes: [Node<V>],
  numbering: hierarchy.Numbering<V>,
  chosen: numbered.Placement,
  tied: ties.Ties,
) -> Bool {
  hierarchy.is_copy(nodes, numbering)
    and placement.is_valid(numbering.tree, chosen)
    and placement.has_no_repeats(numbering.tree, chosen)
    and tied.size == nodes.size
    and every id, row in tied { row.size == numbering.tree.nodes[id].allowed.size }
}

// The plan has the search's answer for the first `count` nodes.
spec fn is_written<V: Equal>(
  nodes: [Node<V>],
  numbering: hierarchy.Numbering<V>,
  chosen: [ValueId],
  tied: ties.Ties,
  found: Plan<V>,
  count: Int,
) -> Bool {
  (every id in numbering.ids { id < chosen.size and chosen[id] < numbering.values.size })
    and describes(nodes, translation.labels_for(numbering, chosen), found, count)
    and every at, choice in found.choices { lists_ties_at(numbering, chosen, tied, at, choice) }
}

proof fn listing_is_exact<V: Equal>(nodes: [Node<V>], labels: [V], kind: Edit, count: Int) {
  require nodes.all_distinct(node => node.name), 0 <= count <= nodes.size

  spec list = listing(nodes, labels, kind, count)
  claim list.all_distinct(it => it.node)
  claim every it in list {
    any at in 0..count {
      it.node == nodes[at].name and edit_at(nodes, labels, kind, at) == it.value
    }
  }

  claim every at in 0..count {
    if edit_at(nodes, labels, kind, at) is some(value) {
      list.has(Declaration { node: nodes[at].name, value })
    }
  }

  decreases count

  if count > 0 { listing_is_exact(nodes, labels, kind, count - 1) }
}

proof fn listing_counts<V: Equal>(
  nodes: [Node<V>],
  labels: [V],
  kind: Edit,
  count: Int,
  it: Declaration<V>,
) {
  require nodes.all_distinct(node => node.name), 0 <= count <= nodes.size
  claim listing(nodes, labels, kind, count).count_of(it) == Int(any at in 0..count {
    it.node == nodes[at].name and edit_at(nodes, labels, kind, at) == it.value
  })

  decreases count

  if count > 0 { listing_counts(nodes, labels, kind, count - 1, it) }
}

proof fn edits_make_the_declarations<V: Equal>(
  nodes: [Node<V>],
  labels: [V],
  found: Plan<V>,
  at: Int,
) {
  require nodes.all_distinct(node => node.name),
    describes(nodes, labels, found, nodes.size),
    0 <= at < nodes.size
  claim plan_promises.declared_after(nodes[at], found) == labeling.declared_at(nodes, labels, at)

  listing_is_exact(nodes, labels, :remove, nodes.size)
  listing_is_exact(nodes, labels, :add, nodes.size)
}

// A parent has a lower number than its child, so the climb from a node is no longer than its
// number.
proof fn inheritance_makes_the_labels<V: Equal>(
  nodes: [Node<V>],
  numbering: hierarchy.Numbering<V>,
  labels: [V],
  found: Plan<V>,
  at: Int,
  steps: Int,
) {
  require hierarchy.is_copy(nodes, numbering), describes(nodes, labels, found, nodes.size)
  require 0 <= at < nodes.size, numbering.ids[at] <= steps
  claim plan_promises.value_after(nodes, found, at, steps) == labels.get(at)
  decreases steps

  edits_make_the_declarations(nodes, labels, found, at)
  if labeling.parent_of(nodes, at) is some(parent) {
    inheritance_makes_the_labels(nodes, numbering, labels, found, parent, steps - 1)
  }
}

proof fn edits_are_right<V: Equal>(
  nodes: [Node<V>],
  other_values: [V],
  numbering: hierarchy.Numbering<V>,
  labels: [V],
  found: Plan<V>,
) {
  require hierarchy.is_copy(nodes, numbering), describes(nodes, labels, found, nodes.size)
  require labeling.is_valid(nodes, other_values, labels)
  claim plan_promises.labels_of(found) == labels
  claim plan_promises.has_true_choices(nodes, found)
    and plan_promises.satisfies_every_leaf(nodes, found)
  claim plan_promises.leaves_pins_alone(nodes, found)
    and plan_promises.adds_only_where_free(nodes, found)
  claim plan_promises.keeps_or_removes_each(nodes, found)

  prove every at in 0..nodes.size {
    plan_promises.declared_after(nodes[at], found) == labeling.declared_at(nodes, labels, at)
      and plan_promises.value_after(nodes, found, at, nodes.size) == labels[at]
  } by {
    edits_make_the_declarations(nodes, labels, found, at)
    inheritance_makes_the_labels(nodes, numbering, labels, found, at, nodes.size)
  }

  prove plan_promises.leaves_pins_alone(nodes, found)
      and plan_promises.adds_only_where_free(nodes, found) by {
    listing_is_exact(nodes, labels, :keep, nodes.size)
    listing_is_exact(nodes, labels, :add, nodes.size)
  }

  prove every it: Declaration<V> {
    found.keep.count_of(it) + found.remove.count_of(it) == Int(any node in nodes {
      node.name == it.node and labeling.declares_today(node, it.value)
    })
  } by {
    listing_counts(nodes, labels, :keep, nodes.size, it)
    listing_counts(nodes, labels, :remove, nodes.size, it)
  }
}
