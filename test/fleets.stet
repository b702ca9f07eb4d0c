// The flat fleet that the scripts share. This file has no main, so it isn't a script itself.

import overrides { Node, group, leaf }

// The devices are dealt out to the sites in turn. Device n accepts only `value_of(n)`, and carries
// a copy of it.
pub fn fleet<V: Copy + Owned>(devices: Size, sites: Size, value_of: fn(Int) -> V) -> List<Node<V>> {
  var nodes: List<Node<V>> = [group("all")]
  for site in 0..sites { nodes.push(group("site{site}", "all")) }
  for n in 0..devices {
    value = value_of(n)
    nodes.push(leaf("device{n}", "site{n % sites}", [value], :declared(value)))
  }

  nodes
}
