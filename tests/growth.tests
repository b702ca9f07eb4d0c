// A hierarchy with many different values has to be planned in reasonable time and memory.

import overrides { Node, group, leaf, plan }

test "a thousand sites, each with a value of its own" {
  var nodes: List<Node<Int>> = [group("all")]
  for site in 0..1000 {
    nodes.push(group("site{site}", "all"))
    for n in 0..2 { nodes.push(leaf("device{site}-{n}", "site{site}", [site], :declared(site))) }
  }

  found = plan(nodes)
  expect found.cost == 999 and found.remove.size == 2000 and found.add.size == 1000
}
