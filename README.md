# overrides

A Stet package that replaces many copies of a setting with the few declarations that give the same result by inheritance. You give it a hierarchy, the values that each leaf accepts, and the declarations that exist today. It finds the cheapest placement by Sankoff's method, and tells you what to keep, remove and add, and which of its choices could have gone another way.

Add it with `stet add PATH/TO/THIS/FOLDER local/overrides`, and then:

```stet
import local/overrides { Node, group, leaf }

fn main() {
  nodes: List<Node<Text>> = [
    group("all"),
    leaf("a", "all", ["utc"], :declared("utc")),
    leaf("b", "all", ["utc", "gmt"], :declared("gmt")),
    leaf("c", "all", ["cet"], :pinned("cet")),
  ]

  plan = overrides.plan(nodes)
  for it in plan.remove { Console.print("remove {it.value} from {it.node}") }
  for it in plan.add { Console.print("add {it.value} to {it.node}") }
  for it in plan.keep { Console.print("keep {it.value} on {it.node}") }
  Console.print("forced: {plan.choices.all(choice => choice.is_forced())}")
}
```
```text
remove utc from a
remove gmt from b
add utc to all
keep cet on c
forced: true
```

demo/main.stet is a longer example, with costs of its own and some ties. `stet build demo/main.stet -o tmp/demo` builds it.

## The calls

| Call | What it does |
|-|-|
| `group(name, parent, existing)` | Describes a node that may have any value. The last two are optional. |
| `leaf(name, parent, accepts, existing)` | Describes a node that has to get one of `accepts`. `existing` is `:nothing` (the default), `:declared(v)` or `:pinned(v)`. |
| `plan(nodes)` | Finds the fewest overrides: each change of value from a parent to a child costs 1. |
| `plan_with_costs(nodes, cost, other_values)` | Finds the lowest total of `cost(parent's value, child's value)`, a whole number from 0 up. Groups choose among the values that the nodes mention, and the optional `other_values`. |

Values can be of any type that can be a Map's key and owns its data, such as Text, Int or your own variant. Nodes can be in any order, and there can be several tops. Both calls fail with a `Problem` if a name is repeated, a parent is missing, there's a cycle, a leaf accepts nothing or is pinned to what it doesn't accept, there are no values at all, a cost is negative, or the lowest total doesn't fit in an Int.

A `Plan` has its `cost`, the lists `keep`, `remove` and `add`, and a `Choice` for each node.
- **Apply the removals first.** A declaration that changes its value is in both `remove` and `add`.
- **A declaration that only repeats what its node would inherit is removed,** unless it's pinned. Among the cheapest placements with no such repeats, the plan disturbs the fewest existing declarations.
- **A top always declares a value,** at no cost. If your system has a built-in default, put `group("built-in", existing: :pinned(default))` above the top.
- **A `Choice` lists its `alternatives`:** each other value, declared or inherited, that the node has in some equally cheap placement, and how many more declarations that would disturb. `is_forced()` says that there are none, and `is_value_forced()` that none has another value. An alternative may need changes at other nodes, so you can't mix them freely.

## Size
With k different values, a group takes k² steps, a leaf k for each value that it accepts, and the table of costs 8k² bytes. So the number of values matters far more than the number of nodes, and depth doesn't matter at all.

| Leaves | Groups | Values | Time on one core |
|-:|-:|-:|-:|
| 1,000 | 20 | 5 | 0.4 ms |
| 1,000,000 | 1,000 | 20 | 0.5 s |
| 1,000 | 20 | 1,000 | 0.3 s |
| 1,000 | 500 | 1,000 | 11 s |
| 10,000 | 20 | 10,000 | 53 s, in 1.3 GB |

## What's proved
The search works on a copy of the hierarchy that has numbers in place of names and values. For every such tree and table of costs, whenever the search returns:
- Inheritance gives every leaf a value that it accepts, and every pin stays.
- No valid placement costs less, and the cost that the search reports is the placement's true cost.
- The placement has no repeats. No equally cheap one without repeats disturbs fewer existing declarations, or disturbs as few and adds fewer.
- Whatever an equally cheap placement without repeats does at a node is among the ties that the search finds there.

`plan` is also proved to come to an end, even if the parents form a cycle. That proof is checked for Int values.

placement.stet defines those terms, and the claims about the search are in sankoff.stet and proved.stet.

## What's only tested
- Checking and numbering your hierarchy, and turning the search's answer into a `Plan`, with its three lists and its choices.
- That every alternative that's listed is real, and that its `extra_removals` is right.
- That a call never panics. Indexes and sums that aren't proved safe are checked at run time.

tests/model.tests compares whole plans with a model that tries every placement on random hierarchies of up to six nodes. The refusals have examples of their own, and test/large.stet checks known answers on a million nodes.
