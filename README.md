# overrides

After years of edits, a thousand devices may each carry their own copy of a setting that a few defaults could express. This Stet package finds the cheapest set of defaults and exceptions, by Sankoff's method. Then it gives you a safe order in which to make those edits on a live fleet.

You describe the fleet as a *hierarchy* of named *nodes*. Each has a parent, unless it's a *top*. A node either *declares* a value or inherits its parent's. A *leaf*, such as a device, has to get one of the values that it accepts, while a *group* may have any. A *pin* is a declaration that has to stay as it is.

## An example
A *plan* says which declarations to keep, remove and add. Its *rollout* turns that into *steps*, each of which edits one node, and puts them in *waves*. Send a wave's steps together, in any order, and start the next wave once they have all landed.

Add the package with `stet add PATH/TO/THIS/FOLDER local/overrides`, and run this:

```stet
import local/overrides { Node, group, leaf }

fn main() {
  nodes: List<Node<Text>> = [
    group("all"),
    leaf("a", "all", ["utc"], :declared("utc")),
    leaf("b", "all", ["utc", "gmt"], :declared("gmt")),
    leaf("c", "all", ["cet"], :pinned("cet")),
  ]

  plan = overrides.plan(nodes)
  for it in plan.remove { Console.print("remove {it.value} from {it.node}") }
  for it in plan.add { Console.print("add {it.value} to {it.node}") }
  for it in plan.keep { Console.print("keep {it.value} on {it.node}") }
  Console.print("forced: {plan.choices.all(choice => choice.is_forced())}")

  for n, wave in overrides.rollout(nodes, plan) {
    for step in wave {
      Console.print("wave {n + 1}: {step.node} declares {step.to else "nothing"}")
      for it in step.leaves { Console.print("  {it.leaf}: {it.from else "no value"} to {it.to}") }
    }
  }
}
```
```text
remove utc from a
remove gmt from b
add utc to all
keep cet on c
forced: true
wave 1: all declares utc
wave 2: a declares nothing
wave 2: b declares nothing
  b: gmt to utc
```

demo/main.stet is a longer example, with costs of its own and some ties. `stet build demo/main.stet -o tmp/demo` builds it.

## Planning
| Call | What it does |
|-|-|
| `group(name, parent, existing)` | Describes a group. `existing` is what it declares today: `:nothing` (the default), `:declared(v)` or `:pinned(v)`. Leave out `parent` for a top. |
| `leaf(name, parent, accepts, existing)` | Describes a leaf, which has to get one of `accepts`. `existing` is as for a group. |
| `plan(nodes)` | Finds the fewest *overrides*, which are changes of value from a parent to a child. Each costs 1. |
| `plan_with_costs(nodes, cost, other_values)` | Finds the lowest total of `cost(parent's value, child's value)`, a whole number from 0 up. `other_values` is optional, and offers more values to the groups. |

Values can be of any type that can be a Map's key and owns its data, such as Text, Int or your own variant. Nodes can be in any order, and there can be several tops.

A `Plan` has its `cost` and the lists `keep`, `remove` and `add`, which are in the order of the nodes. A declaration that changes its value is in both `remove` and `add`.

It also has a `Choice` for each node, which says what value the node gets and whether it declares it. The choice's `alternatives` are the other things that the node could do at the same total cost, each with the `extra_removals` that it would take. `is_forced()` says that there are none, and `is_value_forced()` that none has another value. An alternative may need changes at other nodes, so you can't mix them freely.

Planning fails with a `Problem` if the hierarchy is *malformed*: a name is repeated, a parent is missing, there's a cycle, or a leaf accepts nothing or is pinned to what it doesn't accept. It also fails if there are no values at all, a cost is negative, or the lowest total doesn't fit in an Int.

## Rolling a plan out
The plan's lists say where to end up, and not how to get there safely. So apply them with `rollout(nodes, plan, limit, until_last)`, and pass it the nodes as they are now. The last two arguments are optional.

A `Step` has a `node`, what that declares now (`from`) and what it declares at the end (`to`), either of which may be none. If it has both, replace the value in one go. Its `leaves` are those whose value it changes, each with its own `from` and `to`. Steps and leaves are in the order of the nodes.

A leaf's *source* is the nearest declaration at or above it. Each step's *usual wave* is the earliest that leaves every leaf with its present source or its final one. A `limit` is the most steps in a wave, and cuts each larger wave, in order, into full waves and a last one with the rest. `until_last` is a list of nodes that are hard to reach (see "Leaving nodes until last").

To resume, or if anything else changes the hierarchy while the waves are being sent, call `rollout` again with the same plan and list. You get only what's left, which may be no waves. Nodes that have gone are ignored, and the plan declares nothing on a new one. The plan may no longer be the cheapest by then, and planning again may find something better.

A rollout fails with the same `Problem` as planning for a malformed hierarchy. Any other failure is a `Refusal`.

| `Refusal` | When |
|-|-|
| `limit_too_low(limit)` | The limit is below 1. |
| `unexpected_declaration(node)` | The node's declaration, or its lack of one, is neither what the plan started from nor what it ends with. That includes any declaration on a new node. |
| `changes_pin(node)` | A step would change or remove the node's pinned declaration. |
| `ends_without_value(leaf)` | The leaf would end with no value. |
| `ends_unaccepted(leaf)` | The leaf would end with a value that it doesn't accept. |

## Limits
- **A top always declares a value,** at no cost, so one device's own value may become everyone's default. If a top's three leaves accept and declare x, y and z in turn, the plan moves x up to the top, where any device that joins will inherit it. If your system has a built-in default, put `group("built-in", existing: :pinned(default))` above the top.
- **Only the *mentioned* values are tried.** Those are the ones that a node accepts or declares, and `other_values`. With your own costs, a value that lies between two others may be cheaper for a group, so list it there.
- **A *repeat* is removed unless it's pinned.** That's a declaration of what its node would inherit anyway. It goes even though keeping it would cost the same, and could save an edit.
- **A program under `must not panic` can't be released with the package.** The example above is rejected at `plan` and at `rollout`. `must only panic explicitly` works.
- **Many different values take time, and long ones take memory.** See "Time" and "Memory".

## What's proved
These are proved of the calls themselves, for every input with Int or Text values. The proofs take the cost function to be a table, which has no effects and gives the same answer for the same two values. The statements are in promises/, in terms that call none of the package's code.

**The plan works.** After `remove` and then `add`:
- Every leaf has a value that it accepts, and each `Choice` is true of its node.
- No pin has been touched, and only pins are repeats.
- Each existing declaration is in exactly one of `keep` and `remove`, once, and nothing else is. No node gets two additions, or one beside a declaration that it keeps.

**The plan is the best.** A *rival* is any placement of declarations that gives every node a mentioned value and every leaf one that it accepts, keeps the pins, and has no other repeats.
- `cost` is the plan's true cost, and no rival costs less.
- No equally cheap rival *disturbs* (removes or changes) fewer existing declarations, or disturbs as few and adds fewer.
- Whatever an equally cheap rival does at a node is the choice there or one of its alternatives.
- Each alternative is listed once, differs from the choice, and is taken by some equally cheap rival. Its `extra_removals` is the fewest that any such rival needs.
- So `is_forced()` is true just when every cheapest rival does the same at that node, and `is_value_forced()` just when they all give it the same value. This last point is only proved for Int.

**The rollout is safe and exact,** with any plan, limit and list, for the nodes that you passed.
- Wherever it stops, even inside a wave, every leaf has the value that it had at the start or its final one, and every pin is as it was.
- After the last wave, the nodes declare just what's in `keep` and `add`, and every leaf accepts its value.
- Each node whose declaration has to change has one step, with the true `from` and `to`, and there are no others.
- A leaf whose value changes is in the step of the nearest node at or above it that declares a value, now or at the end. It has its `to` once that step has landed, and its `from` until then. No other leaf is in any step.
- No wave is empty or over the limit.

**You get an answer or a true reason.**
- A call comes to an end and doesn't panic, as long as your cost function does the same and memory lasts.
- Each `Problem` and `Refusal` is true of your input, and so is the name or the number in it. `cost_too_large` means that every rival costs more than an Int holds.
- If there's any of those reasons to fail, the call fails.

For a type of your own, the search for the cheapest placement and the safety of the usual waves are still proved, since they only see numbers. The rest is the same code, but isn't proved for that type, and that includes whether a step can safely be left until last. With any type, the indexes and sums that the compiler doesn't see to be safe are checked at run time.

## What's only tested
Plans and rollouts are compared with models that try every placement, or every order of the steps, on small random hierarchies. The models share nothing with the code or the proved statements, so they also check that those say what's meant. On larger hierarchies `plan` is compared with `plan_with_costs`, and known answers are checked on a million nodes. These points have tests, but no proof:
- If cost, disturbance and additions all tie, the value that's mentioned first wins.
- A plan's lists, a wave's steps and a step's leaves are in the order of the nodes, with no leaf twice in a step.
- Each step is in the wave that this page gives, with or without a limit or a list. That includes listed steps going last when that's safe.
- If a rollout has several reasons to fail, it gives the one that NOTES.md puts first, and a malformed hierarchy gets the same one as in planning. Each reason has the expected words.
- The cost function is called once for each ordered pair of different values.
- The time and memory of `plan` and `rollout` grow no faster than is said below, with Int values.
- `plan` takes at most twice the memory that's given below, with short or long texts. The two hierarchies in that table are within a factor of two either way, and the first stays under 200 MB once it's numbered.
- A list adds little memory to a rollout of long values, and numbering the values gives the same plan.
- Swapping `add` and `remove` leads back to where a plan started.
- A program can be released with a type of its own, and with a cost function that has effects.
- The examples on this page print what it shows.

The times below were only measured, as was the time that a list adds with long values.

## Leaving nodes until last
One device that's switched off stalls every wave after its own. So list the nodes that are hard to reach, and get on with the rest. With the nodes and the plan of the first example:

```stet
for n, wave in overrides.rollout(nodes, plan, until_last: ["b"]) {
  Console.print("wave {n + 1}: {wave.map(step => step.node).join(", ")}")
}
```
```text
wave 1: all
wave 2: a
wave 3: b
```

The list only changes when steps are made, so you get the same steps or the same refusal. A name stands for that node alone, and not for those under it. A name is ignored if it's already listed, has no step or isn't in the hierarchy.

Safety comes first, so a listed step isn't always last. If you list `all` above, `a` can't give up its copy first, or it would have no value. It's a *clash* when putting the listed steps last would give a leaf a wrong value, or change its value at a step that doesn't list it. NOTES.md has one rare case that counts as a clash although it would be safe.

A clash only affects its own *branch*, which is a step with all those that are linked to it, directly or through others. Two steps are linked if one's node is above the other's, and no node between them has a declaration that stays as it is.

The order has three parts. Waves that are left empty are dropped, and a `limit` then cuts all the others.
1. **The usual waves** come first, without the listed steps. In a branch with a clash, the steps that wait for a listed one are left out too.
2. **The middle waves** are shared by all the branches with a clash. They have the listed steps that others wait for, and those others, each as early as keeps every leaf on its present or final source.
3. **The last wave** has all the remaining listed steps.

So an unreachable node in the middle waves can still stall the rest of them, and the last wave. The result doesn't say whether there was a clash, so look at where your listed nodes are.

## Backing out
To back out, roll out the plan with `add` and `remove` swapped, from the nodes as they are now. That's a rollout like any other, with the same proofs and refusals, however far you had got and whatever has changed since.

```stet
import local/overrides { Node, Plan, group, leaf }

fn print_way_back(nodes: [Node<Text>], plan: Plan<Text>) {
  // A rollout doesn't look at the cost or the choices.
  back = Plan<Text> { cost: 0, keep: plan.keep, remove: plan.add, add: plan.remove }
  waves = overrides.rollout(nodes, back) catch reason {
    return Console.print("refused: {reason}")
  }

  for n, wave in waves {
    for step in wave {
      Console.print("wave {n + 1}: {step.node} declares {step.to else "nothing"}")
    }
  }
}

fn main() {
  plan = overrides.plan<Text>([
    group("t"),
    leaf("a", "t", ["x"], :declared("x")),
    leaf("b", "t", ["x"], :declared("x")),
  ])

  // The plan has been rolled out in full.
  var nodes: List<Node<Text>> = [
    group("t", existing: :declared("x")),
    leaf("a", "t", ["x"]),
    leaf("b", "t", ["x"]),
  ]

  print_way_back(nodes, plan)

  // If a device has joined since, it relies on the new default.
  nodes.push(leaf("n", "t", ["x"]))
  print_way_back(nodes, plan)
}
```
```text
wave 1: a declares x
wave 1: b declares x
wave 2: t declares nothing
refused: "n" would end with no value
```

This can't take a leaf back to no value or a wrong one, even if that's how the leaf started.

You can also undo the waves that you sent, which does restore such a leaf. Keep them, since a resumed rollout doesn't list them. Set each step's node back to its `from`, last wave first, and finish one wave before you start on the next. That passes only through states that the rollout could have stopped in, but **it's only safe while the hierarchy is otherwise unchanged,** and nothing checks that. Above, it would take `n`'s value away with no warning.

## Time
In planning, the number of different values, k, matters as much as the number of nodes. Depth doesn't matter at all.
- `plan` does k operations for each node.
- `plan_with_costs` does k² for each group, and for a leaf k for each value that it accepts. Its table of costs needs another 8k² bytes. So use `plan` if every change costs the same.
- `rollout` does a few for each node, each value that a leaf accepts, each declaration in the plan and each name in `until_last`, whatever k is. A million nodes take about 0.6 s, in a flat fleet or in a chain, and under a second with half or all of them listed. A list adds little time and memory, however long the values are.

These times are on one core, with Int values. The costs were the distances between numbers, and costs with many ties can take three times as long.

| Leaves | Groups | Values | `plan` | `plan_with_costs` |
|-:|-:|-:|-:|-:|
| 1,000 | 20 | 5 | 0.7 ms | 0.7 ms |
| 1,000,000 | 1,000 | 20 | 0.6 s | 0.6 s |
| 1,000 | 500 | 1,000 | 0.06 s | 3 s |
| 10,000 | 20 | 10,000 | 1 s | 17 s, in 1.3 GB |
| 20,000 | 2,000 | 2,000 | 1 s | 1 min |
| 50,000 | 5,000 | 5,000 | 6 s, in 1.4 GB | not tried |
| 100,000 | 20 | 100,000 | 3 min | needs 80 GB |

## Memory
Besides your own nodes, a plan needs about:
- 400 bytes for each node.
- 60 bytes for each value that each node may have: k for a group, and for a leaf those that it accepts.
- A copy of a value for every node, alternative and declaration in the plan, and one for each of the k values. A copy takes 50 bytes, plus the length of the value if it's a Text or holds other data outside itself. Even a node that only inherits has one, in its `Choice`.

Where leaves agree there are few alternatives, and where no two leaves agree a group has about k. At most, a group has 2k, and a leaf two for each value that it accepts.

| Hierarchy | Copies | By these figures | Measured peak | With numbered values |
|-|-:|-:|-:|-:|
| 100,000 groups and 1,000 leaves, with one value of 20,000 bytes | 102,000 | 2.1 GB | 2.1 GB | 50 MB |
| 200 groups and 10,000 leaves, each leaf with 1,000 bytes of its own | 2,000,000 | 2.3 GB | 2.3 GB | 130 MB |

To save that memory, number long values, such as certificates, and plan with the numbers. You get the same plan, and each text is only held once. This is the first hierarchy in the table:

```stet
import local/overrides { Node, group, leaf }

// A text's number is its position in `texts`.
fn number(text: Str, edit texts: Set<Text>) -> Int {
  texts.add(text)
  texts.position(text) else panic("it has just been added")
}

fn main() {
  certificate = "x".repeat(20_000)
  var texts = Set<Text>()
  var nodes: List<Node<Int>> = [group("0", existing: :declared(number(certificate, edit texts)))]
  for n in 1..=100_000 { nodes.push(group("{n}", "{(n - 1) / 10}")) }
  for n in 99_001..=100_000 {
    value = number(certificate, edit texts)
    nodes.push(leaf("device{n}", "{n}", [value], :declared(value)))
  }

  plan = overrides.plan(nodes)
  for it in plan.keep {
    Console.print("keep {texts.key_at(it.value).size} bytes on {it.node}")
  }

  Console.print(
    "remove {plan.remove.size} copies and add {plan.add.size}, at a cost of {plan.cost}"
  )
}
```
```text
keep 20000 bytes on 0
remove 1000 copies and add 0, at a cost of 0
```

Keep `texts` with the plan. When you roll it out, resume or back out, number the nodes' values with that same set, so that each text keeps its number. A cost function of your own can look its two values up there too.
