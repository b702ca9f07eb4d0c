# overrides

A Stet package that replaces many copies of a setting with the few declarations that give the same result by inheritance. You give it a hierarchy, the values that each leaf accepts, and the declarations that exist today. It finds the cheapest placement by Sankoff's method, and tells you what to keep, remove and add, and which of its choices could have gone another way. Then it gives you a safe order in which to make those edits on a live fleet.

Add it with `stet add PATH/TO/THIS/FOLDER local/overrides`, and then:

```stet
import local/overrides { Node, group, leaf }

fn main() {
  nodes: List<Node<Text>> = [
    group("all"),
    leaf("a", "all", ["utc"], :declared("utc")),
    leaf("b", "all", ["utc", "gmt"], :declared("gmt")),
    leaf("c", "all", ["cet"], :pinned("cet")),
  ]

  plan = overrides.plan(nodes)
  for it in plan.remove { Console.print("remove {it.value} from {it.node}") }
  for it in plan.add { Console.print("add {it.value} to {it.node}") }
  for it in plan.keep { Console.print("keep {it.value} on {it.node}") }
  Console.print("forced: {plan.choices.all(choice => choice.is_forced())}")

  for n, wave in overrides.rollout(nodes, plan) {
    for step in wave {
      Console.print("wave {n + 1}: {step.node} declares {step.to else "nothing"}")
      for it in step.leaves { Console.print("  {it.leaf}: {it.from else "no value"} to {it.to}") }
    }
  }
}
```
```text
remove utc from a
remove gmt from b
add utc to all
keep cet on c
forced: true
wave 1: all declares utc
wave 2: a declares nothing
wave 2: b declares nothing
  b: gmt to utc
```

demo/main.stet is a longer example, with costs of its own and some ties. `stet build demo/main.stet -o tmp/demo` builds it.

## The calls

| Call | What it does |
|-|-|
| `group(name, parent, existing)` | Describes a node that may have any value. The last two are optional. |
| `leaf(name, parent, accepts, existing)` | Describes a node that has to get one of `accepts`. `existing` is `:nothing` (the default), `:declared(v)` or `:pinned(v)`. |
| `plan(nodes)` | Finds the fewest overrides: each change of value from a parent to a child costs 1. |
| `plan_with_costs(nodes, cost, other_values)` | Finds the lowest total of `cost(parent's value, child's value)`, a whole number from 0 up. Groups choose among the values that the nodes mention, and the optional `other_values`. |
| `rollout(nodes, plan, limit, until_last)` | Returns waves of steps that safely bring the nodes, as they are now, to either kind of plan. The optional `limit` is the most steps in a wave, and the optional `until_last` names the nodes to leave until last. |

Values can be of any type that can be a Map's key and owns its data, such as Text, Int or your own variant. Nodes can be in any order, and there can be several tops. Both planning calls fail with a `Problem` if a name is repeated, a parent is missing, there's a cycle, a leaf accepts nothing or is pinned to what it doesn't accept, there are no values at all, a cost is negative, or the lowest total doesn't fit in an Int.

A `Plan` has its `cost`, the lists `keep`, `remove` and `add`, and a `Choice` for each node.
- **Apply it with `rollout`.** The lists say where to end up, and not how to get there safely. A declaration that changes its value is in both `remove` and `add`.
- **A declaration that only repeats what its node would inherit is removed,** unless it's pinned. Among the cheapest placements with no such repeats, the plan disturbs the fewest existing declarations.
- **A top always declares a value,** at no cost. If your system has a built-in default, put `group("built-in", existing: :pinned(default))` above the top.
- **A `Choice` lists its `alternatives`:** each other value, declared or inherited, that the node has in some equally cheap placement, and how many more declarations that would disturb. `is_forced()` says that there are none, and `is_value_forced()` that none has another value. An alternative may need changes at other nodes, so you can't mix them freely.

## Rolling a plan out
Send a wave's steps together, in any order, and start the next wave once they have all landed. Wherever that stops, even inside a wave, every leaf has the value that it had at the start or its final one.
- **A `Step`** has a `node`, what it declares now (`from`) and what it declares at the end (`to`), either of which may be none. If it has both, replace the value in one go. Its `leaves` are those whose value it changes, each with its own `from` and `to`. Steps and leaves are in the order of the nodes.
- **Each step is in the earliest wave** that leaves every leaf with its present source or its final one, unless you leave some nodes until last. A source is the nearest declaration at or above the leaf. A `limit` then cuts each larger wave, in order, into full waves and a last one with the rest. With nothing to do, there are no waves.
- **To resume,** call `rollout` again with the same plan and the nodes as they are now. You get only what's left. Nodes that have gone are ignored, and the plan declares nothing on a new one.
- **The plan may no longer be the cheapest** for a hierarchy that has changed. The rollout is still safe, and planning again may find something better.

A malformed hierarchy fails with the same `Problem` as in planning: a repeated name, a missing parent, a cycle, or a leaf that accepts nothing or is pinned to what it doesn't accept. Any other failure is a `Refusal`.

| `Refusal` | When |
|-|-|
| `limit_too_low(limit)` | The limit is below 1. |
| `unexpected_declaration(node)` | The node's declaration, or its lack of one, is neither what the plan started from nor what it ends with. That includes any declaration on a new node. |
| `changes_pin(node)` | A step would change or remove the node's pinned declaration. |
| `ends_without_value(leaf)` | The leaf would end with no value. |
| `ends_unaccepted(leaf)` | The leaf would end with a value that it doesn't accept. |

### Backing out
To back out, roll out from the nodes as they are now to the declarations that the plan started from. That's the plan with `add` and `remove` swapped. You get the usual waves and refusals, however far the rollout had got, and whatever has changed since.

```stet
import local/overrides { Node, Plan, group, leaf }

fn print_way_back(nodes: [Node<Text>], plan: Plan<Text>) {
  // A rollout doesn't look at the cost or the choices.
  back = Plan<Text> { cost: 0, keep: plan.keep, remove: plan.add, add: plan.remove }
  waves = overrides.rollout(nodes, back) catch reason {
    return Console.print("refused: {reason}")
  }

  for n, wave in waves {
    for step in wave {
      Console.print("wave {n + 1}: {step.node} declares {step.to else "nothing"}")
    }
  }
}

fn main() {
  plan = overrides.plan<Text>([
    group("t"),
    leaf("a", "t", ["x"], :declared("x")),
    leaf("b", "t", ["x"], :declared("x")),
  ])

  // The plan has been rolled out in full.
  var nodes: List<Node<Text>> = [
    group("t", existing: :declared("x")),
    leaf("a", "t", ["x"]),
    leaf("b", "t", ["x"]),
  ]

  print_way_back(nodes, plan)

  // If a device has joined since, it relies on the new default.
  nodes.push(leaf("n", "t", ["x"]))
  print_way_back(nodes, plan)
}
```
```text
wave 1: a declares x
wave 1: b declares x
wave 2: t declares nothing
refused: "n" would end with no value
```
- **It can't take a leaf back to no value or a wrong one,** even if that's how the leaf started. Like any rollout, it's refused if a leaf would end without a value that it accepts.
- **Undoing the waves is only safe while the hierarchy is otherwise unchanged,** and nothing checks that. Above, it would take `n`'s value away with no warning. If nothing else has changed, it passes only through states that the rollout could have stopped in, and it does restore a leaf that started badly. Set each step's node back to its `from`, last wave first, and finish one wave before you start on the next. Keep the waves that you sent, since a resumed rollout doesn't list them.

### Leaving nodes until last
One device that's switched off stalls every wave after its own. So name the nodes that are hard to reach, and get on with the rest. With the nodes and the plan of the first example:

```stet
for n, wave in overrides.rollout(nodes, plan, until_last: ["b"]) {
  Console.print("wave {n + 1}: {wave.map(step => step.node).join(", ")}")
}
```
```text
wave 1: all
wave 2: a
wave 3: b
```
- **The listed nodes' steps go together in a wave of their own at the end,** in the order of the nodes. The other steps stay where they were, and a wave that's left empty is dropped. A `limit` then cuts the waves as usual, the last one too.
- **Only the timing changes.** You get the same steps, with the same leaves, or the same refusal. Pass the list again when you resume.
- **A name stands for that node alone,** and not for those under it. Repeats are ignored, as are names that have no step or aren't in the hierarchy.
- **Safety comes first, so a listed step isn't always last.** If you list `all` above, `a` can't give up its copy first, or it would have no value. It's a *clash* when putting the listed steps last would give a leaf a wrong value, or change its value at a step that doesn't list it.
- **A clash only affects its own branch.** Two steps are linked if one's node is above the other's, and no node between them has a declaration that stays as it is. A *branch* is a step with all those that are linked to it, directly or through others. The full order is:
  1. The usual waves, without the listed steps. In a branch with a clash, the steps that wait for a listed one are left out too.
  2. For all the branches with a clash together, the listed steps that others wait for, and those others, each as early as keeps every leaf on its present or final source.
  3. All the remaining listed steps, together.

  So an unreachable node in the second group can still stall the rest of that group, and the last wave. NOTES.md has one rare case that counts as a clash although it would be safe.

## Size
In planning, the number of different values, k, matters as much as the number of nodes. Depth doesn't matter at all.
- **`plan`** takes k steps for each node. Its memory is given below.
- **`plan_with_costs`** takes k² steps for each group, and for a leaf k for each value that it accepts. Its table of costs needs another 8k² bytes. So use `plan` if every change costs the same.
- **`rollout`** takes a few steps for each node, each value that a leaf lists, each declaration in the plan and each name in `until_last`, whatever k is. A million nodes take about 0.6 s, in a flat fleet or in a chain, and under a second with half or all of them listed. A list adds little time and memory, however long the values are.

These times are on one core, with Int values. The costs were the distances between numbers, and costs with many ties can take three times as long.

| Leaves | Groups | Values | `plan` | `plan_with_costs` |
|-:|-:|-:|-:|-:|
| 1,000 | 20 | 5 | 0.7 ms | 0.7 ms |
| 1,000,000 | 1,000 | 20 | 0.6 s | 0.6 s |
| 1,000 | 500 | 1,000 | 0.06 s | 3 s |
| 10,000 | 20 | 10,000 | 1 s | 17 s, in 1.3 GB |
| 20,000 | 2,000 | 2,000 | 1 s | 1 min |
| 50,000 | 5,000 | 5,000 | 6 s, in 1.4 GB | not tried |
| 100,000 | 20 | 100,000 | 3 min | needs 80 GB |

### Memory
Besides your own nodes, a plan needs about:
- 400 bytes for each node.
- 60 bytes for each value that each node may have: k for a group, and for a leaf those that it accepts.
- **A copy of a value for every node, alternative and declaration in the plan,** and one for each of the k values. A copy takes 50 bytes, plus the length of the value if it's a Text or holds other data outside itself. Even a node that only inherits has one, in its `Choice`.

Alternatives come from ties. Where leaves agree there are few, and where no two leaves agree a group has about k. At most, a group has 2k, and a leaf two for each value that it accepts.

| Hierarchy | Copies | By these figures | Measured peak | With numbered values |
|-|-:|-:|-:|-:|
| 100,000 groups and 1,000 leaves, with one value of 20,000 bytes | 102,000 | 2.1 GB | 2.1 GB | 50 MB |
| 200 groups and 10,000 leaves, each leaf with 1,000 bytes of its own | 2,000,000 | 2.3 GB | 2.3 GB | 130 MB |

### Long values
Number long values, such as certificates, and plan with the numbers. You get the same plan, and each text is only held once. This is the first hierarchy above:

```stet
import local/overrides { Node, group, leaf }

// A text's number is its position in `texts`.
fn number(text: Str, edit texts: Set<Text>) -> Int {
  texts.add(text)
  texts.position(text) else panic("it has just been added")
}

fn main() {
  certificate = "x".repeat(20_000)
  var texts = Set<Text>()
  var nodes: List<Node<Int>> = [group("0", existing: :declared(number(certificate, edit texts)))]
  for n in 1..=100_000 { nodes.push(group("{n}", "{(n - 1) / 10}")) }
  for n in 99_001..=100_000 {
    value = number(certificate, edit texts)
    nodes.push(leaf("device{n}", "{n}", [value], :declared(value)))
  }

  plan = overrides.plan(nodes)
  for it in plan.keep {
    Console.print("keep {texts.key_at(it.value).size} bytes on {it.node}")
  }

  Console.print(
    "remove {plan.remove.size} copies and add {plan.add.size}, at a cost of {plan.cost}"
  )
}
```
```text
keep 20000 bytes on 0
remove 1000 copies and add 0, at a cost of 0
```
Keep `texts` with the plan. When you roll it out, resume or back out, number the nodes' values with that same set, so that each text keeps its number. A cost function of your own can look its two values up there too.

## What's proved
The proofs cover Int and Text values. For a type of your own, see "Where the proofs stop".

### Plans
These are proved of `plan` and `plan_with_costs` themselves, in terms of your own nodes, for every list of nodes and every table of costs.

**Applying the plan.** After `remove` and then `add`:
- Every leaf has a value that it accepts, and each `Choice` says what its node then has, and whether it declares it.
- No pinned node is in `remove` or `add`.
- Each existing declaration is in exactly one of `keep` and `remove`, once, and nothing else is. No node gets two additions, or one beside a declaration that it keeps.
- Only a pin repeats what its node would inherit.

**It's the best.** A rival is any valid placement that uses the nodes' values or `other_values`, and in which only pins repeat what they'd inherit. Keeping other repeats would cost the same and could disturb less, but the plan still removes them.
- `cost` is the plan's true cost, and no rival costs less.
- No equally cheap rival disturbs fewer existing declarations, or disturbs as few and adds fewer.

**The alternatives are exact.**
- Whatever an equally cheap rival does at a node is the choice there or one of its alternatives.
- Each alternative is listed once, differs from the choice, and is taken by some equally cheap rival. Its `extra_removals` is the fewest that any such rival needs.
- So `is_forced()` is true just when every cheapest rival does the same at that node, and `is_value_forced()` just when they all give it the same value.

**You get a plan or a true reason.**
- A call comes to an end and doesn't panic, as long as your cost function does the same and memory lasts.
- Each `Problem` is true of your input, and so is the name or the cost in it. `cost_too_large` means that every valid placement costs more than an Int holds.
- A repeated name, a missing parent, a cycle or a negative cost never gets a plan.

### Rollouts
These are proved of `rollout` itself, for every list of nodes, every plan, every limit and every list to leave until last. The plan starts from its `keep` and `remove`, and ends with its `keep` and `add`.
- **It's safe to stop anywhere.** With the earlier waves applied, and any part of the current one, every leaf has the value that it had at the start or its final one, and every pin is as it was.
- **It ends where the plan does.** After the last wave, each node declares just what the plan ends with, and every leaf accepts its value.
- **The steps are exact.** Each node whose declaration has to change has one step, with the true `from` and `to`, and there are no others.
- **Each step's `leaves` are exact.** A leaf whose value changes is in the step of the nearest node at or above it that declares a value, now or at the end. No other leaf is in any step. Wherever the rollout stops, the leaf has its `to` if that step has landed, and otherwise its `from`.
- **`until_last` loses, adds and alters no step.** That the nodes it names do go last, when that's safe, is only tested.
- **No wave is empty or over the limit.**
- **You get a rollout or a true reason.** A call comes to an end and doesn't panic, as long as memory lasts. It only fails for one of the reasons under "Rolling a plan out", which is true of the node or the limit that it names. If any of them holds, it fails.

### Where the proofs stop
- **A value that you don't mention is never tried.** With your own costs, one that lies between two others may be cheaper for a group, so list it in `other_values`. "Forced" is also only among the values that you mention.
- **Other types of value are only partly covered.** The search and the usual order of the waves are proved for any type. The rest, including whether a step can safely be left until last, is the same code for your own type, but is only proved for Int and Text. What `is_forced()` and `is_value_forced()` mean is only proved for Int.
- **A rollout is proved safe for the nodes that you passed.** If anything else changes the hierarchy while the waves are being sent, call `rollout` again.
- **They take the cost function to be a table:** it has no effects, and gives the same answer for the same two values.

The statements are in promises/, in terms that call none of the package's code. overrides.stet and rollout.stet claim them, and proved.stet has them proved for both types.

## What's only tested
- The last tie-break, which picks the value that's mentioned first when cost, removals and additions all tie.
- That `keep`, `remove` and `add` are in the order of the nodes.
- That, with no list or an empty one, each step of a rollout is in the earliest wave that keeps every leaf on its present or final source, and that a limit cuts those waves into full ones and a rest.
- Which waves a list gives: that its steps go last in a branch with no clash, that the others there stay where they were, and the order that's used in a branch with one.
- That steps and their leaves are in the order of the nodes, with no leaf twice in a step.
- Which reason a rollout gives if several hold, and that for a malformed hierarchy it's the same as in planning.
- The wording of each `Problem` and `Refusal`.
- That the cost function is called once for each ordered pair of different values.
- That the time and memory of `plan` and `rollout` grow no faster than Size says, with Int values (tests/growth.tests).
- That `plan` takes at most twice the memory that Size gives, with short or long texts, and that a list adds little memory to a rollout of long ones (tests/growth.tests). The time that it adds was only measured. test/long_values.stet holds the two hierarchies under Memory to within a factor of two, either way, and the first to 200 MB once it's numbered.
- That numbering the values gives the same plan.
- That the examples in this README print what it shows (test/readme.sh), and that swapping `add` and `remove` leads back to where a plan started. The way back is a rollout, so all that's proved of those holds for it.
- That a program can be released with a type of its own and a cost function that has effects (test/importer.sh). With any type, indexes and sums that the compiler doesn't see to be safe are checked at run time.

tests/model.tests compares whole plans, with that tie-break and that order, against a model that tries every placement on random hierarchies of up to six nodes. It shares nothing with the code or the claims, so it also checks that they say what's meant. On larger ones, `plan` is compared with `plan_with_costs`, and test/large.stet checks known answers on a million nodes. The times under Size were measured, and nothing checks them.

tests/rollout_model.tests compares whole rollouts, and refusals, against a model that tries every order of the steps on small random hierarchies, many of which have changed since planning. It does so with random lists too. test/large.stet rolls out plans for a million nodes, flat and in chains, with and without a list.
