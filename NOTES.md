# Notes

## Rules that must always hold
README.md explains the terms. Comments in the code cite these rules by number.

1. Once the plan is applied, every leaf has a value that it accepts.
2. A pinned declaration is never removed or changed.
3. No rival costs less than the plan, and the cost that's reported is the true one. A rival is a valid placement that uses only the mentioned values, which include `other_values`, and in which only pins repeat what they'd inherit.
4. No equally cheap rival disturbs fewer existing declarations.
5. A choice that's called forced is the same in every cheapest rival, and every alternative that's listed is part of one.
6. Every existing declaration is either kept or removed, and nothing else is.
7. A hierarchy that has a valid placement gets a plan, as long as no cost is negative and the total fits in an Int. Any other is refused with the reason.
8. `plan`'s time grows no faster than the number of nodes times the number of values.
9. Wherever a rollout stops, even inside a wave, every leaf has the value that it had at the start or its final one, and no pin has been touched.
10. A finished rollout leaves exactly the plan's declarations on the nodes that exist, and every leaf accepts its value.
11. A rollout has one step for each node whose declaration isn't yet the plan's, and no others. A leaf is listed by the step that changes its value, and nowhere else.
12. The list of nodes to leave until last and the limit only decide when each step is made. Whatever they are, there are the same steps, and each lists the same leaves.
    - A step's usual wave is the earliest that leaves every leaf with its present source or its final one, whichever of that wave's steps have landed.
    - The listed nodes' steps go together in a last wave of their own, and the others go in their usual waves, except in a branch where that would break rule 9 or 11. That's a clash.
    - In a branch with a clash, the steps that wait for no listed one go in their usual waves. After all the usual waves come the listed steps that others wait for, and those others, each as early as the leaves' sources allow. The remaining listed steps join the last wave.
    - A limit then cuts the waves up, in order. No wave is empty.
13. A rollout is refused just for a limit below 1, a malformed hierarchy, a declaration (or a lack of one) that the plan neither started from nor ends with, a step on a pin, or a leaf that would end without a value that it accepts. The reason is true of the node that it names, which may be one that's left until last.
14. A rollout's time grows in step with the number of nodes, at any depth, and with the list of those to leave until last. The list adds little time and memory, however long the values are.

## Other rules
- If cost, disturbance and additions all tie, parents choose before their children. A leaf takes the value that it lists first, and a group the one that's mentioned first: by the nodes in order, each with what it accepts before what it declares, and then by `other_values`.
- A node made by `leaf` may have children. It still has to get a value that it accepts.
- Nothing depends on the default of a group with no leaves, so it's removed if that saves anything, unless it's pinned.
- No cost forbids a change. If the largest Int stands for "never", a hierarchy that needs just that one change still gets a plan, with that cost.
- If a rollout could be refused for several reasons, the limit comes first, then a malformed hierarchy, then the first node with an unexpected declaration or a pin in the way, and then the first leaf that would end badly. A pin that's also unexpected is reported as unexpected.
- To keep to rule 14, the test for a clash in rule 12 only knows until when each group has its present value, and from when it has its final one. If a leaf would only be safe thanks to a value that a group has in between, that counts as a clash. It takes a group whose value changes twice, and a step that adds what its node already inherits.
- In a branch with a clash, a copy waits for a listed copy above it even though they have the same value.
