# Notes

## Open questions about the spec
- **May a declaration stay if it only repeats what its node would inherit?** It changes no value, so it costs nothing, and keeping it would disturb less. Read that way, the thousand devices would keep their thousand copies. So a placement declares a value only at the top, at a pin, and where the value changes. The tie between equally cheap placements is broken among those.
- **What does the top inherit?** Nothing. As in Sankoff's method, a top node always has a value, so it always declares one, and that's free. A system with a built-in default is described by a pinned node above the real top.
- **Is "equally good" the same cost, or also the same disturbance?** The same cost. Each alternative says how many more existing declarations it would remove, so a caller can apply the stricter reading.
- **Which values may a group have?** Those that some node accepts or declares, and `other_values`. With the caller's own costs, a stale declaration on an unrelated node can therefore make a cheaper plan possible. The alternative is to make the caller list every value.
- **Should a group with no leaves keep its default?** Nothing depends on it, so it's removed if that saves anything, and a device that's added there later inherits another value. A pin keeps it. The alternative is to pin such groups for the caller.
- **Can a change be forbidden?** No. If the largest Int stands for "never", a hierarchy that needs just that one change still gets a plan, with that cost. The alternative is a cost function that may return none.
- **How many different values have to be quick?** The spec speaks of a thousand devices, which `plan` handles in well under a second. It takes minutes once there are 100,000 devices with a value each, and `plan_with_costs` a minute for 2,000 groups and as many values. Making `plan` faster there would take a search that looks only at the values under each group.

## Rules that must always hold
1. Once the plan is applied, every leaf has a value that it accepts.
2. A pinned declaration is never removed or changed.
3. No valid placement costs less than the plan, and the cost that's reported is the true one.
4. No equally cheap placement disturbs fewer existing declarations.
5. A choice that's called forced is the same in every cheapest placement, and every alternative that's listed is part of one.
6. Every existing declaration is either kept or removed, and nothing else is.
7. A hierarchy that has a valid placement gets a plan, as long as no cost is negative and the total fits in an Int. Any other is refused with the reason.
8. `plan`'s time grows no faster than the number of nodes times the number of values.

## Other rules
- A declaration whose value changes counts as one disturbed, as does one that's removed. An addition disturbs nothing.
- If cost and disturbance both tie, the placement with the fewest additions wins. Past that, parents choose before their children. A leaf takes the value that it lists first, and a group the one that's mentioned first: by the nodes in order, each with what it accepts before what it declares, and then by `other_values`.
- A node made by `leaf` may have children. It still has to get a value that it accepts.
