# Reviews

## 2027-01-07, after "Leave unreachable nodes until last"
I found no wrong plan, unsafe rollout or panic. One figure in the README is wrong.

### What I tried
All of it went through a separate program that imports the package, with a model written for this review.
- 60,000 random hierarchies of up to 18 nodes, with pins, several tops and costs of 0. The 36,000 smallest plans were compared with every placement, for cost, removals, additions and alternatives.
- Each was rolled out with and without a list. Every stop was safe, the steps were the same, no usual step could have gone earlier alone, and the ticket's order was given whenever it was harmless. Another 60,000 were stopped inside a wave and resumed, often with another list.
- Eleven kinds of value, including optionals, lists, tuples, variants and empty text, with empty and odd names. They all gave the same answers.
- No nodes, no values, the smallest and largest limits, and the largest Int as a cost, once and twice.
- A million nodes, flat and in a shuffled chain, with long and repeated lists. No call took over 2 s.

### Bugs
1. **`plan` can need many times the memory that the README gives** (minor: the plan is right).
   - **Input:** a top with 200 groups, and 10,000 leaves spread evenly among them. Each leaf accepts and declares a Text of its own, such as a key.
   - **Right answer:** about 120 MB, since Size says "Each group needs about 60 bytes for each value", whatever the values are. Or else Size should say what more it depends on.
   - **What it did:** the program peaked at 220 MB with values of 8 bytes, 420 MB with 100 bytes and 2.3 GB with 1,000 bytes, where the values come to 10 MB. With 2,000 groups and 20,000 values such as `10.0.1234`, it took 4.3 GB, against 2.4 GB by the README.

### For the owner to decide
The README or NOTES.md names each of these, and I saw each happen.
1. **One listed device can still stall the whole fleet, and the result doesn't say so.** The top t declares x. Under it, `off` accepts x and declares nothing, and 999 leaves accept and declare y. With the list `off`, wave 1 is `off` alone, as it is with no list, and everything else waits. For this plan, any other order would give `off` the value y. But the caller has to search the waves to learn that the list wasn't followed. This is the open question in NOTES.md.
2. **A clash in one tree can bring a listed step forward in another.** The top t declares x, as do its group g and g's leaves a and b, which accept x. A second top u declares x, with `off` as above and leaves c and d that accept and declare y. With the list g, g goes last. With the list g, `off`, the waves are g and `off`; then a, b and u; then c and d. So an unreachable g now stalls every later wave, although it could safely go last.
3. **A value held only in passing isn't counted on.** The hand-built case in tests/rollout_model.tests gets the second order, although the ticket's is safe. None of my 120,000 rollouts of real plans met it.
4. **Many different values take minutes.** `plan` took 3 min 48 s for 100,000 leaves in 20 groups, each with its own value. Rule 8 allows that, but a setting such as a host name has this shape.
5. **A value that nobody mentions may be cheaper.** Take a top pinned to 0, a group under it and a leaf that accepts 10, where a change costs the square of its distance. The plan costs 100, and costs 50 with 5 in `other_values`. SPEC.md says that no valid placement costs less.
6. **A repeat is removed, although keeping it costs the same and disturbs less.** If a top and its leaf both declare x, the plan removes the leaf's. That fits the purpose of SPEC.md and the ticket's cases, but not the letter of the spec's tie-break, or of rule 4 in NOTES.md.
7. **An empty group loses its default.** If a top declares x, with a leaf that accepts x and an empty group that declares z, z is removed. A device that joins the group later gets x.
