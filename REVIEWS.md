# Reviews

## 2027-01-07, after "Leave unreachable nodes until last"
I found no wrong plan, unsafe rollout or panic. One figure in the README is wrong.

### What I tried
All of it went through a separate program that imports the package, with a model written for this review.
- 60,000 random hierarchies of up to 18 nodes, with pins, several tops and costs of 0. The 36,000 smallest plans were compared with every placement, for cost, removals, additions and alternatives.
- Each was rolled out with and without a list. Every stop was safe, the steps were the same, no usual step could have gone earlier alone, and the ticket's order was given whenever it was harmless. Another 60,000 were stopped inside a wave and resumed, often with another list.
- Eleven kinds of value, including optionals, lists, tuples, variants and empty text, with empty and odd names. They all gave the same answers.
- No nodes, no values, the smallest and largest limits, and the largest Int as a cost, once and twice.
- A million nodes, flat and in a shuffled chain, with long and repeated lists. No call took over 2 s.

### Bugs
1. **`plan` can need many times the memory that the README gives** (minor: the plan is right).
   - **Input:** a top with 200 groups, and 10,000 leaves spread evenly among them. Each leaf accepts and declares a Text of its own, such as a key.
   - **Right answer:** about 120 MB, since Size says "Each group needs about 60 bytes for each value", whatever the values are. Or else Size should say what more it depends on.
   - **What it did:** the program peaked at 220 MB with values of 8 bytes, 420 MB with 100 bytes and 2.3 GB with 1,000 bytes, where the values come to 10 MB. With 2,000 groups and 20,000 values such as `10.0.1234`, it took 4.3 GB, against 2.4 GB by the README.

### For the owner to decide
The README or NOTES.md names each of these, and I saw each happen.
1. **One listed device can still stall the whole fleet, and the result doesn't say so.** The top t declares x. Under it, `off` accepts x and declares nothing, and 999 leaves accept and declare y. With the list `off`, wave 1 is `off` alone, as it is with no list, and everything else waits. For this plan, any other order would give `off` the value y. But the caller has to search the waves to learn that the list wasn't followed. This is the open question in NOTES.md.
2. **A clash in one tree can bring a listed step forward in another.** The top t declares x, as do its group g and g's leaves a and b, which accept x. A second top u declares x, with `off` as above and leaves c and d that accept and declare y. With the list g, g goes last. With the list g, `off`, the waves are g and `off`; then a, b and u; then c and d. So an unreachable g now stalls every later wave, although it could safely go last.
3. **A value held only in passing isn't counted on.** The hand-built case in tests/rollout_model.tests gets the second order, although the ticket's is safe. None of my 120,000 rollouts of real plans met it.
4. **Many different values take minutes.** `plan` took 3 min 48 s for 100,000 leaves in 20 groups, each with its own value. Rule 8 allows that, but a setting such as a host name has this shape.
5. **A value that nobody mentions may be cheaper.** Take a top pinned to 0, a group under it and a leaf that accepts 10, where a change costs the square of its distance. The plan costs 100, and costs 50 with 5 in `other_values`. SPEC.md says that no valid placement costs less.
6. **A repeat is removed, although keeping it costs the same and disturbs less.** If a top and its leaf both declare x, the plan removes the leaf's. That fits the purpose of SPEC.md and the ticket's cases, but not the letter of the spec's tie-break, or of rule 4 in NOTES.md.
7. **An empty group loses its default.** If a top declares x, with a leaf that accepts x and an empty group that declares z, z is removed. A device that joins the group later gets x.

## 2027-01-07, a second look at the same code
I found no wrong plan, unsafe rollout or panic. With long values, a list makes a rollout much slower and larger.

### What I tried
I looked where the review above didn't, through programs that import the package.
- **Larger hierarchies.** 40,000 random ones of up to 200 nodes, many of them deep, against a solver written for this review. The costs, edits, alternatives and last tie-break all matched.
- **The exact waves.** 278,000 rollouts of those plans matched a model of rules 12 and 16, and 92,000 of them needed the second order. Half began with some steps already made, in any order. In half of those, nodes had also been added, removed or moved. Every stop was safe, and there was no false clash.
- **The package before the ticket.** With no list, it gave the same waves or the same refusal for all 40,000.
- **Other values.** Decimals, Durations, ranged Ints, i128s, Chars, Bools, Frozen texts and a recursive variant all gave the same answers. A type with its own `equals` is refused by the compiler.
- **Other sizes.** Long values, 400-byte names, Ints that differ only in their high bits, leaves that accept a million values, 5,000 tops, and costs that all tie. Only the long values did worse than the README says.
- **Being an importer.** The README's examples print what it shows, `stet prove deps` passes, and a plan and its waves come back whole from JSON, inside a record of the caller's. I didn't try a build for JavaScript.

### Bugs
1. **With long values, a list of one name makes `rollout` up to 30 times slower, and takes gigabytes** (minor: the waves are right).
   - **Input:** a top that declares one Text of 20,000 bytes, such as a bundle of certificates. Under it are 100,000 groups that declare nothing, ten to a parent. The last 1,000 each have a leaf that accepts and declares the same Text. The list names one leaf.
   - **Right answer:** about the time and memory that it takes with no list, since there are the same 1,000 steps. The ticket says that the list "shouldn't make a rollout much slower".
   - **What it did:** `rollout` took 0.03 s with no list and 0.8 to 1.3 s with it, and the program's peak went from 2.0 GB to 5.9 GB. With 1,000,000 groups and 2,000 bytes, it went from 0.2 s to 1.4 s, and from 2.4 GB to 6.4 GB. With 100,000 leaves that inherit the 20,000 bytes, in place of the groups, it went from 0.4 s to 1.5 s, and from 4.0 GB to 7.8 GB. With values of 10 bytes, it's less than twice as slow.
2. **The memory bug in the review above doesn't need ties** (minor: the plan is right).
   - **Input:** the same 100,000 groups, with no list. There's only one value, so every choice is forced.
   - **Right answer:** about 90 MB. It takes 50 MB with a value of 10 bytes, the input has 40 MB of values, and Size gives a group "about 60 bytes for each value". The README only warns of "Text values with many ties".
   - **What it did:** the program peaked at 2.0 GB, which is 20,000 bytes for each group.

### For the owner to decide
These follow from what the README says, and I saw each happen.
1. **One device's own value can become everyone's default, with nothing saved.** A top declares nothing, and its leaves a, b and c each accept and declare a key of their own. The plan removes a's key from a and adds it to the top. There are still three declarations, one has been disturbed, and a device that joins later gets a's key. That's because "a top always declares a value". For the same reason, an empty second top is given a value from the other tree.
2. **Backing out can leave a device that joined meanwhile with no value.** A top declares nothing, and its leaves a and b accept and declare x. Wave 1 adds x to the top. Then a leaf n joins, and inherits x, and the rollout is resumed and finished. Undoing the waves as the README says takes n's value away, and no step lists n. The README says to call `rollout` again when the hierarchy changes, but there's no such check for backing out.
3. **A program under `must not panic` can't be released with the package.** With that line, the README's first example is rejected at `plan` and at `rollout`, although the README says that they're proved not to panic for Text. A caller's own `claim never panics` around `plan` is accepted.
