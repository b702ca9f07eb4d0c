// Compares two ways to get the same plan, on hierarchies that are too large for the model.

import overrides { plan, plan_with_costs }
import ./shapes { Shape, random_hierarchy, with_long_values }

// `plan` takes a shortcut that `plan_with_costs` can't, which mustn't show even in the last
// tie-break or in the order of the alternatives.
test "plan gives the same answer as a cost of 1 for each change" (shape: Shape, seed: u64) {
  nodes = random_hierarchy(shape, [1, 3, 25], seed)
  expect plan(nodes) == plan_with_costs(nodes, (_, _) => 1)
}

// A number and the long text that's made of it read the same, without the padding and the quotes.
fn unpadded(written: Str) -> Text { written.replace(" ", "").replace("\"", "") }

test "long values get the same plan as their numbers" (shape: Shape, seed: u64) {
  numbered = random_hierarchy(shape, [1, 3, 25], seed)
  expect unpadded("{plan(with_long_values(numbered, 100))}") == unpadded("{plan(numbered)}")
}
