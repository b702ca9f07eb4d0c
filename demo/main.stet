// Tidies the log level of a small fleet, in which every device carries its own copy.

import overrides { Node, Plan, group, leaf }

table Level {
  debug
  info
  warning
  error
}

fn fleet() -> List<Node<Level>> {
  var nodes: List<Node<Level>> = [
    group("fleet"),
    group("shops", "fleet"),
    group("depots", "fleet"),
    group("lab", "fleet", :pinned(:debug)),
    leaf("bench", "lab", [:debug], :declared(:debug)),
    leaf("printer", "shops", [:warning, :error], :declared(:error)),
    leaf("gate", "depots", [:error], :declared(:error)),
  ]

  for n in 1..=3 {
    nodes.push(leaf("till-{n}", "shops", [:warning], :declared(:warning)))
    nodes.push(leaf("scanner-{n}", "depots", [:info], :declared(:info)))
  }

  nodes
}

// A change costs as much as the number of levels that it crosses.
fn distance(from: Level, to: Level) -> Int { (Int(to) - Int(from)).abs() }

fn print_plan(title: Str, found: Plan<Level>) {
  Console.print("{title}, at a cost of {found.cost}:")
  for (verb, declarations) in [("keep", found.keep), ("remove", found.remove), ("add", found.add)] {
    Console.print("  {verb}: {declarations.map(it => "{it.node}={it.value.name}").join(" ")}")
  }

  for choice in found.choices {
    for other in choice.alternatives {
      way = if other.is_declared { "declare" } else { "inherit" }
      Console.print("  for the same cost, {choice.node} could {way} {other.value.name}")
    }
  }
}

fn print_rollout(found: Plan<Level>, limit: Int) {
  Console.print("Its rollout, {limit} steps at a time:")
  for n, wave in overrides.rollout(fleet(), found, limit) {
    Console.print("  wave {n + 1}:")
    for step in wave {
      Console.print("    {step.node}: {step.from?.name else "-"} to {step.to?.name else "-"}")
      for it in step.leaves { Console.print("      {it.leaf} now has {it.to.name}") }
    }
  }
}

fn main() {
  fewest = overrides.plan(fleet())
  print_plan("The fewest overrides", fewest)
  print_rollout(fewest, 4)
  print_plan("The smallest steps", overrides.plan_with_costs(fleet(), distance))
}
