#!/bin/sh
# Releases and runs a program that adds the package, and gives it a type of its own and a cost
# function that has an effect.
set -eu

# An importer has to prove each `proved require` that generic code meets again, for its own type.
# That takes the package's hardest proofs, and its release fails if one isn't found.
if grep -n '^ *proved require' overrides.stet rollout.stet hierarchy.stet deferral.stet; then
  echo "In generic code, write a plain require or a claim with a condition."
  exit 1
fi

package=$PWD
app=$(mktemp -d)
trap 'rm -rf "$app"' EXIT
cd "$app"
stet new . tool empty
stet add "$package" local/overrides

cat > src/main.stet <<'END'
import local/overrides { Node, group, leaf }

data Zone { name: Text, offset: Int }

fn main() {
  nodes: List<Node<Zone>> = [
    group("all"),
    leaf("a", "all", [Zone { name: "utc", offset: 0 }]),
    leaf("b", "all", [Zone { name: "jst", offset: 9 }]),
  ]

  found = overrides.plan_with_costs(nodes, (from, to) => {
    Log.line("pricing a change")
    (to.offset - from.offset).abs()
  })

  for it in found.add { Console.print("{it.node}={it.value.name}") }
  Console.print("{found.cost} {overrides.plan(nodes).cost}")
  for wave in overrides.rollout(nodes, found) {
    Console.print(wave.map(step => step.node).join(" "))
  }

  Console.print("{overrides.rollout(nodes, found, until_last: ["b"]).size}")
}
END

stet release
test "$(out/main)" = "$(printf 'all=utc\nb=jst\n9 1\nb\nall\n2')"
