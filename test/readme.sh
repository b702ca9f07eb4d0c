#!/bin/sh
# Runs each example in README.md in a program that adds the package, and compares what it prints
# with the block of text that follows it.
set -eu

package=$PWD
app=$(mktemp -d)
trap 'rm -rf "$app"' EXIT
cd "$app"
stet new . tool empty
stet add "$package" local/overrides

mkdir examples
awk '
  /^```stet$/ { file = "examples/" ++count ".code"; next }
  /^```text$/ { file = "examples/" count ".expected"; next }
  /^```$/ { file = ""; next }
  file { print > file }
' "$package/README.md"

for code in examples/*.code; do
  if grep -q '^fn main' "$code"; then
    cp "$code" src/main.stet
  else
    # An example with no main goes on from the nodes and the plan of the first.
    { sed '/^  plan = /q' examples/1.code; sed 's/^/  /' "$code"; echo '}'; } > src/main.stet
  fi

  stet build --dev -o tmp/example
  tmp/example > "${code%.code}.printed"
  diff "${code%.code}.expected" "${code%.code}.printed"
done

shows() {
  grep -qxF "$2" examples/*.printed || { echo "No example shows $1."; exit 1; }
}

shows "a way back that protects a leaf that has joined" 'refused: "n" would end with no value'
shows "how to plan with long values in little memory" 'remove 1000 copies and add 0, at a cost of 0'
