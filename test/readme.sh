#!/bin/sh
# Runs each of README.md's examples in a new project, and compares what it prints with the text
# that follows it there.
set -e
package=$PWD
project=$(mktemp -d)
trap 'rm -rf "$project"' EXIT
cd "$project"
stet new . tool empty
stet add "$package" air/smog

awk '
  /^```stet/ { file = "example" ++count ".code"; next }
  /^```text/ { file = "example" count ".expected"; next }
  /^```/     { file = "" }
  file       { print > file }
' "$package/README.md"

for example in example*.code; do
  cp "$example" src/main.stet
  stet needs --fix
  stet run > printed
  diff "${example%.code}.expected" printed
done
