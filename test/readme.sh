#!/bin/sh
# Runs each of README.md's programs as a caller would, and expects the text that follows it.
set -e
package=$PWD
caller=$(mktemp -d)
trap 'rm -r "$caller"' EXIT

cd "$caller"
stet new . tool empty
stet add "$package" lab/maze
awk '
  /^```stet$/ { file = "example" ++count ".program"; next }
  /^```text$/ { file = "example" count ".expected"; next }
  /^```$/ { file = "" }
  file { print >file }
' "$package/README.md"

for program in example*.program; do
  cp "$program" src/main.stet
  stet run src/main.stet >printed
  diff "${program%.program}.expected" printed
done
