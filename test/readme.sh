#!/bin/sh
# Each example in README.md runs, and prints the text that's shown below it.
set -eu

package=$PWD
folder=$(mktemp -d)
trap 'rm -rf "$folder"' EXIT

stet new "$folder/app" tool empty
cd "$folder/app"
rm -f src/main.tests
stet add "$package" local/blocksort
awk '
  /^```stet$/ { count += 1; file = "../example" count ".in"; next }
  /^```text$/ { file = "../example" count ".out"; next }
  /^```$/ { file = "" }
  file { print > file }
' "$package/README.md"

for example in ../example*.in; do
  cp "$example" src/main.stet
  stet run src/main.stet > ../printed
  diff "${example%.in}.out" ../printed
done
