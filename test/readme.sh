#!/bin/sh
# Each example in README.md runs, and prints the text that's shown below it. Those that people
# copy for real files are also run on other files, by the tests in test/readme/.
set -eu
. test/common/new_app.sh

awk '
  /^```stet$/ { count += 1; file = "../example" count ".in"; next }
  /^```text$/ { file = "../example" count ".out"; next }
  /^```$/ { file = "" }
  file { print > file }
' "$package/README.md"

for example in ../example*.in; do
  cp "$example" src/main.stet
  stet run src/main.stet > ../printed
  diff "${example%.in}.out" ../printed
done

# Runs some tests on an example, whose main becomes `run`, and takes its file as a parameter.
test_example() {
  sed -e 's/^fn main() {$/fn run(file: Str) {/' -e 's/^  lines = ".*"/  lines = file/' \
    "../example$1.in" > src/main.stet
  echo 'fn main() { run("") }' >> src/main.stet
  cat "$package/test/readme/sorted.tests.in" "$package/test/readme/$2.tests.in" > src/main.tests
  stet test --thorough
}

test_example 1 settings
test_example 2 links
