#!/bin/sh
# Follows README.md in new projects, on a machine that has never seen the package.
# It takes minutes, so the gate doesn't run it.
set -eu

package=$(cd "$(dirname "$0")/.." && pwd)
readme="$package/README.md"
work=$(mktemp -d)
trap 'rm -rf "$work"' EXIT
export STET_CACHE="$work/cache"

# Runs a command, which has to exit with 0 and report nothing wrong.
expect_success() {
  start=$(date +%s)
  code=0
  "$@" > "$work/out" 2>&1 || code=$?
  if [ "$code" != 0 ] || grep -qE 'error|NOT PROVED|NOT READY' "$work/out"; then
    cat "$work/out"
    echo "FAILED: $* exited with $code"
    exit 1
  fi
  echo "$(($(date +%s) - start)) s: $*"
}

# Builds and runs the project's program, which has to print the picture that README.md shows.
expect_picture() {
  expect_success stet build
  expect_success tmp/main
  diff "$work/picture" "$work/out"
}

# Takes the program and the picture from one section of README.md.
read_example() {
  sed -n "/^## $1\$/,/^## /p" "$readme" > "$work/section"
  sed -n '/^```stet$/,/^```$/{/^```/!p;}' "$work/section" > "$work/example.stet"
  sed -n 's/^    \([.#]\{8,\}\)$/\1/p' "$work/section" > "$work/picture"
}

name=$(sed -n 's|.*`stet add PATH/TO/THIS/FOLDER \([^`]*\)`.*|\1|p' "$readme")
read_example "Laying out and drawing a line"

for project in first second; do
  expect_success stet new "$work/$project" tool empty
  cd "$work/$project"
  expect_success stet add "$package" "$name"
done

cd "$work/first"
cp "$work/example.stet" src/main.stet
expect_picture

# The same, with the dot read from a byte.
sed 's/from_art("#", /from_bytes([128], 1, /' "$work/example.stet" > src/main.stet
expect_success grep -q from_bytes src/main.stet
expect_picture

for section in "Leaving an opening in the headline" "Wrapping a label" "Highlighting a label"; do
  read_example "$section"
  cp "$work/example.stet" src/main.stet
  expect_picture
done

expect_success stet prove deps
