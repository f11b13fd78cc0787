#!/bin/sh
# Adds the package to new projects as README.md says, on a machine that has never seen it.
# It takes minutes, so the gate doesn't run it.
set -eu

package=$(cd "$(dirname "$0")/.." && pwd)
work=$(mktemp -d)
trap 'rm -rf "$work"' EXIT
export STET_CACHE="$work/cache"

# Runs a command, which has to exit with 0 and report nothing wrong.
expect_success() {
  start=$(date +%s)
  code=0
  "$@" > "$work/out" 2>&1 || code=$?
  if [ "$code" != 0 ] || grep -qE 'error|NOT PROVED|NOT READY' "$work/out"; then
    cat "$work/out"
    echo "FAILED: $* exited with $code"
    exit 1
  fi
  echo "$(($(date +%s) - start)) s: $*"
}

for project in first second; do
  expect_success stet new "$work/$project" tool empty
  cd "$work/$project"
  expect_success stet add "$package" local/stackedmarks
done
