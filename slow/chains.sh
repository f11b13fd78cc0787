#!/bin/sh
# Runs test/chain_growth.stet on more fonts than the gate has time for.
set -eu

cd "$(dirname "$0")/.."
stet build test/chain_growth.stet -o tmp/chain_growth
tmp/chain_growth 40
