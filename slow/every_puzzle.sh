#!/bin/sh
# Takes several minutes, so the gate doesn't run it. Run it after any change to the rules.
set -e
cd "$(dirname "$0")/.."
timeout 1800 stet run slow/every_puzzle.stet --release
