#!/bin/sh
# Runs test/largest.py on every combination of extremes. Run `stet build` first.
set -e
top=$(cd "$(dirname "$0")/.." && pwd)
scratch=$(mktemp -d)
trap 'rm -rf "$scratch"' EXIT
cd "$scratch"
PROGRAM=$top/tmp/main PORT=${PORT:-8080} "$top/test/largest.py" --all
