#!/bin/sh
# Runs test/largest.py on every combination of extremes. Run `stet build` first.
set -e
top=$(cd "$(dirname "$0")/.." && pwd)
scratch=$(mktemp -d)
trap 'rm -rf "$scratch"' EXIT
cd "$scratch"
port=${PORT:-8080}
PROGRAM=$top/tmp/main PORT=$port URL=http://127.0.0.1:$port "$top/test/largest.py" --all
