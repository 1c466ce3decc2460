#!/bin/sh
# Runs test/deletes.py on years of readings, for the timings in README.md. It takes a few minutes and
# 4 GB of disk. Run `stet build` first.
set -eu

top=$(cd "$(dirname "$0")/.." && pwd)
scratch=$(mktemp -d)
trap 'rm -rf "$scratch"' EXIT
cd "$scratch"
FULL_SIZE=1 PROGRAM="$top/tmp/main" "$top/test/deletes.py"
