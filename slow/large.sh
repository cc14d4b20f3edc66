#!/bin/sh
# Runs test/large.py at its full size, which can take over a minute. PROGRAM is the built program's
# absolute path, as in: stet build && PROGRAM=$PWD/tmp/main slow/large.sh
set -e
project=$(cd "$(dirname "$0")/.." && pwd)
scratch=$(mktemp -d)
trap 'rm -rf "$scratch"' EXIT
cd "$scratch"
python3 "$project/test/large.py" 20
