#!/bin/sh
# Surveys a year of the demo plant with $PROGRAM, an absolute path. That's 2.1 million files, which
# take 9 GB under $TMPDIR until it ends.
set -eu

test="$(cd "$(dirname "$0")/../test" && pwd)/plant.py"
folder=$(mktemp -d)
trap 'rm -rf "$folder"' EXIT
cd "$folder"
python3 "$test" 365
