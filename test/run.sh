#!/bin/sh
set -eu
# Runs the built program, $PROGRAM, on the example.

example=$(dirname "$0")/../example
"$PROGRAM" "$example/2025.csv" "$example/2026.csv" > changes.csv
diff "$example/changes.csv" changes.csv
