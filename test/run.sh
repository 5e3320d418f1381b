#!/bin/sh
# Runs the built program, $PROGRAM, on the example that README.md uses.
set -e

example=$(dirname "$0")/../example
"$PROGRAM" "$example/responses.csv" --totals "$example/totals.csv" --plan "$example/plan.json" > out
diff "$example/report.txt" out
"$PROGRAM" --help | grep -q usage
