#!/bin/sh
# Runs the built program, $PROGRAM, in an empty folder.
set -e

printf 'variable,category,enrolled\nyear,First,400\nyear,Senior,600\n' > totals.csv
printf 'year\nFirst\nFirst\nSenior\n' > responses.csv
echo '{"cap": 4, "min_respondents": 1, "thin_below": 1}' > plan.json
"$PROGRAM" responses.csv --totals totals.csv --plan plan.json | grep -q 'Largest weight  *1.800'
"$PROGRAM" --help | grep -q usage
