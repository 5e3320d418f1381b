#!/bin/sh
# Runs the built program, $PROGRAM, in an empty folder.
set -e

printf 'variable,category,enrolled\nyear,First,400\nyear,Senior,600\n' > totals.csv
printf 'year\nFirst\nFirst\nSenior\n' > responses.csv
"$PROGRAM" responses.csv --totals totals.csv | grep -q 'Enrolled: 1,000'
"$PROGRAM" --help | grep -q usage
