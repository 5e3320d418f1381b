"""Runs the built program, $PROGRAM, on a survey whose files it writes in the working folder."""
import csv
import json
import os
import subprocess
import time
from fractions import Fraction


def run(totals, rows, plan):
    """Returns the report, and each respondent's saved weight."""
    with open("totals.csv", "w") as file:
        file.write("variable,category,enrolled\n")
        for variable, categories in totals.items():
            file.writelines(f"{variable},{name},{count}\n" for name, count in categories.items())
    with open("responses.csv", "w", newline="") as file:
        writer = csv.DictWriter(file, rows[0])
        writer.writeheader()
        writer.writerows(rows)
    with open("plan.json", "w") as file:
        json.dump(plan, file)
    arguments = "responses.csv --totals totals.csv --plan plan.json --weights weights.csv".split()
    report = subprocess.check_output([os.environ["PROGRAM"], *arguments], text=True)
    with open("weights.csv") as file:
        saved = list(csv.DictReader(file))
    assert [int(line["row"]) for line in saved] == list(range(2, len(rows) + 2))
    return report, [Fraction(line["weight"]) for line in saved]


def run_within(seconds, survey):
    """Returns just the report."""
    started = time.monotonic()
    report, _ = run(*survey)
    elapsed = time.monotonic() - started
    assert elapsed < seconds, f"took {elapsed:.0f} s, with a limit of {seconds}"
    return report
