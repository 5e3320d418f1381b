#!/usr/bin/env python3
"""Runs the built program on made-up surveys, and audits each report against the saved weights."""
import csv
import json
import math
import os
import random
import re
import statistics
import subprocess
import sys

ANSWERS = ["Good", "Fair", "Poor"]
MINIMUM = 10


def make_survey(rng, size, shape):
    """Later categories respond less often than their enrollment would suggest."""
    totals, columns = {}, {}
    for variable, count in shape.items():
        names = [f"{variable}{at}" for at in range(count)]
        enrolled = [1] * count
        for at in rng.choices(range(count), k=size * 5):
            enrolled[at] += 1
        enrolled[0] += max(shape.values()) - count
        totals[variable] = dict(zip(names, enrolled))
        rates = [1 - 0.8 * at / count for at in range(count)]
        columns[variable] = rng.choices(names, rates, k=size)
    columns["rating"] = rng.choices(ANSWERS + [""], [5, 3, 1, 1], k=size)
    return totals, [dict(zip(columns, cells)) for cells in zip(*columns.values())]


def run(totals, rows, plan):
    with open("totals.csv", "w") as file:
        file.write("variable,category,enrolled\n")
        for variable, categories in totals.items():
            file.writelines(f"{variable},{name},{count}\n" for name, count in categories.items())
    with open("responses.csv", "w", newline="") as file:
        writer = csv.DictWriter(file, rows[0])
        writer.writeheader()
        writer.writerows(rows)
    with open("plan.json", "w") as file:
        json.dump(plan, file)
    arguments = "responses.csv --totals totals.csv --plan plan.json --weights weights.csv".split()
    report = subprocess.check_output([os.environ["PROGRAM"], *arguments], text=True)
    with open("weights.csv") as file:
        return report, [float(row["weight"]) for row in csv.DictReader(file)]


def table(report, after):
    """The rows below the line `after` and the column headings, up to the next blank line."""
    lines = report.split(after + "\n")[1].split("\n\n")[0].splitlines()[1:]
    return [re.split(r"  +", line) for line in lines]


def check_number(printed, exact, places):
    assert abs(float(re.sub("[,%±]", "", printed)) - exact) <= 0.5001 / 10**places, (printed, exact)


def effective_size(weights):
    return sum(weights) ** 2 / sum(weight * weight for weight in weights)


def wilson_margin(share, size):
    z = statistics.NormalDist().inv_cdf(0.975)
    root = z * math.sqrt(z * z + 4 * size * share * (1 - share))
    ends = [(2 * size * share + z * z + side) / (2 * (size + z * z)) for side in (-root, root)]
    return max(abs(end - share) for end in ends)


def audit_totals(report, totals, rows, weights, merges):
    placed = {name: [] for name in totals}
    for cells in table(report, "Totals\n======"):
        variable = cells[0] or variable
        members = cells[1].split(" + ")
        placed[variable] += members
        homes = [name for name in members if merges.get(variable, {}).get(name) not in members]
        assert len(homes) == 1, members
        inside = [weight for row, weight in zip(rows, weights) if row[variable] in members]
        weighted = sum(inside) * sum(totals[variable].values()) / len(rows)
        is_missed = abs(weighted - sum(totals[variable][name] for name in members)) > 0.5
        assert (f'\n{variable} "{cells[1]}"' in report) == is_missed, cells
        if len(inside) < MINIMUM:
            assert cells[4] == "withheld", cells
        else:
            check_number(cells[2], len(inside), 0)
            check_number(cells[4], weighted, 0)
    assert all(sorted(placed[name]) == sorted(totals[name]) for name in totals)


def audit_results(report, rows, weights):
    answered = [(row, weight) for row, weight in zip(rows, weights) if row["rating"]]
    withheld, printed = {}, set()
    for label, *cells in table(report, "\nrating"):
        if label:
            variable, _, group = label.partition(": ")
            members = group.split(" + ")
            inside = [pair for pair in answered if not group or pair[0][variable] in members]
            if cells == ["withheld"]:
                withheld[variable] = withheld.get(variable, 0) + len(inside)
                continue
            assert len(inside) >= MINIMUM, label
            printed.add(variable)
            size = effective_size([weight for _, weight in inside])
            check_number(cells[0], len(inside), 0)
            check_number(cells[1], size, 1)
        answer, estimate, margin = cells[-3:]
        chosen = sum(weight for row, weight in inside if row["rating"] == answer)
        share = chosen / sum(weight for _, weight in inside)
        check_number(estimate, 100 * share, 1)
        check_number(margin, 100 * wilson_margin(share, size), 1)
    assert "All students" in printed
    assert not any(0 < withheld.get(variable, 0) < MINIMUM for variable in printed), withheld


def audit(seed, size, shape, cap):
    totals, rows = make_survey(random.Random(seed), size, shape)
    merges = {"year": {f"year{at}": f"year{at - 1}" for at in range(1, shape["year"])}}
    question = {"column": "rating", "answers": ANSWERS, "by": list(shape)}
    plan = dict(cap=cap, min_respondents=MINIMUM, thin_below=15, merges=merges, questions=[question])
    report, weights = run(totals, rows, plan)
    assert len(weights) == size and max(weights) <= cap and abs(sum(weights) / size - 1) < 1e-8
    check_number(re.search(r"Effective sample size +(\S+)", report)[1], effective_size(weights), 1)
    audit_totals(report, totals, rows, weights, merges)
    audit_results(report, rows, weights)
    return "\nNone.\n" in report


def main():
    for seed in range(100):
        print("seed", seed, file=sys.stderr)
        audit(seed, 20 + 3 * seed, {"year": 5, "college": 6, "load": 2}, [1.2, 2, 5][seed % 3])
    assert audit(0, 100_000, {"year": 6, "college": 30, "load": 2}, 5), "these can be matched"


main()
