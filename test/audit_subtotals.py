#!/usr/bin/env python3
"""Audits made-up surveys that have subtotals, and that a subtotal changes nothing above it."""
import collections
import random
import sys

import made_up
from checks import audit, check_only_adds

counts = collections.Counter()
for seed in range(600):
    print("survey with subtotals", seed, file=sys.stderr)
    rng = random.Random(seed)
    make = [made_up.varied_survey, made_up.nested_survey, made_up.crossed_survey][seed % 3]
    most = 3 if seed < 300 else 10
    totals, rows, plan = made_up.with_subtotals(rng, *made_up.with_traits(rng, *make(rng)), most)
    counts.update(audit(totals, rows, plan)[1])
    if plan["questions"]:
        *above, last = plan["questions"][: rng.randint(1, len(plan["questions"]))]
        shorter = dict(last, subtotals=last["subtotals"][: rng.randint(0, 1)])
        check_only_adds(totals, rows, dict(plan, questions=above + [shorter]), plan)

# With no breakdown to clash with first, the pieces of two variables often clash.
for seed in range(200):
    print("survey with only subtotals", seed, file=sys.stderr)
    rng = random.Random(seed)
    totals, rows, plan = made_up.with_traits(rng, *made_up.nested_survey(rng))
    plan["questions"] = [dict(question, by=[]) for question in plan["questions"]]
    counts.update(audit(*made_up.with_subtotals(rng, totals, rows, plan, most=10))[1])

reasons = ["of too few", "of all but a few", "that makes a small piece", "that clashes"]
for turn in reasons + ["that clashes with pieces", "printed"]:
    assert counts[f"subtotal {turn}"] >= 20, counts
assert counts["withheld for a clash with pieces"] >= 20, counts
