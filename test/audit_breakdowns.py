#!/usr/bin/env python3
"""Audits made-up surveys whose breakdowns clash, leak or use traits."""
import collections
import random
import sys

import made_up
from checks import audit, check_only_adds


def audit_nested_surveys():
    counts = collections.Counter()
    for seed in range(300):
        print("nested survey", seed, file=sys.stderr)
        counts.update(audit(*made_up.nested_survey(random.Random(seed)))[1])
    assert counts["withheld for a clash"] >= 100 and counts["printed again"] >= 50, counts


def audit_surveys_with_traits():
    for seed in range(200):
        print("survey with traits", seed, file=sys.stderr)
        rng = random.Random(seed)
        make = made_up.nested_survey if seed % 2 else made_up.varied_survey
        totals, rows, plan = made_up.with_traits(rng, *make(rng))
        audit(totals, rows, plan)
        merges = {name: paths for name, paths in plan["merges"].items() if name in totals}
        check_only_adds(totals, rows, dict(plan, traits=[], merges=merges, questions=[]), plan)


def audit_crossed_surveys():
    counts = collections.Counter()
    for seed in range(400):
        print("crossed survey", seed, file=sys.stderr)
        rng = random.Random(seed)
        totals, rows, plan = made_up.with_traits(rng, *made_up.crossed_survey(rng))
        counts.update(audit(totals, rows, plan)[1])
        *others, last = plan["questions"]
        shorter = dict(last, by=last["by"][: rng.randint(2, 3)])
        check_only_adds(totals, rows, dict(plan, questions=others + [shorter]), plan)
    assert counts["withheld for a leak"] >= 50 and counts["printed again"] >= 50, counts


audit_nested_surveys()
audit_surveys_with_traits()
audit_crossed_surveys()
