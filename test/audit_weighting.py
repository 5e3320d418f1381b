#!/usr/bin/env python3
"""Audits made-up surveys that vary in their merges, their limits and their totals."""
import random
import re
import sys

import made_up
from checks import audit
from model import CONFLICT

# Each of these has to turn up in the reports, or the made-up surveys have become too tame.
OUTCOMES = [
    r"cap of \S+ +[1-9]",
    r"floor of \S+ +[1-9]",
    r"\+ \w+ \+",
    "merged; thin",
    "None[.]",
    "nobody responded",
    "under the cap",
    "above the floor",
    CONFLICT,
    "limit of 1 round,",
    "limit of 3 rounds,",
    r"(totals|cap|floor|responded)\n\nResults",
    "All students +withheld",
    r"withheld\n\w+: .*±",
]


def audit_campus_surveys():
    for seed in range(100):
        print("campus survey", seed, file=sys.stderr)
        shape, cap = {"year": 5, "college": 6, "load": 2}, [1.2, 2, 5][seed % 3]
        audit(*made_up.campus_survey(random.Random(seed), 20 + 3 * seed, shape, cap))
    shape = {"year": 6, "college": 30, "load": 2}
    report, _ = audit(*made_up.campus_survey(random.Random(0), 100_000, shape, 5))
    assert "\nNone.\n" in report, "these can be matched"


def audit_varied_surveys():
    reports = []
    for seed in range(400):
        print("varied survey", seed, file=sys.stderr)
        reports.append(audit(*made_up.varied_survey(random.Random(seed)))[0])
    for outcome in OUTCOMES:
        count = sum(bool(re.search(outcome, report)) for report in reports)
        assert count >= 10, f"only {count} surveys try {outcome}"


def audit_halves():
    for seed in range(40):
        print("survey with halves", seed, file=sys.stderr)
        audit(*made_up.halves_survey(random.Random(seed)))


audit_campus_surveys()
audit_varied_surveys()
audit_halves()
