#!/usr/bin/env python3
"""Times the reports of large universities."""
import random
import re
import time
import zlib

import made_up
from audit import run


def run_within(seconds, survey):
    started = time.monotonic()
    report, _ = run(*survey)
    elapsed = time.monotonic() - started
    assert elapsed < seconds, f"took {elapsed:.0f} s, with a limit of {seconds}"
    return report


def withheld_in(report):
    """How many results are withheld, and a checksum of their labels."""
    labels = re.findall(r"^(.*?) +withheld$", report, re.MULTILINE)
    return len(labels), zlib.crc32("\n".join(labels).encode())


# These are too large to audit. What they withhold was found by settling one group at a time.
report = run_within(20, made_up.majors_survey(random.Random(0), 150, 8, questions=40))
assert withheld_in(report) == (6382, 2744351357)
report = run_within(20, made_up.schools_survey(random.Random(0), 200, 5, questions=40))
assert withheld_in(report) == (26982, 2858830532)

# Universities of other shapes get the same half a second for each question.
for seed in range(4):
    rng = random.Random(seed)
    run_within(5, made_up.majors_survey(rng, rng.randint(100, 300), rng.randint(4, 10), 10))
    run_within(5, made_up.schools_survey(rng, rng.randint(100, 400), rng.randint(2, 8), 10))
