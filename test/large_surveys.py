#!/usr/bin/env python3
"""Times surveys that are too large to audit, and checks what they withhold where it's known."""
import random
import re
import zlib

import made_up
from program import run_within


def withheld_in(report):
    """How many results are withheld, and a checksum of their labels."""
    labels = re.findall(r"^(.*?) +withheld$", report, re.MULTILINE)
    return len(labels), zlib.crc32("\n".join(labels).encode())


# Every college is withheld in turn, and then all but the two largest are printed again.
for layout in ["ring", "grid"]:
    report = run_within(5, made_up.sixty_categories_survey(layout))
    assert re.findall(r"(\w+: \w+) +withheld", report) == ["college: c58", "college: c59"]

# Nearly every cell is withheld in turn, and all but a rectangle around the lone one printed again.
report = run_within(5, made_up.three_hundred_cells_survey())
rectangle = ["c0 × c0", "c0 × c4", "c59 × c0", "c59 × c4"]
assert re.findall(r"(\w+ × \w+) +withheld", report) == rectangle * 10

# What these withhold was found by settling one group at a time.
report = run_within(20, made_up.majors_survey(random.Random(0), 150, 8, questions=40))
assert withheld_in(report) == (6382, 2744351357)
report = run_within(20, made_up.schools_survey(random.Random(0), 200, 5, questions=40))
assert withheld_in(report) == (26982, 2858830532)

# Universities of other shapes get the same half a second for each question.
for seed in range(4):
    rng = random.Random(seed)
    run_within(5, made_up.majors_survey(rng, rng.randint(100, 300), rng.randint(4, 10), 10))
    run_within(5, made_up.schools_survey(rng, rng.randint(100, 400), rng.randint(2, 8), 10))
