"""What the audits check of one survey. Each check fails by an assertion."""
import collections
import itertools
import random
import re

import made_up
from model import CROSSED_LEGEND, ExpectedReport, WeightedSurvey
from model import clash, is_crossed, leaks, pieces, pooled
from program import run


def audit(totals, rows, plan):
    """Checks the weights and every line of the report. Returns it, and what settling it took."""
    report, weights = run(totals, rows, plan)
    survey = WeightedSurvey(totals, rows, plan, weights)
    printed = [re.split(r"  +", line) for line in report.splitlines() if line]
    check_order_is_ignored(totals, rows, plan, report, weights)
    check_weights(survey)
    check_nothing_is_revealed(survey, printed)

    def weights_after(rounds):
        return run(totals, rows, {**plan, "max_rounds": rounds})[1]

    expected = ExpectedReport(survey, weights_after)
    for line, wanted in itertools.zip_longest(printed, expected.lines(printed)):
        assert line == wanted, f"printed {line}, but expected {wanted}"
    return report, expected.turns


def check_order_is_ignored(totals, rows, plan, report, weights):
    order = made_up.shuffled(random.Random(len(rows)), range(len(rows)))
    other_report, other_weights = run(totals, [rows[at] for at in order], plan)
    assert other_weights == [weights[at] for at in order], "shuffling changed the weights"
    assert other_report == report, "shuffling changed the report"


def check_weights(survey):
    weights = survey.weights
    assert survey.floor <= min(weights) and max(weights) <= survey.cap
    assert abs(sum(weights) / len(weights) - 1) < 1e-8
    is_in_reach = [
        not any(survey.obstacle(variable, members) for members in survey.groups[variable])
        for variable in survey.totals
    ]
    if is_in_reach[0]:
        first = next(iter(survey.groups))
        for members in survey.groups[first]:
            assert survey.weighted_in(first, members) == survey.enrolled_in(first, members), members
    if all(is_in_reach) and "max_rounds" not in survey.plan:
        textbook = survey.textbook_weights()
        if textbook and survey.floor < min(textbook) and max(textbook) < survey.cap:
            assert all(abs(float(a) - b) < 1e-7 for a, b in zip(weights, textbook))


def check_nothing_is_revealed(survey, printed):
    """Goes by what the report withholds, and not by what the model's `settle` would."""
    minimum = survey.minimum
    is_withheld = (line[1] == "withheld" for line in printed if line[1:] and ": " in line[0])
    by_column, subtotals = collections.defaultdict(list), collections.defaultdict(list)
    for question in survey.plan["questions"]:
        earlier = by_column[question["column"]]
        for by in question["by"]:
            withheld = [at for at in range(len(survey.labels(by))) if next(is_withheld)]
            breakdown = pooled(survey.group_of(question["column"], by), withheld)
            if len(breakdown) >= minimum:
                assert not 0 < breakdown.count(None) < minimum, f"{by} can be subtracted"
                if is_crossed(by):
                    parts = [[shown for name, shown in earlier if name == part] for part in by]
                    for first, second in itertools.product(*parts):
                        assert not leaks(breakdown, first, second, minimum), f"{by} leaks"
            earlier.append((by, breakdown))
        for subtotal in question.get("subtotals", []):
            if not next(is_withheld):
                is_inside = survey.in_subtotal(question["column"], subtotal)
                assert min(collections.Counter(is_inside).values()) >= minimum, subtotal
                earlier.append((subtotal, is_inside))
                subtotals[question["column"], subtotal["of"]].append(is_inside)
    for (column, of), shown in subtotals.items():
        sizes = collections.Counter(pieces(shown)).values()
        assert min(sizes) >= minimum, f"the subtotals of {of} make a piece of {min(sizes)}"
        by_column[column].append((of, pieces(shown)))
    for column, breakdowns in by_column.items():
        for (_, first), (_, second) in itertools.combinations(breakdowns, 2):
            if len(first) < minimum:
                assert set(first + second) <= {None}, f"too few answered {column}"
            else:
                assert not clash(first, second, minimum), f"breakdowns of {column} clash"


def check_only_adds(totals, rows, plan, longer_plan):
    """The longer plan gives the same weights, and a report that begins with the same words."""
    report, weights = run(totals, rows, plan)
    longer_report, later_weights = run(totals, rows, longer_plan)
    words = report.replace(CROSSED_LEGEND, "").split()
    more_words = longer_report.replace(CROSSED_LEGEND, "").split()
    assert later_weights == weights and more_words[: len(words)] == words
