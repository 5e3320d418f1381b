"""A slow model, which works out every line of a survey's report from the saved weights.

It's written from README.md and NOTES.md, and shares nothing with the program that it checks.
"""
import collections
import itertools
import math
import statistics
from fractions import Fraction

CONFLICT = "not met together with the other totals"
STOPPED = "Raking stopped at its limit of {:,} round{}, before the weights had settled."
LEGEND = """\
Margins are for 95% confidence, and a share's is in percentage points.
A result is withheld if fewer than {:,} answered, or if printing it would
reveal such a result when its breakdown is compared with All students
or with one other breakdown of the question."""
CROSSED_LEGEND = "A crossed breakdown is also compared with both of its parts at once."


class Rounded:
    """Stands for a printed number that was worked out in floating point."""

    def __init__(self, exact, places, form="{}"):
        self.texts = {form.format(f"{exact + error:,.{places}f}") for error in (0, -1e-7, 1e-7)}

    def __eq__(self, printed):
        return printed in self.texts

    def __repr__(self):
        return " or ".join(sorted(self.texts))


def effective_size(weights):
    return math.fsum(weights) ** 2 / math.fsum(float(weight) ** 2 for weight in weights)


def wilson_margin(share, size):
    z = statistics.NormalDist().inv_cdf(0.975)
    root = z * math.sqrt(z * z + 4 * size * share * (1 - share))
    ends = [(2 * size * share + z * z + side) / (2 * (size + z * z)) for side in (-root, root)]
    return max(abs(end - share) for end in ends)


def merge(names, cells, paths, thin_below):
    """Returns the categories in each group of one variable. `cells` has each respondent's."""
    groups = {name: {name} for name in names}
    while True:
        moves = {
            home: next(other for other in groups if paths[home] in groups[other])
            for home, members in groups.items()
            if paths.get(home, home) not in members
            and sum(cell in members for cell in cells) < thin_below
        }
        if not moves:
            return [[name for name in names if name in members] for members in groups.values()]
        # The program moves the first that's ready, but the order shouldn't matter.
        ready = [home for home in moves if home not in moves.values()]
        home = ready[-1] if ready else next(iter(moves))
        groups[moves[home]] |= groups.pop(home)


def clash(first, second, minimum):
    """Whether two breakdowns clash, by trying every choice of groups.

    Each has a group for everyone who answered, which is None for all the withheld groups.
    """
    if len(set(first)) > len(set(second)):
        first, second = second, first
    overlaps, groups = collections.Counter(zip(first, second)), set(first)
    for size in range(len(groups) + 1):
        for chosen in itertools.combinations(groups, size):
            # The numbers of people who can be on just one side, as far as they're too few.
            apart = {0}
            for other in set(second):
                if_left = sum(overlaps[group, other] for group in chosen)
                if_chosen = sum(overlaps[group, other] for group in groups) - if_left
                apart = {a + b for a in apart for b in (if_left, if_chosen) if a + b < minimum}
            if apart - {0}:
                return True
    return False


def pooled(group_of, withheld):
    return [None if group in withheld else group for group in group_of]


def leaks(cells, first, second, minimum):
    """Whether a crossed breakdown leaks, given it and its parts in the form that `clash` takes."""
    hidden = [at for at, cell in enumerate(cells) if cell is None]
    return clash([first[at] for at in hidden], [second[at] for at in hidden], minimum)


def pieces(subtotals):
    """Each person's piece, given whether each is in each subtotal."""
    return list(zip(*subtotals))


def is_crossed(by):
    return isinstance(by, list)


class WeightedSurvey:
    """A survey with its saved weights, and who is in which group. It withholds nothing."""

    def __init__(self, totals, rows, plan, weights):
        self.totals, self.rows, self.plan, self.weights = totals, rows, plan, weights
        self.students = sum(next(iter(totals.values())).values())
        self.minimum = plan["min_respondents"]
        self.cap = Fraction(str(plan["cap"]))
        self.floor = Fraction(str(plan.get("floor", 0.01)))
        self.groups, self.category_of = {}, {}
        for variable, names in totals.items():
            self.add_variable(variable, names)
        for trait in plan.get("traits", []):
            self.add_variable(**trait)

    def add_variable(self, column, categories, blank=None):
        cells = self.category_of[column] = [row[column] or blank for row in self.rows]
        paths = self.plan["merges"].get(column, {})
        self.groups[column] = merge(categories, cells, paths, self.plan["thin_below"])

    def people_in(self, variable, members):
        people = zip(self.rows, self.weights, self.category_of[variable])
        return [(row, weight) for row, weight, category in people if category in members]

    def enrolled_in(self, variable, members):
        return sum(self.totals[variable][name] for name in members)

    def weighted_in(self, variable, members):
        total = sum(weight for _, weight in self.people_in(variable, members))
        return math.floor(total * Fraction(self.students, len(self.rows)) + Fraction(1, 2))

    def obstacle(self, variable, members):
        """Why no weights could match this group's total, or None if some could."""
        count = len(self.people_in(variable, members))
        needed = Fraction(self.enrolled_in(variable, members) * len(self.rows), self.students)
        if needed > count * self.cap:
            return "too few respondents to reach it under the cap" if count else "nobody responded"
        if needed < count * self.floor:
            return "too many respondents to reach it above the floor"
        return None

    def textbook_weights(self):
        """Rakes with no limits, and returns None if that doesn't soon settle."""
        targets = []
        for variable in self.totals:
            for members in self.groups[variable]:
                people = [at for at, row in enumerate(self.rows) if row[variable] in members]
                total = self.enrolled_in(variable, members) * len(self.rows) / self.students
                if people:
                    targets.append((people, total))
        weights = [1.0] * len(self.rows)
        for _ in range(50):
            change = 0
            for people, total in targets:
                factor = total / math.fsum(weights[at] for at in people)
                change = max(change, abs(factor - 1))
                for at in people:
                    weights[at] *= factor
            if change < 1e-11:
                return weights
        return None

    def labels(self, by):
        parts = by if is_crossed(by) else [by]
        names = [[" + ".join(members) for members in self.groups[part]] for part in parts]
        return [f"{' × '.join(parts)}: {' × '.join(cell)}" for cell in itertools.product(*names)]

    def group_of(self, column, by):
        """The position of the group of everyone who answered."""
        if is_crossed(by):
            cells = list(itertools.product(*(range(len(self.groups[part])) for part in by)))
            first, second = (self.group_of(column, part) for part in by)
            return [cells.index(cell) for cell in zip(first, second)]
        position = {name: at for at, group in enumerate(self.groups[by]) for name in group}
        people = zip(self.rows, self.category_of[by])
        return [position[category] for row, category in people if row[column]]

    def in_subtotal(self, column, subtotal):
        """For everyone who answered, whether their own category is one of the subtotal's."""
        people = zip(self.rows, self.category_of[subtotal["of"]])
        return [category in subtotal["categories"] for row, category in people if row[column]]


class Above:
    """What has been printed of one column: its breakdowns, and each variable's subtotals."""

    def __init__(self):
        self.breakdowns, self.subtotals = [], {}

    def pieces(self, but=None):
        return [pieces(subtotals) for of, subtotals in self.subtotals.items() if of != but]


class ExpectedReport:
    """The report that a survey should have. A line is a list of its cells.

    `weights_after` gives the program's weights after some number of rounds.
    """

    def __init__(self, survey, weights_after):
        self.survey, self.weights_after = survey, weights_after
        self.plan, self.minimum = survey.plan, survey.minimum
        self.turns = set()  # What settling the breakdowns took.

    def summary_lines(self):
        weights, cap, floor = self.survey.weights, self.survey.cap, self.survey.floor
        size = effective_size(weights)
        return heading("Weighting") + [
            ["Students enrolled", f"{self.survey.students:,}"],
            ["Respondents", f"{len(weights):,}"],
            ["Effective sample size", Rounded(size, 1)],
            ["Design effect", Rounded(len(weights) / size, 2)],
            ["Smallest weight", f"{math.floor(min(weights) * 1000) / 1000:.3f}"],
            ["Largest weight", f"{math.floor(max(weights) * 1000) / 1000:.3f}"],
            [f"Weights at the cap of {float(cap):g}", f"{weights.count(cap):,}"],
            [f"Weights at the floor of {float(floor):g}", f"{weights.count(floor):,}"],
        ]

    def stopped_lines(self, printed):
        """What follows the unmatched totals, if there are any."""
        weights, rounds = self.survey.weights, self.plan.get("max_rounds", 10_000)
        line = [STOPPED.format(rounds, "" if rounds == 1 else "s")]
        if rounds == 1:
            return [line] if set(weights) != {1} else []
        if self.weights_after(rounds - 1) != weights:
            return [line]
        # A move may be too small to show in nine places, but then it shows over more rounds.
        return [line] if line in printed and self.weights_after(rounds // 2) != weights else []

    def totals_lines(self, printed):
        lines, misses = [["Variable", "Category", "Respondents", "Enrolled", "Weighted"]], []
        for variable in self.survey.totals:
            groups = self.survey.groups[variable]
            for members in groups:
                name, enrolled = " + ".join(members), self.survey.enrolled_in(variable, members)
                inside = self.survey.people_in(variable, members)
                weighted = self.survey.weighted_in(variable, members)
                line = [variable if members == groups[0] else "", name]
                if len(inside) < self.minimum:
                    line += [f"under {self.minimum}", f"{enrolled:,}", "withheld"]
                    gap = ""
                else:
                    line += [f"{len(inside):,}", f"{enrolled:,}", f"{weighted:,}"]
                    off = abs(weighted - enrolled)
                    side = "short" if weighted < enrolled else "over"
                    gap = f" is {off:,} {'student' if off == 1 else 'students'} {side}"
                remarks = []
                if len(members) > 1:
                    remarks.append("merged")
                if len(inside) < self.plan["thin_below"]:
                    remarks.append("thin, with no path left")
                if weighted != enrolled:
                    remarks.append("unmatched")
                    reason = self.survey.obstacle(variable, members) or CONFLICT
                    misses.append([f'{variable} "{name}"{gap}: {reason}'])
                lines.append(line + ["; ".join(remarks)] if remarks else line)
        if misses:
            misses += self.stopped_lines(printed)
        return heading("Totals") + lines + heading("Unmatched totals") + (misses or [["None."]])

    def withheld_alone(self, counts):
        """The positions of the groups to withhold, given how many answered in each."""
        small = [at for at, count in enumerate(counts) if count < self.minimum]
        others = [at for at in range(len(counts)) if at not in small]
        if others and 0 < sum(counts[at] for at in small) < self.minimum:
            return small + [min(others, key=lambda at: counts[at])]
        return small

    def settle(self, column, by, earlier, listed):
        """The positions of the groups to withhold.

        Adds the breakdown to the column's `earlier`. `listed` has the question's plain ones.
        """
        group_of = self.survey.group_of(column, by)
        counts = [group_of.count(at) for at in range(len(self.survey.labels(by)))]
        small = [at for at, count in enumerate(counts) if count < self.minimum]
        alone, extra = small if is_crossed(by) else self.withheld_alone(counts), []

        def reveals(groups):
            breakdown = pooled(group_of, alone + groups)
            if any(clash(breakdown, other, self.minimum) for other in earlier.breakdowns):
                return "clash"
            if any(clash(breakdown, other, self.minimum) for other in earlier.pieces()):
                return "clash with pieces"
            if is_crossed(by) and leaks(breakdown, listed[by[0]], listed[by[1]], self.minimum):
                return "leak"
            return None

        printed = [at for at in range(len(counts)) if at not in alone]
        while printed and (reason := reveals(extra)):
            extra.append(min(printed, key=lambda at: (counts[at], at)))
            printed.remove(extra[-1])
            self.turns.add(f"withheld for a {reason}")
        for group in extra[::-1]:
            if not reveals([at for at in extra if at != group]):
                extra.remove(group)
                self.turns.add("printed again")
        earlier.breakdowns.append(pooled(group_of, alone + extra))
        if not is_crossed(by):
            listed[by] = earlier.breakdowns[-1]
        return alone + extra

    def settle_subtotal(self, of, is_inside, earlier):
        """Whether to withhold a subtotal. One that's printed is added to the column's `earlier`."""
        if_printed = earlier.subtotals.get(of, []) + [is_inside]
        piece_of = pieces(if_printed)
        if is_inside.count(True) < self.minimum:
            turn = "subtotal of too few"
        elif 0 < is_inside.count(False) < self.minimum:
            turn = "subtotal of all but a few"
        elif min(collections.Counter(piece_of).values()) < self.minimum:
            turn = "subtotal that makes a small piece"
        elif any(clash(piece_of, other, self.minimum) for other in earlier.breakdowns):
            turn = "subtotal that clashes"
        elif any(clash(piece_of, other, self.minimum) for other in earlier.pieces(but=of)):
            turn = "subtotal that clashes with pieces"
        else:
            turn = "subtotal printed"
            earlier.subtotals[of] = if_printed
        self.turns.add(turn)
        return turn != "subtotal printed"

    def question_lines(self, question, earlier):
        column, listed = question["column"], {}
        yield [question.get("title", question["column"])]
        yield ["Group", "Answered", "Effective", "Answer", "Estimate", "Margin"]
        people = zip(self.survey.rows, self.survey.weights)
        everyone = [(row[column], weight) for row, weight in people if row[column]]
        yield from result_lines("All students", question, everyone, len(everyone) < self.minimum)
        for by in question["by"]:
            group_of = self.survey.group_of(column, by)
            withheld = self.settle(column, by, earlier, listed)
            for at, label in enumerate(self.survey.labels(by)):
                replies = [reply for reply, group in zip(everyone, group_of) if group == at]
                yield from result_lines(label, question, replies, at in withheld)
        for subtotal in question.get("subtotals", []):
            label = f"{subtotal['of']} subtotal: {subtotal['name']}"
            is_inside = self.survey.in_subtotal(column, subtotal)
            replies = list(itertools.compress(everyone, is_inside))
            is_withheld = self.settle_subtotal(subtotal["of"], is_inside, earlier)
            yield from result_lines(label, question, replies, is_withheld)

    def lines(self, printed):
        lines = self.summary_lines() + self.totals_lines(printed)
        if self.plan["questions"]:
            lines += heading("Results")
            lines += [[line] for line in LEGEND.format(self.minimum).splitlines()]
        if any(is_crossed(by) for question in self.plan["questions"] for by in question["by"]):
            lines.append([CROSSED_LEGEND])
        earlier = collections.defaultdict(Above)
        for question in self.plan["questions"]:
            lines += self.question_lines(question, earlier[question["column"]])
        return lines


def heading(title):
    return [[title], ["=" * len(title)]]


def result_lines(label, question, replies, is_withheld):
    if is_withheld:
        yield [label, "withheld"]
        return
    weights = [weight for _, weight in replies]
    size = effective_size(weights)
    lead = [label, f"{len(replies):,}", Rounded(size, 1)]
    chosen = collections.Counter()
    for (answer, weight), count in collections.Counter(replies).items():
        chosen[answer] += weight * count
    for answer in question["answers"]:
        share = chosen[answer] / sum(chosen.values())
        tenths = math.floor(1000 * share + Fraction(1, 2))
        margin = wilson_margin(float(share), size)
        yield lead + [answer, f"{tenths // 10}.{tenths % 10}%", Rounded(100 * margin, 1, "±{}")]
        lead = [""]
