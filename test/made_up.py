"""Makes up the scripts' surveys. A survey is its totals, its rows of responses and its plan."""
import collections
import itertools

ANSWERS = ["Good", "Fair", "Poor", "Yes, often", "No"]
UNIVERSITY = 20_000  # The respondents at a large one.


def shuffled(rng, items):
    return rng.sample(list(items), len(items))


def make_totals(rng, students, shape, closed_rate):
    """Variables share their categories' names, so that a mix-up between them isn't refused."""
    totals = {}
    for variable, count in shape.items():
        names = shuffled(rng, [f"c{at}" for at in range(count)])
        offered = names[:1] + [name for name in names[1:] if rng.random() >= closed_rate]
        totals[variable] = dict.fromkeys(names, 0)
        for name in offered + rng.choices(offered, k=students - len(offered)):
            totals[variable][name] += 1
    return totals


def totals_of(rows, variables):
    """The totals of a campus where every student responded."""
    return {name: collections.Counter(row[name] for row in rows) for name in variables}


def make_paths(rng, names):
    """A chain, a circle, or paths that go anywhere, which can join each other."""
    order = shuffled(rng, names)
    layout = rng.choice(["chain", "circle", "anywhere", "anywhere"])
    if layout == "chain":
        targets = order[1:]
    elif layout == "circle":
        targets = order[1:] + order[:1]
    else:
        targets = rng.choices(order, k=len(order))
    return {name: target for name, target in zip(order, targets) if name != target}


def make_question(rng, column, variables):
    question = {
        "column": column,
        "answers": rng.sample(ANSWERS, rng.randint(1, 4)),
        "by": rng.sample(variables, rng.randint(0, len(variables))),
    }
    if rng.random() < 0.5:
        question["title"] = f"What about {column}?"
    return question


def make_answers(rng, question, size, skip_rate):
    odds = [rng.random() ** 2 for _ in question["answers"]]
    given = rng.choices(question["answers"], odds, k=size)
    return ["" if rng.random() < skip_rate else answer for answer in given]


def to_rows(rng, columns):
    order = shuffled(rng, columns)
    return [dict(zip(order, cells)) for cells in zip(*(columns[name] for name in order))]


def varied_survey(rng):
    """A small survey, in which every part of the plan varies."""
    variables = rng.sample(["year", "college", "load", "campus"], rng.randint(1, 4))
    minimum = rng.choice([1, 2, 5, 10, 10, 25])
    size = minimum + rng.choice([0, rng.randrange(40), rng.randrange(320), rng.randrange(320)])
    totals = make_totals(rng, size * 5 + 10, {name: rng.randint(1, 6) for name in variables}, 0.05)
    scale = rng.choice([1, 1, 30, 50_000])
    for enrolled in totals.values():
        enrolled.update({name: count * scale for name, count in enrolled.items()})

    merged = [name for name in shuffled(rng, variables) if rng.random() < 0.8]
    plan = {
        "cap": rng.choice([1, 1.2, 1.2345, 2, 5, 5, 100]),
        "min_respondents": minimum,
        "thin_below": rng.choice([1, 5, 15, 15, 40]),
        "merges": {name: make_paths(rng, totals[name]) for name in merged},
        "questions": [make_question(rng, f"q{at}", variables) for at in range(rng.randint(0, 4))],
    }
    if rng.random() < 0.6:
        plan["floor"] = rng.choice([0.001, 0.3, 0.5, 0.8765, 1])
    if rng.random() < 0.2:
        plan["max_rounds"] = rng.choice([1, 3])

    columns = {}
    for variable, enrolled in totals.items():
        odds = [count * rng.choice([0.05, 0.3, 1, 1]) for count in enrolled.values()]
        columns[variable] = rng.choices(list(enrolled), odds, k=size)
    if rng.random() < 0.15:
        # Sorted columns nearly duplicate each other, so their totals conflict.
        columns = {variable: sorted(cells) for variable, cells in columns.items()}
    for question in plan["questions"]:
        skip_rate = rng.choice([0, 0.1, 0.1, 0.5, 0.9])
        columns[question["column"]] = make_answers(rng, question, size, skip_rate)
    return totals, to_rows(rng, columns), plan


def campus_survey(rng, size, shape, cap):
    """The usual kind: later categories respond less often, and years merge along a chain."""
    totals = make_totals(rng, size * 5, shape, 0)
    columns = {}
    for variable, enrolled in totals.items():
        odds = [1 - 0.8 * at / len(enrolled) for at in range(len(enrolled))]
        columns[variable] = rng.choices(list(enrolled), odds, k=size)
    question = {"column": "rating", "answers": ANSWERS[:3], "by": list(shape)}
    columns["rating"] = make_answers(rng, question, size, 0.1)
    years = list(totals["year"])
    merges = {"year": dict(zip(years[1:], years))}
    plan = dict(cap=cap, min_respondents=10, thin_below=15, merges=merges, questions=[question])
    return totals, to_rows(rng, columns), plan


def halves_survey(rng):
    """The weights are round, and add up to 80 or 400, so many estimates are exactly halfway."""
    full_time = rng.choice([250, 500, 625])
    totals = {"load": {"Full": full_time, "Part": 1000 - full_time}}
    loads = list(totals["load"]) * rng.choice([40, 200])
    question = {"column": "q", "answers": ANSWERS, "by": ["load"]}
    plan = dict(cap=4, min_respondents=5, thin_below=5, merges={}, questions=[question])
    return totals, [dict(load=load, q=rng.choice(ANSWERS)) for load in loads], plan


def nested_survey(rng):
    """Variables that mostly follow the students' departments, so their breakdowns often clash."""
    minimum = rng.choice([2, 3, 5, 10])
    sizes = [minimum * rng.choice([1, 1, 2, 3]) for _ in range(rng.randint(2, 12))]
    departments = [at for at, size in enumerate(sizes) for _ in range(size)]
    variables = ["year", "college", "load", "campus"][: rng.randint(2, 4)]
    shape = {name: rng.randint(2, 7) for name in variables}
    totals = make_totals(rng, len(departments) * 5, shape, 0)
    columns = {}
    for variable, enrolled in totals.items():
        usual = rng.choices(list(enrolled), k=len(sizes))
        columns[variable] = [usual[department] for department in departments]
        for stray in rng.sample(range(len(departments)), rng.randint(0, minimum + 1)):
            columns[variable][stray] = rng.choice(list(enrolled))

    # A column may be listed twice, and so may a variable.
    questions = []
    for column in ["q0", "q1"]:
        question = make_question(rng, column, variables)
        columns[column] = make_answers(rng, question, len(departments), rng.choice([0, 0, 0.2]))
        for _ in range(rng.randint(1, 3)):
            by = rng.choices(variables, k=rng.randint(1, 3))
            questions.append({**question, "answers": shuffled(rng, question["answers"]), "by": by})
    plan = {
        "cap": 5,
        "max_rounds": 20,
        "min_respondents": minimum,
        "thin_below": rng.choice([1, minimum]),
        "merges": {name: make_paths(rng, totals[name]) for name in variables},
        "questions": shuffled(rng, questions),
    }
    return totals, to_rows(rng, columns), plan


def with_traits(rng, totals, rows, plan):
    """Turns some of a survey's variables into traits, which may have blanks or be asked about."""
    variables = list(totals)
    plan["traits"] = []
    for column in rng.sample(variables, rng.randrange(len(variables))):
        trait = {"column": column, "categories": list(totals.pop(column))}
        plan["traits"].append(trait)
        if rng.random() < 0.5:
            trait["blank"] = rng.choice(trait["categories"])
            for row in rows:
                if row[column] == trait["blank"] and rng.random() < 0.5:
                    row[column] = ""
        if rng.random() < 0.3:
            question = make_question(rng, column, variables)
            plan["questions"].append({**question, "answers": shuffled(rng, trait["categories"])})
    return totals, rows, plan


def with_subtotals(rng, totals, rows, plan, most=3):
    """Gives the questions subtotals, of any categories of any variable or trait."""
    names = {**totals, **{trait["column"]: trait["categories"] for trait in plan["traits"]}}
    for question in plan["questions"]:
        question["subtotals"] = []
        for at, of in enumerate(rng.choices(list(names), k=rng.randint(0, most))):
            categories = rng.sample(list(names[of]), rng.randint(1, len(names[of])))
            question["subtotals"].append({"name": f"s{at}", "of": of, "categories": categories})
    return totals, rows, plan


def crossed_survey(rng):
    """Many cells are near the minimum, and the small ones often come in blocks, which can leak."""
    minimum = rng.choice([1, 3, 5, 5, 10])
    shape = {name: rng.choice([2, 3, 4, 4, 4, 5]) for name in ["year", "college"]}
    shape["load"] = rng.randint(1, 2)
    totals = make_totals(rng, 1000, shape, 0)
    has_blocks, rows = rng.random() < 0.7, []
    for row, year in enumerate(totals["year"]):
        for column, college in enumerate(totals["college"]):
            if rng.random() < 0.15:
                size = rng.randrange(minimum)
            elif has_blocks and row % 2 == column % 2:
                size = minimum - 1
            else:
                size = rng.randint(minimum, 3 * minimum)
            odds = [rng.random() ** 3 for _ in totals["load"]]
            loads = rng.choices(list(totals["load"]), odds, k=size)
            rows += [dict(year=year, college=college, load=load) for load in loads]
    if len(rows) < minimum:
        return crossed_survey(rng)

    questions = []
    for column in ["q0", "q1"]:
        question = make_question(rng, column, [])
        answers = make_answers(rng, question, len(rows), rng.choice([0, 0, 0.1, 0.9]))
        for row, answer in zip(rows, answers):
            row[column] = answer
        pairs = [["year", "college"], ["load", rng.choice(["year", "college"])]]
        for pair in pairs[: rng.randint(1, 2)]:
            before, after = (rng.sample(list(shape), rng.randint(0, 1)) for _ in range(2))
            by = shuffled(rng, before + pair) + [shuffled(rng, pair)] + after
            questions.append({**question, "by": by})
    plan = {
        "cap": 5,
        "max_rounds": 1,
        "min_respondents": minimum,
        "thin_below": rng.choice([1, 1, 4 * minimum]),
        "merges": {name: make_paths(rng, totals[name]) for name in shape},
        "questions": shuffled(rng, questions),
    }
    return totals, rows, plan


def university_survey(rng, traits, by, questions):
    """`traits` has, for each, its number of categories and the position of every respondent's."""
    years = [f"y{at}" for at in range(5)]
    columns = {"year": rng.choices(years, k=UNIVERSITY)}
    plan = dict(cap=4, min_respondents=10, thin_below=10, traits=[], questions=[])
    for column, (count, positions) in traits.items():
        columns[column] = [f"c{at}" for at in positions]
        plan["traits"].append(dict(column=column, categories=[f"c{at}" for at in range(count)]))
    for at in range(questions):
        columns[f"q{at}"] = rng.choices(["Yes", "No", ""], [6, 3, 1], k=UNIVERSITY)
        plan["questions"].append(dict(column=f"q{at}", answers=["Yes", "No"], by=by))
    return {"year": dict.fromkeys(years, 10_000)}, to_rows(rng, columns), plan


def majors_survey(rng, majors, ethnicities, questions):
    """Each question crosses the majors with the years, and then with the ethnicities."""
    shape = {"major": majors, "ethnicity": ethnicities}
    traits = {name: (size, rng.choices(range(size), k=UNIVERSITY)) for name, size in shape.items()}
    by = ["major", "year", "ethnicity", ["major", "year"], ["major", "ethnicity"]]
    return university_survey(rng, traits, by, questions)


def schools_survey(rng, districts, schools_in_each, questions):
    """Later schools are smaller, and 1% of respondents give a random district."""
    count = districts * schools_in_each
    schools = rng.choices(range(count), [1 / (at + 5) for at in range(count)], k=UNIVERSITY)
    given = [
        rng.randrange(districts) if rng.random() < 0.01 else school // schools_in_each
        for school in schools
    ]
    traits = {"district": (districts, given), "school": (count, schools)}
    return university_survey(rng, traits, list(traits), questions)


def sixty_categories_survey(layout):
    """There are 60 years and 60 colleges. The two largest of each differ by one student.

    The 58 smaller colleges are safe, if only just. Each shares its students with two years in a
    "ring", and with 58 in a "grid".
    """
    smaller = {
        "ring": [(at, (at + step) % 58) for at in range(58) for step in (0, 1)] * 29,
        "grid": list(itertools.product(range(58), repeat=2)),
    }
    cells = smaller[layout] + [(58, 58), (59, 59)] * 100 + [(58, 59)]
    rows = [dict(year=f"c{year}", college=f"c{college}", q="No") for year, college in cells]
    question = {"column": "q", "answers": ["Yes", "No"], "by": ["year", "college"]}
    plan = dict(cap=4, min_respondents=58, thin_below=1, questions=[question])
    return totals_of(rows, question["by"]), rows, plan


def three_hundred_cells_survey():
    """Ten questions cross 60 colleges with 5 years.

    One student has a cell alone, in the college whose other cells are the largest.
    """
    cells = list(itertools.product(range(59), range(5))) * 65
    cells += [(59, year) for year in range(4)] * 206 + [(59, 4)]
    answers = {f"q{at}": "No" for at in range(10)}
    rows = [dict(answers, college=f"c{college}", year=f"c{year}") for college, year in cells]
    assert len(rows) == UNIVERSITY
    parts = ["college", "year"]
    questions = [dict(column=name, answers=["Yes", "No"], by=parts + [parts]) for name in answers]
    plan = dict(cap=4, min_respondents=5, thin_below=1, questions=questions)
    return totals_of(rows, parts), rows, plan
