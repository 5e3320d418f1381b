// The office's plan, which says how to weight the survey and what may be published.
import json { Json }
import unicode
import ./enrollment { Enrollment, Variable }
import ./input { Problem }
import ./merging { Paths }
import ./raking { Limits, Weight }

pub type Minimum = Int where it >= 1, "must be at least 1"

// Weights average 1, so no weights could keep to a cap below that or a floor above it.
type Cap = Weight where it >= 1, "must be at least 1"
type Floor = Weight where 0 < it <= 1, "must be above 0 and at most 1"

// Only the listed answers are accepted, so that nobody's own words can end up in the report.
// `by` has the positions of the variables to break the result down by.
pub data Question { column: Text, title: Text, answers: List<Text>, by: List<Size> = [] }

// `paths` has an entry for each variable, in the enrollment's order.
pub data Plan {
  limits: Limits,
  min_respondents: Minimum,
  thin_below: Minimum,
  paths: List<Paths>,
  questions: List<Question>,
}

// The plan as it's written, with names in place of positions.
data PlanFile is Json {
  cap: Cap,
  floor: Floor = 0.01,
  max_rounds: Minimum = raking.default_max_rounds,
  min_respondents: Minimum,
  thin_below: Minimum,
  merges: Merges = Map(),
  questions: List<QuestionEntry> = [],
}

// For each variable, the category that each of its categories may be merged into.
type Merges = Map<Text, Map<Text, Text>>

data QuestionEntry is Json { column: Name, title: Name?, answers: List<Name>, by: List<Text> = [] }

// A cell loses the spaces around it, so a name that had them would never match.
type Name = Text
  where not it.is_empty() and unicode.trim(it) == it, "can't be blank or have spaces around it"

// Whether every step of every variable's paths is one that the office wrote under that variable.
spec fn allows_only_listed(paths: [Paths], merges: Merges, enrollment: Enrollment) -> Bool {
  paths.size == enrollment.variables.size and every at, variable in enrollment.variables {
    if merges.get(variable.name) is some(steps) {
      allows_only(paths[at], variable, steps)
    } else {
      every step in paths[at].next { step is none }
    }
  }
}

spec fn allows_only(paths: Paths, variable: Variable, steps: Map<Text, Text>) -> Bool {
  paths.next.size == variable.categories.size and every from, step in paths.next {
    if step is some(into) {
      steps.get(variable.categories[from].name) == variable.categories[into].name
    }
  }
}

// Whether every merge that the office wrote is a step of its variable's paths.
spec fn allows_all_listed(paths: [Paths], merges: Merges, enrollment: Enrollment) -> Bool {
  every name, steps in merges {
    enrollment.find(name) is some(at)
      and at < paths.size
      and allows_all(paths[at], enrollment.variables[at], steps)
  }
}

spec fn allows_all(paths: Paths, variable: Variable, steps: Map<Text, Text>) -> Bool {
  every from, into in steps { allows(paths, variable, from, into) }
}

spec fn allows(paths: Paths, variable: Variable, from: Text, into: Text) -> Bool {
  variable.find(from) is some(source)
    and variable.find(into) is some(target)
    and source < paths.next.size
    and paths.next[source] == target
}

// Whether a question has the entry's column and answers, and the variables that it names.
spec fn asks(question: Question, entry: QuestionEntry, enrollment: Enrollment) -> Bool {
  question.column == entry.column
    and question.answers.size == entry.answers.size
    and (every at, answer in question.answers { answer == entry.answers[at] })
    and question.by.size == entry.by.size
    and every at, position in question.by {
      enrollment.variables.get(position)?.name == entry.by[at]
    }
}

pub fn parse(text: Str, enrollment: Enrollment) -> Plan {
  // The plan has just the settings, merges and questions that the office wrote.
  claim if succeeds {
    file = json.decode_strict<PlanFile>(text)
    result.limits.cap == file.cap
      and result.limits.floor == file.floor
      and result.min_respondents == file.min_respondents
      and result.thin_below == file.thin_below
      and allows_only_listed(result.paths, file.merges, enrollment)
      and allows_all_listed(result.paths, file.merges, enrollment)
      and result.questions.size == file.questions.size
      and every at, question in result.questions { asks(question, file.questions[at], enrollment) }
  }

  // This is strict, so that a misspelled setting isn't ignored.
  file = json.decode_strict<PlanFile>(text) catch e { fail Problem { message: "{e}" } }
  Plan {
    limits: Limits { floor: file.floor, cap: file.cap, max_rounds: file.max_rounds },
    min_respondents: file.min_respondents,
    thin_below: file.thin_below,
    paths: read_paths(file.merges, enrollment),
    questions: file.questions.map(entry => read_question(entry, enrollment)),
  }
}

fn read_question(entry: QuestionEntry, enrollment: Enrollment) -> Question {
  claim if succeeds { asks(result, entry, enrollment) }

  answers = entry.answers.map(answer => Text(answer))
  if answers.is_empty() { fail Problem { message: "{entry.column} has no answers" } }
  if Set.of(answers).size < answers.size {
    fail Problem { message: "{entry.column} lists an answer twice" }
  }

  Question {
    column: entry.column,
    title: entry.title else entry.column,
    answers,
    by: entry.by.map(name => find_variable(enrollment, name)),
  }
}

fn read_paths(merges: Merges, enrollment: Enrollment) -> List<Paths> {
  claim if succeeds { allows_only_listed(result, merges, enrollment) }
  claim if succeeds { allows_all_listed(result, merges, enrollment) }

  var paths = enrollment.variables.map(variable => Paths.new(variable.categories.size))
  for name, steps in merges {
    invariant every done, listed in merges {
      _rest.has(done)
        or (enrollment.find(done) is some(position)
          and allows_all(paths[position], enrollment.variables[position], listed))
    }

    at = find_variable(enrollment, name)
    paths[at] = read_steps(steps, enrollment.variables[at])
  }

  paths
}

fn read_steps(steps: Map<Text, Text>, variable: Variable) -> Paths {
  claim if succeeds {
    allows_only(result, variable, steps) and allows_all(result, variable, steps)
  }

  var paths = Paths.new(variable.categories.size)
  for from, into in steps {
    invariant every done, target in steps {
      _rest.has(done) or allows(paths, variable, done, target)
    }

    if from == into {
      fail Problem { message: "{variable.name} \"{from}\" is merged into itself" }
    }

    paths.allow(find_category(variable, from), find_category(variable, into))
  }

  paths
}

fn find_variable(enrollment: Enrollment, name: Str) -> Size {
  enrollment.find(name)
    else fail Problem { message: "\"{name}\" isn't a variable in the enrollment totals" }
}

fn find_category(variable: Variable, name: Str) -> Size {
  variable.find(name)
    else fail Problem { message: "{variable.name} \"{name}\" isn't in the enrollment totals" }
}
