// The office's plan, which says how to weight the survey and what may be published.
import json { Json }
import unicode
import ./enrollment { Enrollment, Variable }
import ./input { Problem }
import ./merging { Paths }
import ./raking { Limits, Weight }

pub type Minimum = Int where it >= 1, "must be at least 1"

// Weights average 1, so no weights could keep to a cap below that or a floor above it.
type Cap = Weight where it >= 1, "must be at least 1"
type Floor = Weight where 0 < it <= 1, "must be above 0 and at most 1"

// Only the listed answers are accepted, so that nobody's own words can end up in the report.
// `by` has the positions of the variables to break the result down by.
pub data Question { column: Text, title: Text, answers: List<Text>, by: List<Size> = [] }

// `paths` has an entry for each variable, in the enrollment's order.
pub data Plan {
  limits: Limits,
  min_respondents: Minimum,
  thin_below: Minimum,
  paths: List<Paths>,
  questions: List<Question>,
}

// The plan as it's written, with names in place of positions.
data PlanFile is Json {
  cap: Cap,
  floor: Floor = 0.01,
  max_rounds: Minimum = raking.default_max_rounds,
  min_respondents: Minimum,
  thin_below: Minimum,
  merges: Map<Text, Map<Text, Text>> = Map(),
  questions: List<QuestionEntry> = [],
}

data QuestionEntry is Json { column: Name, title: Name?, answers: List<Name>, by: List<Text> = [] }

// A cell loses the spaces around it, so a name that had them would never match.
type Name = Text
  where not it.is_empty() and unicode.trim(it) == it, "can't be blank or have spaces around it"

pub fn parse(text: Str, enrollment: Enrollment) -> Plan {
  // This is strict, so that a misspelled setting isn't ignored.
  file = json.decode_strict<PlanFile>(text) catch e { fail Problem { message: "{e}" } }
  Plan {
    limits: Limits { floor: file.floor, cap: file.cap, max_rounds: file.max_rounds },
    min_respondents: file.min_respondents,
    thin_below: file.thin_below,
    paths: read_paths(file.merges, enrollment),
    questions: file.questions.map(entry => read_question(entry, enrollment)),
  }
}

fn read_question(entry: QuestionEntry, enrollment: Enrollment) -> Question {
  answers = entry.answers.map(answer => Text(answer))
  if answers.is_empty() { fail Problem { message: "{entry.column} has no answers" } }
  if Set.of(answers).size < answers.size {
    fail Problem { message: "{entry.column} lists an answer twice" }
  }

  Question {
    column: entry.column,
    title: entry.title else entry.column,
    answers,
    by: entry.by.map(name => find_variable(enrollment, name)),
  }
}

fn read_paths(merges: Map<Text, Map<Text, Text>>, enrollment: Enrollment) -> List<Paths> {
  var paths = enrollment.variables.map(variable => Paths.new(variable.categories.size))
  for name, steps in merges {
    at = find_variable(enrollment, name)
    variable = enrollment.variables[at]
    for from, into in steps {
      if from == into {
        fail Problem { message: "{name} \"{from}\" is merged into itself" }
      }

      paths[at].allow(find_category(variable, from), find_category(variable, into))
    }
  }

  paths
}

fn find_variable(enrollment: Enrollment, name: Str) -> Size {
  enrollment.find(name)
    else fail Problem { message: "\"{name}\" isn't a variable in the enrollment totals" }
}

fn find_category(variable: Variable, name: Str) -> Size {
  variable.find(name)
    else fail Problem { message: "{variable.name} \"{name}\" isn't in the enrollment totals" }
}
