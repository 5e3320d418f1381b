// The office's plan, which says how to weight the survey and what may be published.
import json { Json }
import unicode
import ./breakdowns { Breakdown, Parts, Subtotal }
import ./enrollment { Category, Enrollment, Variable }
import ./input { Problem }
import ./merging { Paths }
import ./raking { Limits, Weight }

pub type Minimum = Int where it >= 1, "must be at least 1"

// Weights average 1, so no weights could keep to a cap below that or a floor above it.
type Cap = Weight where it >= 1, "must be at least 1"
type Floor = Weight where 0 < it <= 1, "must be above 0 and at most 1"

// Only the listed answers are accepted, so that nobody's own words can end up in the report.
// `breakdowns` has those of the question's `by`, and then its subtotals.
pub data Question {
  column: Text,
  title: Text,
  answers: List<Text>,
  breakdowns: List<Breakdown> = [],
}

// `paths` has an entry for each of the enrollment's variables, and then for each trait.
pub data Plan {
  limits: Limits,
  min_respondents: Minimum,
  thin_below: Minimum,
  traits: List<Variable>,
  paths: List<Paths>,
  questions: List<Question>,
}

// The plan as it's written, with names in place of positions.
data PlanFile is Json {
  cap: Cap,
  floor: Floor = 0.01,
  max_rounds: Minimum = raking.default_max_rounds,
  min_respondents: Minimum,
  thin_below: Minimum,
  traits: List<TraitEntry> = [],
  merges: Merges = Map(),
  questions: List<QuestionEntry> = [],
}

data TraitEntry is Json { column: Name, categories: List<Name>, blank: Text? }

// For each variable, the category that each of its categories may be merged into.
type Merges = Map<Text, Map<Text, Text>>

data QuestionEntry is Json {
  column: Name,
  title: Name?,
  answers: List<Name>,
  by: List<ByEntry> = [],
  subtotals: List<SubtotalEntry> = [],
}

// `of` and `categories` are checked later, so that a refusal can give the subtotal's name.
data SubtotalEntry is Json { name: Name, of: Text, categories: List<Text> = [] }

// A list may hold anything here, so that `read_parts` can say what's wrong with it.
type ByEntry = plain(Text) | crossed(List<json.Tree>)

ByEntry is Json { tag = :untagged }

// A cell loses the spaces around it, so a name that had them would never match.
type Name = Text
  where not it.is_empty() and unicode.trim(it) == it, "can't be blank or have spaces around it"

// Whether every step of every variable's paths is one that the office wrote under that variable.
spec fn allows_only_listed(paths: [Paths], merges: Merges, variables: [Variable]) -> Bool {
  paths.size == variables.size and every at, variable in variables {
    if merges.get(variable.name) is some(steps) {
      allows_only(paths[at], variable, steps)
    } else {
      every step in paths[at].next { step is none }
    }
  }
}

spec fn allows_only(paths: Paths, variable: Variable, steps: Map<Text, Text>) -> Bool {
  paths.next.size == variable.categories.size and every from, step in paths.next {
    if step is some(into) {
      steps.get(variable.categories[from].name) == variable.categories[into].name
    }
  }
}

// Whether every merge that the office wrote is a step of its variable's paths.
spec fn allows_all_listed(paths: [Paths], merges: Merges, variables: [Variable]) -> Bool {
  every name, steps in merges {
    enrollment.find(variables, name) is some(at)
      and at < paths.size
      and allows_all(paths[at], variables[at], steps)
  }
}

spec fn allows_all(paths: Paths, variable: Variable, steps: Map<Text, Text>) -> Bool {
  every from, into in steps { allows(paths, variable, from, into) }
}

spec fn allows(paths: Paths, variable: Variable, from: Text, into: Text) -> Bool {
  variable.find(from) is some(source)
    and variable.find(into) is some(target)
    and source < paths.next.size
    and paths.next[source] == target
}

// Whether a trait has the entry's column, its categories in their order, and its `blank`.
spec fn describes(entry: TraitEntry, variable: Variable) -> Bool {
  variable.name == entry.column
    and variable.categories.size == entry.categories.size
    and (every at, category in variable.categories { category.name == entry.categories[at] })
    and if variable.blank is some(at) {
      at < variable.categories.size and entry.blank == variable.categories[at].name
    } else {
      entry.blank is none
    }
}

// Whether a question has the entry's column and answers, its `by` and then its subtotals.
spec fn asks(question: Question, entry: QuestionEntry, variables: [Variable]) -> Bool {
  question.column == entry.column
    and question.answers.size == entry.answers.size
    and (every at, answer in question.answers { answer == entry.answers[at] })
    and question.breakdowns.size == entry.by.size + entry.subtotals.size
    and (every at, listed in entry.by { refers_to(listed, question.breakdowns[at], variables) })
    and every at, listed in entry.subtotals {
      question.breakdowns[entry.by.size + at] is :subtotal(subtotal)
        and names_subtotal(listed, subtotal, variables)
    }
}

spec fn refers_to(entry: ByEntry, breakdown: Breakdown, variables: [Variable]) -> Bool {
  match entry {
    :plain(name) => breakdown is :plain(variable) and variables.get(variable)?.name == name
    :crossed(names) => breakdown is :crossed(parts) and names_parts(names, parts, variables)
  }
}

spec fn names_parts(names: [json.Tree], parts: Parts, variables: [Variable]) -> Bool {
  names is [:text(first), :text(second)]
    and variables.get(parts.first)?.name == first
    and variables.get(parts.second)?.name == second
}

spec fn names_subtotal(entry: SubtotalEntry, subtotal: Subtotal, variables: [Variable]) -> Bool {
  variable = variables.get(subtotal.variable) else return false
  subtotal.name == entry.name
    and variable.name == entry.of
    and subtotal.categories.size == entry.categories.size
    and every at, category in subtotal.categories {
      variable.categories.get(category)?.name == entry.categories[at]
    }
}

pub fn parse(text: Str, enrollment: Enrollment) -> Plan {
  // The plan has just the settings, traits, merges and questions that the office wrote.
  claim if succeeds {
    file = json.decode_strict<PlanFile>(text)
    variables = enrollment.variables + result.traits
    result.limits.cap == file.cap
      and result.limits.floor == file.floor
      and result.min_respondents == file.min_respondents
      and result.thin_below == file.thin_below
      and result.traits.size == file.traits.size
      and (every at, variable in result.traits { describes(file.traits[at], variable) })
      and allows_only_listed(result.paths, file.merges, variables)
      and allows_all_listed(result.paths, file.merges, variables)
      and result.questions.size == file.questions.size
      and every at, question in result.questions { asks(question, file.questions[at], variables) }
  }

  // This is strict, so that a misspelled setting isn't ignored.
  file = json.decode_strict<PlanFile>(text) catch e { fail Problem { message: "{e}" } }
  traits = file.traits.map(read_trait)
  variables = enrollment.variables + traits
  for variable in traits {
    if variables.count(other => other.name == variable.name) > 1 {
      fail Problem {
        message: "the trait {variable.name} shares its name with a variable or another trait",
      }
    }
  }

  paths = read_paths(file.merges, variables)
  questions = file.questions.map(entry => read_question(entry, variables))
  Plan {
    limits: Limits { floor: file.floor, cap: file.cap, max_rounds: file.max_rounds },
    min_respondents: file.min_respondents,
    thin_below: file.thin_below,
    traits,
    paths,
    questions,
  }
}

fn read_trait(entry: TraitEntry) -> Variable {
  claim if succeeds { describes(entry, result) }

  names = entry.categories.map(name => Text(name))
  if names.is_empty() { fail Problem { message: "{entry.column} has no categories" } }
  if Set.of(names).size < names.size {
    fail Problem { message: "{entry.column} lists a category twice" }
  }

  categories = names.map(name => Category { name, enrolled: 0 })
  var variable = Variable { name: entry.column, categories, is_trait: true }
  if entry.blank is some(name) {
    variable.blank = variable.find(name)
      else fail Problem { message: "the blank for {variable.unlisted(name)}" }
  }

  variable
}

fn read_question(entry: QuestionEntry, variables: [Variable]) -> Question {
  claim if succeeds { asks(result, entry, variables) }

  answers = entry.answers.map(answer => Text(answer))
  if answers.is_empty() { fail Problem { message: "{entry.column} has no answers" } }
  if Set.of(answers).size < answers.size {
    fail Problem { message: "{entry.column} lists an answer twice" }
  }

  var breakdowns = List<Breakdown>()
  for at, listed in entry.by {
    breakdowns.push(match listed {
      :plain(name) => :plain(find_variable(variables, name))
      :crossed(names) => :crossed(read_parts(names, entry.by[..at], entry.column, variables))
    })
  }

  for listed in entry.subtotals {
    subtotal = read_subtotal(listed, variables) catch e {
      fail Problem { message: "the subtotal \"{listed.name}\" of {entry.column}: {e.message}" }
    }

    breakdowns.push(:subtotal(subtotal))
  }

  Question { column: entry.column, title: entry.title else entry.column, answers, breakdowns }
}

fn read_parts(names: [json.Tree], earlier: [ByEntry], column: Str, variables: [Variable]) -> Parts {
  claim if succeeds { names_parts(names, result, variables) }

  subject = "a crossed breakdown of {column}"
  [:text(first), :text(second)] = names
    else fail Problem { message: "{subject} needs the names of two variables or traits" }
  if first == second {
    fail Problem { message: "{subject} lists \"{first}\" twice" }
  }

  for name in [first, second] {
    if not earlier.has(:plain(name)) {
      fail Problem { message: "{subject} needs \"{name}\" on its own, earlier in the same list" }
    }
  }

  Parts { first: find_variable(variables, first), second: find_variable(variables, second) }
}

fn read_subtotal(entry: SubtotalEntry, variables: [Variable]) -> Subtotal {
  claim if succeeds { names_subtotal(entry, result, variables) }

  variable = find_variable(variables, entry.of)
  categories = entry.categories.map(name => find_category(variables[variable], name))
  if categories.is_empty() { fail Problem { message: "it has no categories" } }
  if Set.of(categories).size < categories.size {
    fail Problem { message: "it lists a category twice" }
  }

  Subtotal { name: entry.name, variable, categories }
}

fn read_paths(merges: Merges, variables: [Variable]) -> List<Paths> {
  claim if succeeds { allows_only_listed(result, merges, variables) }
  claim if succeeds { allows_all_listed(result, merges, variables) }

  var paths = variables.map(variable => Paths.new(variable.categories.size))
  for name, steps in merges {
    invariant every done, listed in merges {
      _rest.has(done)
        or (enrollment.find(variables, done) is some(position)
          and allows_all(paths[position], variables[position], listed))
    }

    at = find_variable(variables, name)
    paths[at] = read_steps(steps, variables[at])
  }

  paths
}

fn read_steps(steps: Map<Text, Text>, variable: Variable) -> Paths {
  claim if succeeds {
    allows_only(result, variable, steps) and allows_all(result, variable, steps)
  }

  var paths = Paths.new(variable.categories.size)
  for from, into in steps {
    invariant every done, target in steps {
      _rest.has(done) or allows(paths, variable, done, target)
    }

    if from == into {
      fail Problem { message: "{variable.name} \"{from}\" is merged into itself" }
    }

    paths.allow(find_category(variable, from), find_category(variable, into))
  }

  paths
}

fn find_variable(variables: [Variable], name: Str) -> Size {
  enrollment.find(variables, name) else fail Problem {
    message: "\"{name}\" isn't a variable in the enrollment totals, or a trait",
  }
}

fn find_category(variable: Variable, name: Str) -> Size {
  variable.find(name) else fail Problem { message: variable.unlisted(name) }
}
