// The office's plan, which says how to weight the survey and what may be published.
import json { Json }
import ./enrollment { Enrollment, Variable }
import ./input { Problem }
import ./merging { Paths }

pub type Minimum = Int where it >= 1, "must be at least 1"

// `paths` has an entry for each variable, in the enrollment's order.
pub data Plan { min_respondents: Minimum, thin_below: Minimum, paths: List<Paths> }

// The plan as it's written, with names in place of positions.
data PlanFile is Json {
  min_respondents: Minimum,
  thin_below: Minimum,
  merges: Map<Text, Map<Text, Text>> = Map(),
}

pub fn parse(text: Str, enrollment: Enrollment) -> Plan {
  // This is strict, so that a misspelled setting isn't ignored.
  file = json.decode_strict<PlanFile>(text) catch e { fail Problem { message: "{e}" } }
  Plan {
    min_respondents: file.min_respondents,
    thin_below: file.thin_below,
    paths: read_paths(file.merges, enrollment),
  }
}

fn read_paths(merges: Map<Text, Map<Text, Text>>, enrollment: Enrollment) -> List<Paths> {
  var paths = enrollment.variables.map(variable => Paths.new(variable.categories.size))
  for name, steps in merges {
    at = find_variable(enrollment, name)
    variable = enrollment.variables[at]
    for from, into in steps {
      if from == into {
        fail Problem { message: "{name} \"{from}\" is merged into itself" }
      }

      paths[at].allow(find_category(variable, from), find_category(variable, into))
    }
  }

  paths
}

fn find_variable(enrollment: Enrollment, name: Str) -> Size {
  enrollment.find(name)
    else fail Problem { message: "\"{name}\" isn't a variable in the enrollment totals" }
}

fn find_category(variable: Variable, name: Str) -> Size {
  variable.find(name)
    else fail Problem { message: "{variable.name} \"{name}\" isn't in the enrollment totals" }
}
