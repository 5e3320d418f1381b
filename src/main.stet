// The command line. This is the only module that reads or writes anything.
import cli
import io
import system
import ./enrollment
import ./input { Problem }
import ./plan { Plan }
import ./raking { Weight }
import ./report
import ./responses { Respondent }
import ./survey { Survey }

// Weights survey responses to match enrollment totals, and prints the results.
data Options {
  responses: cli.File,  // the survey responses, as CSV
  totals: cli.File,     // the enrollment totals, as CSV
  plan: cli.File,       // the cap, the minimum, the merges and the questions, as JSON
  weights: cli.File?,   // also save each respondent's weight here, as CSV
}

Options is cli.Cli {
  responses as "RESPONSES"
  totals as "--totals FILE"
  plan as "--plan FILE"
  weights as "--weights FILE"
}

type Failure = invalid_input(Text) | bad_argument(Text) | write_failed(Text)

// The survey is weighed from just what was read.
claim before survey.weigh(enrolled, _, _) {
  last enrollment.parse returned parsed and identical(parsed, enrolled)
}

claim before survey.weigh(enrolled, planned, _) {
  last plan.parse(_, known) returned parsed
    and identical(known, enrolled)
    and identical(parsed, planned)
}

claim before survey.weigh(enrolled, planned, respondents) {
  last responses.parse(_, known, traits, asked) returned parsed
    and identical(known, enrolled)
    and traits == planned.traits
    and asked == planned.questions
    and parsed == respondents
}

// What's printed or saved comes from `survey.weigh` unchanged, so its claims hold of that too.
claim before report.render(shown, settings) {
  last survey.weigh(_, planned, _) returned weighted
    and identical(shown, weighted)
    and identical(settings, planned)
}

claim before save_weights(_, rows, weights) {
  last survey.weigh(_, _, respondents) returned weighted
    and rows == respondents
    and weights == weighted.weights
}

claim never uses Stdout except [print_report, save_weights, cli.read, cli.report]

fn load<T: Owned>(file: cli.File, parse: fn(Str) -> T fails Problem) -> T {
  text = io.read_text(file.path()) catch e { fail Failure.bad_argument("{e.unquoted()}") }
  parse(text) catch e { fail Failure.invalid_input("{file.text()}: {e.message}") }
}

fn refuse_to_overwrite(output: cli.File, source: cli.File) {
  is_same = io.is_same_file(output.path(), source.path()) catch e {
    fail Failure.bad_argument("{e.unquoted()}")
  }

  if is_same {
    fail Failure.bad_argument("--weights would overwrite {source.text()}")
  }
}

fn save_weights(file: cli.File, respondents: [Respondent], weights: [Weight]) {
  io.save_or_print(file.path(), add => {
    add("row,weight\n")
    for at, respondent in respondents { add("{respondent.row},{weights[at]}\n") }
  }) catch e {
    fail Failure.write_failed("the weights weren't saved: {e.unquoted()}")
  }
}

fn print_report(weighted: Survey, planned: Plan) {
  output = report.render(weighted, planned)
  io.with_stdout(add => add(output)) catch e {
    fail Failure.write_failed("the report is incomplete: {e.text()}")
  }
}

fn run(options: Options) {
  if options.weights is some(file) {
    refuse_to_overwrite(file, options.responses)
    refuse_to_overwrite(file, options.totals)
    refuse_to_overwrite(file, options.plan)
  }

  enrolled = load(options.totals, text => enrollment.parse(text))
  planned = load(options.plan, text => plan.parse(text, enrolled))
  respondents = load(options.responses, text => {
    responses.parse(text, enrolled, planned.traits, planned.questions)
  })

  weighted = survey.weigh(enrolled, planned, respondents) catch wrong_size {
    match wrong_size {
      :too_few_respondents => {
        minimum = planned.min_respondents.with_noun("respondent")
        fail Failure.invalid_input("nothing can be published with fewer than {minimum}")
      }
      :too_many_respondents => {
        responded = respondents.size.with_noun("respondent")
        students = enrolled.students.with_noun("enrolled student")
        fail Failure.invalid_input("{responded} can't come from {students}")
      }
    }
  }

  if options.weights is some(file) { save_weights(file, respondents, weighted.weights) }
  print_report(weighted, planned)
}

// Prints the message on standard error, with any control characters escaped, and returns the code.
fn report_error(exit_code: u8, message: Str) -> u8 {
  io.report(exit_code, "weigh: {system.unquoted_line(message)}")
}

fn main() -> u8 {
  options = cli.read<Options>("weigh") catch e { return cli.report(e) }
  run(options) catch failure {
    return match failure {
      :invalid_input(message) => report_error(1, message)
      :bad_argument(message) => report_error(2, message)
      :write_failed(message) => report_error(3, message)
    }
  }

  0
}
