// The command line. This is the only module that reads or writes anything.
import cli
import io
import system
import ./enrollment
import ./input { Problem }
import ./plan
import ./report
import ./responses
import ./survey

// Weights survey responses to match enrollment totals, and prints the results.
data Options {
  responses: cli.File,  // the survey responses, as CSV
  totals: cli.File,     // the enrollment totals, as CSV
  plan: cli.File,       // the cap, the minimum, the merges and the questions, as JSON
}

Options is cli.Cli {
  responses as "RESPONSES", totals as "--totals FILE", plan as "--plan FILE"
}

type Failure = invalid_input(Text) | read_failed(Text) | write_failed(Text)

fn load<T: Owned>(file: cli.File, parse: fn(Str) -> T fails Problem) -> T {
  text = io.read_text(file.path()) catch e { fail Failure.read_failed("{e.unquoted()}") }
  parse(text) catch e { fail Failure.invalid_input("{file.text()}: {e.message}") }
}

fn run(options: Options) {
  enrolled = load(options.totals, text => enrollment.parse(text))
  planned = load(options.plan, text => plan.parse(text, enrolled))
  respondents = load(options.responses, text => responses.parse(text, enrolled, planned.questions))
  weighted = survey.weigh(enrolled, planned, respondents) catch survey.TooFewRespondents(_) {
    minimum = planned.min_respondents.with_noun("respondent")
    fail Failure.invalid_input("nothing can be published with fewer than {minimum}")
  }

  output = report.render(weighted, planned)
  io.with_stdout(add => add(output)) catch e {
    fail Failure.write_failed("the report is incomplete: {e.text()}")
  }
}

// Prints the message on standard error, with any control characters escaped, and returns the code.
fn report_error(exit_code: u8, message: Str) -> u8 {
  io.report(exit_code, "weigh: {system.unquoted_line(message)}")
}

fn main() -> u8 {
  options = cli.read<Options>("weigh") catch e { return cli.report(e) }
  run(options) catch failure {
    return match failure {
      :invalid_input(message) => report_error(1, message)
      :read_failed(message) => report_error(2, message)
      :write_failed(message) => report_error(3, message)
    }
  }

  0
}
