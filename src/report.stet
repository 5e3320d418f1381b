// Lays out the printed report. It's never given anyone's answers.
import printf
import unicode
import ./estimates
import ./groups { Grouping }
import ./plan { Plan, Question }
import ./raking { Limits, Weight }
import ./results { Figures, Results }
import ./survey { Survey }
import ./totals { Total }

type ShownWeight = Decimal(3)

pub fn render(survey: Survey, plan: Plan) -> Text {
  var sections: List<Text> = [
    summary(survey, plan.limits),
    totals_table(survey, plan),
    unmatched(survey, plan.limits),
  ]
  if not plan.questions.is_empty() { sections.push(legend(plan)) }
  for at, question in plan.questions {
    sections.push(results_table(question, survey.results[at], survey.groupings))
  }

  sections.join("\n")
}

fn heading(title: Str) -> Text { "{title}\n{"=".repeat(title.size)}\n" }

fn summary(survey: Survey, limits: Limits) -> Text {
  weights = survey.weights
  effective = estimates.effective_size(weights)
  smallest = weights.min() else panic("a survey has respondents")
  largest = weights.max() else panic("a survey has respondents")
  at_cap = weights.count(weight => weight == limits.cap)
  at_floor = weights.count(weight => weight == limits.floor)
  rows: List<List<Text>> = [
    ["Students enrolled", survey.students.with_commas()],
    ["Respondents", weights.size.with_commas()],
    ["Effective sample size", format_size(effective)],
    ["Design effect", (F64(weights.size) / effective).to_fixed(2)],
    ["Smallest weight", format_weight(smallest)],
    ["Largest weight", format_weight(largest)],
    ["Weights at the cap of {format_limit(limits.cap)}", at_cap.with_commas()],
    ["Weights at the floor of {format_limit(limits.floor)}", at_floor.with_commas()],
  ]
  heading("Weighting") + unicode.format_table(rows, [:left, :right])
}

fn format_size(effective: F64) -> Text { effective.to_fixed(1).with_commas() }

// This rounds down, so that a weight at the cap is never shown as above it.
fn format_weight(weight: Weight) -> Text {
  (ShownWeight.from_decimal(weight, :down) else panic("fewer places always fit")).text()
}

fn format_limit(limit: Weight) -> Text { limit.text().without_trailing_zeros() }

fn totals_table(survey: Survey, plan: Plan) -> Text {
  var rows: List<List<Text>> = [["Variable", "Category", "Respondents", "Enrolled", "Weighted"]]
  for at, compared in survey.totals {
    grouping = survey.groupings[at]
    for position, total in compared {
      group = grouping.groups[position]
      var remarks = List<Text>()
      if group.members.size > 1 { remarks.push("merged") }
      if group.respondents < plan.thin_below { remarks.push("thin, with no path left") }
      if total.miss is not none { remarks.push("unmatched") }
      rows.push([
        if position == 0 { grouping.variable } else { "" },
        total.group,
        total.sample?.respondents.with_commas() else "under {plan.min_respondents}",
        total.enrolled.with_commas(),
        total.sample?.weighted.with_commas() else "withheld",
        remarks.join("; "),
      ])
    }
  }

  heading("Totals") + unicode.format_table(rows, [:left, :left, :right, :right, :right])
}

fn unmatched(survey: Survey, limits: Limits) -> Text {
  var lines = ""
  for at, compared in survey.totals {
    grouping = survey.groupings[at]
    for total in compared {
      miss = total.miss else continue
      line = "{grouping.variable} \"{total.group}\"{format_gap(total)}: {miss.reason}"
      lines.add("{printf.replace_control_chars(line)}\n")
    }
  }

  if not lines.is_empty() and not survey.has_settled {
    rounds = limits.max_rounds.with_noun("round")
    lines.add("Raking stopped at its limit of {rounds}, before the weights had settled.\n")
  }

  heading("Unmatched totals") + if lines.is_empty() { "None.\n" } else { lines }
}

fn format_gap(total: Total) -> Text {
  sample = total.sample else return ""
  gap = sample.weighted - total.enrolled
  " is {gap.abs().with_noun("student")} {if gap < 0 { "short" } else { "over" }}"
}

fn legend(plan: Plan) -> Text {
  minimum = plan.min_respondents
  var lines = heading("Results") + """
    Margins are for 95% confidence, and a share's is in percentage points.
    A result is withheld if fewer than {minimum.with_commas()} answered, or if printing it would
    reveal such a result when its breakdown is compared with All students
    or with one other breakdown of the question.

    """
  if plan.questions.any(question => question.breakdowns.any(each => each is :crossed(_))) {
    lines.add("A crossed breakdown is also compared with both of its parts at once.\n")
  }

  lines
}

fn results_table(question: Question, results: Results, groupings: [Grouping]) -> Text {
  var rows: List<List<Text>> = [["Group", "Answered", "Effective", "Answer", "Estimate", "Margin"]]
  rows.append(result_rows("All students", results.overall, question))
  for at, breakdown in question.breakdowns {
    for group, label in breakdown.labels(groupings) {
      rows.append(result_rows(label, results.breakdowns[at][group], question))
    }
  }

  table = unicode.format_table(rows, [:left, :right, :right, :left, :right, :right])
  "{printf.replace_control_chars(question.title)}\n{table}"
}

fn result_rows(group: Str, result: Figures?, question: Question) -> List<List<Text>> {
  figures = result else return [[group, "withheld"]]
  var rows = List<List<Text>>()
  var lead: List<Text> = [
    group,
    figures.respondents.with_commas(),
    format_size(figures.effective_size),
  ]
  for at, estimate in figures.estimates {
    cells: List<Text> = [
      question.answers[at],
      "{estimate.percent}%",
      "±{format_points(estimate.margin)}",
    ]
    rows.push(replace(edit lead, ["", "", ""]) + cells)
  }

  rows
}

fn format_points(share: F64) -> Text { (share * 100.0).to_fixed(1) }
