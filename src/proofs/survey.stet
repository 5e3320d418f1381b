part of survey

proof fn later_results_change_nothing(
  column: Str,
  questions: [Question],
  published: [Results],
  next: Results,
  count: Int,
) {
  require count <= published.size
  claim breakdowns_of(column, questions, published + [next], count)
    == breakdowns_of(column, questions, published, count)
}
