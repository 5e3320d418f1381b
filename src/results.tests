fn yes_or_no() -> Question { Question { column: "q", title: "q", answers: ["Yes", "No"] } }

test "the minimum counts people who answered, and not weights or those who skipped" {
  answers: List<Size?> = [0, 1, none]
  expect publish(yes_or_no(), answers, [30, 10, 1], 3).overall is none
  figures = publish(yes_or_no(), answers, [0.3, 0.1, 1], 2).overall else panic("two answered")
  expect figures.respondents == 2 and (figures.effective_size - 1.6).abs() < 1e-9
  expect figures.estimates.map(estimate => estimate.value) == [0.75, 0.25]
}
