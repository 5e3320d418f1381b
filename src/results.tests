import ./samples { grouping }

fn yes_or_no() -> Question { Question { column: "q", title: "q", answers: ["Yes", "No"] } }

test "the minimum counts people who answered, and not weights or those who skipped" {
  answers: List<Size?> = [0, 1, none]
  context = Context { answers, groupings: [], earlier: [], minimum: 2 }
  expect publish(yes_or_no(), [30, 10, 1], Context { ..context, minimum: 3 }).overall is none
  figures = publish(yes_or_no(), [0.3, 0.1, 1], context).overall else panic("two answered")
  expect figures.respondents == 2 and (figures.effective_size - 1.6).abs() < 1e-9
  expect figures.estimates.map(estimate => estimate.percent) == [75, 25]
}

test "a group's result uses only its own members who answered" {
  answers: List<Size?> = [0, 1, 1, none, 1]
  groupings = [grouping([50, 50], [0, 1, 0, 1, 1])]
  context = Context { answers, groupings, earlier: [], minimum: 2 }
  [some(first), some(second)] = break_down(yes_or_no(), [3, 1, 1, 1, 1], :plain(0), context)
    else panic("two answered in each group")
  expect first.respondents == 2 and first.estimates[0].percent == 75
  expect second.respondents == 2 and second.estimates[0].percent == 0
}
