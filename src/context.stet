// What decides whether a breakdown's results may be printed.
import ./breakdowns { Breakdown }
import ./groups { Grouping }

// A breakdown as it's printed. `is_withheld` has an entry for each of its groups.
pub data Printed { breakdown: Breakdown, is_withheld: List<Bool> }

pub data Context {
  answers: [Size?],  // Each respondent's answer to the question, or none if they skipped it.
  groupings: [Grouping],
  earlier: [Printed],  // The breakdowns above, including those in other tables of the same column.
  minimum: Int,
}

// Makes a context in a claim. It's none if a list is longer than the program could hold, since a
// proof's lists have no limit.
pub spec fn Context.from_lists(
  answers: [Size?],
  groupings: [Grouping],
  earlier: [Printed],
  minimum: Int,
) -> Context? {
  if max(answers.size, max(groupings.size, earlier.size)) > Size.max_items() { return none }
  Context { answers, groupings, earlier, minimum }
}

// The context once these breakdowns have been printed too.
pub spec fn Context.after(self, printed: [Printed]) -> Context? {
  Context.from_lists(@answers, @groupings, @earlier + printed, @minimum)
}

// Whether `counts` has how many answered in each of a breakdown's groups.
pub spec fn Context.has_counts(self, breakdown: Breakdown, counts: [Int]) -> Bool {
  counts.size == breakdowns.size_of(breakdown, @groupings)
    and groups.counts_answers(counts, breakdowns.placement(breakdown, @groupings), @answers)
}
