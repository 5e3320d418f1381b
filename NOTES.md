# Notes

## Open questions about the spec
None.

## Rules that must always hold
1. Categories are merged only along the paths that the office has allowed.
2. Every respondent is in exactly one category of each variable and trait, and in one cell of each crossed breakdown.
3. No weight exceeds the cap, which is a multiple of the average weight.
4. A result based on fewer than the minimum number of actual respondents is never printed. A result is based on all in its group who answered the question, so "0.4% of 500 said No" is printed.
5. Every total is either matched or reported as unmatched.
6. Margins reflect the weighting: uneven weights make them wider.
7. Subtracting a breakdown's printed groups from the overall result never leaves a result from fewer than the minimum.
8. A category is merged into another only when it's thin.
9. No two breakdowns of a question, as printed, clash (README.md says what that means). The pieces that a variable's or trait's printed subtotals cut count as one breakdown.
10. A result with enough answers is withheld only for rule 7, or because printing it would make a clash, a leak or a piece that breaks rule 14.
11. No crossed breakdown, as printed, leaks (README.md says what that means).
12. Every rule about merging and withholding holds for traits, and every rule about withholding for cells.
13. Adding a trait, or a breakdown after the others, changes no weight and no result that was there before. A question's subtotals come after all of its `by`, so one may give way to a new entry there.
14. No piece holds at least 1 answer but fewer than the minimum.
15. A subtotal's figures come from just the respondents in its categories who answered, each counted once, at their usual weight.
16. A subtotal changes no weight, no merge and no result above it.
17. The order of the responses changes neither the report nor anyone's weight.

## Other rules that a user would notice
- Names and answers have to match exactly, including case. Spaces around a cell are ignored, and so is a row that's entirely blank. Any other row needs as many cells as the header, and a column that's used can't share its name.
- A respondent with an unknown category is refused, with their line, and so is one with a blank that no trait's `blank` covers. So are totals whose variables add up to different enrollments.
- A trait's column is read and checked even if no breakdown uses it. If it's also a question's, a blank cell still means that the question was skipped.
- An answer that the plan doesn't list is refused, as is a respondent in a category where nobody is enrolled. Only a file's first mistake is reported.
- A category may have more respondents than enrolled students, since students report their own category.
- A survey with more respondents than students is refused for that, even if it's also below the minimum.
- Enrollment can be at most 100,000,000.
- A thin category waits for the thin ones whose paths lead into it, since they may fill it. In a circle of thin categories, the first in the totals moves first.
- A thin category with no path is weighted by itself, and is marked as thin.
- No weight is below the floor, so that nobody counts toward the minimum while adding nothing to a result.
- If a group can't reach its total, because of the cap, the floor or having no respondents, the variable's other groups make up the difference in proportion to their enrollment. They're then reported as unmatched too.
- The weights have settled once a round leaves each where it found it, to one part in a trillion. So it takes one round more than finding them does, and that may be the last round that's allowed.
- Raking stops early only after a round in which no step moves a weight. So totals that conflict use up all the rounds, and where they conflict badly, the weights may depend on `max_rounds`.
- Breakdowns use the merged groups, except for subtotals.
- A subtotal needs a name, which can't be blank or have spaces around it. Two may share one.
- If fewer than the minimum answered a question at all, everything in it is withheld, so there's nothing to compare.
- A group with fewer respondents than the minimum has its head count and weighted total withheld. It's still named if it's unmatched. A head count isn't a result, so nothing stops it from being worked out, by subtraction or from "Weights at the cap".
- Only an estimate is sure to round up from an exact half. Effective sizes, margins and the design effect are rounded from floating point.
- The report rounds the smallest and largest weights down, so that neither is shown above the cap.
- `--weights` replaces its file all at once, and refuses to replace an input.
