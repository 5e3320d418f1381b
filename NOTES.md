# Notes
README.md explains the terms that are used here.

## Rules that must always hold
1. A category of a variable or a trait is merged into another only when it's thin, and only along the paths that the office has allowed.
2. Every respondent is in exactly one category of each variable and trait, and in one cell of each crossed breakdown.
3. No weight is above the cap or below the floor, which are multiples of the average weight.
4. Every total is either matched or reported as unmatched.
5. Margins reflect the weighting: uneven weights make them wider.
6. A result comes from just the respondents in its group who answered the question, each counted once, at their weight. A subtotal's group is those in its categories.
7. A result based on fewer than the minimum number of actual respondents is never printed, whether it's for all students, a variable, a trait, a cell or a subtotal. It's based on all in its group who answered, so "0.4% of 500 said No" is printed.
8. Nor do these comparisons reveal such a result, in any kind of breakdown:
   - Subtracting a breakdown's printed groups from the overall result never leaves a result from fewer than the minimum.
   - No two breakdowns of a question clash, as printed. The pieces of a variable's or trait's printed subtotals count as one breakdown.
   - No crossed breakdown leaks, as printed.
   - No piece holds at least 1 answer but fewer than the minimum.
9. A result with enough answers is withheld only for rule 8.
10. Adding a trait, a subtotal or a breakdown changes no weight, no merge and no result above it. A question's subtotals come after all of its `by`, so one may give way to a new entry there.
11. The order of the responses changes neither the report nor anyone's weight.

## Other rules that a user would notice
### Reading the files
- Names and answers have to match exactly, including case. Spaces around a cell are ignored, and so is a row that's entirely blank. Any other row needs as many cells as the header, and a column that's used can't share its name.
- A respondent is refused, with their line, for an unknown category, a category where nobody is enrolled, or an answer that the plan doesn't list. Only a file's first mistake is reported.
- A trait's column is read and checked even if no breakdown uses it.
- A subtotal needs a name, which can't be blank or have spaces around it. Two may share one.
- Enrollment can be at most 100,000,000.
- A category may have more respondents than enrolled students, since students report their own category.
- A survey with more respondents than students is refused for that, even if it's also below the minimum.

### Merging and raking
- A thin category waits for the thin ones whose paths lead into it, since they may fill it. In a circle of thin categories, the first in the totals moves first.
- A thin category with no path is weighted by itself, and is marked as thin.
- If a group can't reach its total, because of the cap, the floor or having no respondents, the variable's other groups make up the difference in proportion to their enrollment. They're then reported as unmatched too.
- The weights have settled once a round leaves each where it found it, to one part in a trillion. So it takes one round more than finding them does, and that may be the last round that's allowed.
- Raking stops early only after a round in which no step moves a weight. So totals that conflict use up all the rounds, and where they conflict badly, the weights may depend on `max_rounds`.

### The report and the saved weights
- If fewer than the minimum answered a question at all, everything in it is withheld, so there's nothing to compare.
- A group with fewer respondents than the minimum is named if it's unmatched, but without its figures.
- Only an estimate is sure to round up from an exact half. Effective sizes, margins and the design effect are rounded from floating point.
- The report rounds the smallest and largest weights down, so that neither is shown above the cap.
- `--weights` replaces its file all at once, and refuses to replace an input.
