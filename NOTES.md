# Notes

## Open questions about the spec
- **What is a result "based on"?** We count everyone in the group who answered the question, and not just those who gave one answer. So "0.4% of 500 said No" is printed.
- **What is the cap measured in?** We take it as a multiple of the average weight, so a cap of 4 means that nobody counts for more than four average respondents.
- **Should small weights be limited too?** The spec only caps large ones. But totals that conflict can drive a weight to nothing, and that respondent would count toward the minimum while adding nothing to the result. So there's also a floor, of 0.01 unless the plan sets another.
- **What about a respondent with a blank or unknown year, college or load?** We refuse the file and name the line, since the respondent could neither be placed in a category nor fairly dropped.
- **What if the variables' totals add up to different enrollments?** We refuse them, and don't guess which is right.

## Rules that must always hold
1. Categories are merged only along the paths that the office has allowed.
2. Every respondent is in exactly one category of each variable.
3. No weight exceeds the cap.
4. A result based on fewer than the minimum number of actual respondents is never printed.
5. Every total is either matched or reported as unmatched.
6. Margins reflect the weighting: uneven weights make them wider.

## Other rules that a user would notice
