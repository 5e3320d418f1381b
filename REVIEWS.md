# Reviews

## 2027-01-08, at c740692
One bug, of speed. I saw no panic, no wrong estimate and no lost input.

### What I tried
- CSV with byte-order marks, odd line ends, blank rows, stray quotes, cells of several lines, a repeated header and an end cut short. Plans with repeated keys, extreme limits, deep nesting, odd names and mistaken subtotals.
- `--weights` through symbolic and hard links, onto an input or a folder, and into a pipe. Input from pipes, and output to a full disk.
- About 20,000 surveys built from known weights near the cap and the floor. The weights always averaged 1, and all but 3 matched their totals in the default rounds (see question 6).
- Subtotals together with merges, a trait's blank and a column that's listed twice.
- 20,000 respondents with totals that conflict, and with crossings of up to 3,000 cells.
- The gaps that README.md and NOTES.md name within one report, which are among the questions below.

### Bug: crossing 150 majors takes minutes
**Input.** 20,000 respondents, each drawn evenly from 5 years (10,000 enrolled in each), 150 majors and 8 ethnicities. The last two are traits. `cap` is 4, and `min_respondents` and `thin_below` are 10. There are 40 questions, answered 60% Yes, 30% No and 10% blank, each with

    "by": ["major", "year", "ethnicity", ["major", "year"], ["major", "ethnicity"]]

**Right answer.** The report in seconds. This is larger than the 60 by 5 that the owner asked to have timed, but a large university has this many majors and questions.

**What it did.** It took 172 s. With only the first crossing it took 2 s, and with only the second 51 s. With both, and 60 majors, it took 0.3 s.

### Questions for the owner
None of these breaks a written rule, but each could hurt someone. The worst is first. Where no limits are given, `cap` is 4, and `min_respondents` and `thin_below` are 5.

1. **May an unusual weight give a student's answer away?** 2,000 seniors and 25 fifth-years are enrolled, with no merges, and a minimum and `thin_below` of 15. 200 seniors answer, 120 of them Yes, and so does one fifth-year. Both years' results are withheld. But the totals show that each senior stands for 10 students, and the fifth-year for 25. All students shows 60.5% Yes, which is 1,225 of 2,025, so the fifth-year said Yes. With a No it shows 59.3%, or 1,200. This needs no breakdown at all, and no page named it before this review.
2. **May subtotals that cover all but one student be printed?** Four years have 10 respondents each, 5 of them Yes, and one fifth-year says Yes. Enrollment is ten times those numbers. With a subtotal for each year, Fifth-year is withheld, the other four show 50.0% of 10, and All students shows 51.2% of 41. That leaves one Yes. Three subtotals are enough: First-year with Sophomore, Junior, and Senior. `"by": ["year"]` guards against this very subtraction. It's NOTES.md's second question, but the subtotals needn't overlap as they do in the warning there and in README.md.
3. **May two questions be broken down by each other?** `q` and `housing` are both traits and both questions. 20 respondents live on campus, half of them Yes, and one in a shelter says Yes. `q` by `housing` withholds both groups. But `housing` by `q` prints Shelter as 9.1% of the 11 who said Yes, and 0.0% of those who said No, which is just what was withheld. README.md excludes combining questions, but here the second table is enough.
4. **Should responses that were pasted twice be noticed?** With the rows of example/responses.csv twice under one header, Nursing is printed with 24 answers. They come from 12 people, and the minimum is 15. Nothing warns of it. Anonymous rows can be identical, so it would take something like a column of response ids.
5. **May a subtotal get lines below it withheld?** Take the survey in 2, merge Fifth-year into Senior, and list the column twice, the second time by year. Adding a subtotal of Junior and Senior to the first table turns First-year and Junior to `withheld` in the second. That protects the fifth-year, but the ticket says that the rest of the report stays as it is. It's NOTES.md's first question.
6. **Should totals that only need more rounds still be able to look like a conflict?** The "Raking stopped" line is left out when the last round leaves every weight where it found it, as the owner asked, on the ground that more rounds can't help then. But sometimes they can.
   - Enrolled: years A 6,700, B 5,940 and C 1,860, then loads Full-time 8,680 and Part-time 5,820. Respondents: 30 full-time in A, 5 full-time and 10 part-time in B, and 100 part-time in C. With `max_rounds` 100, both loads are 20 students off, "not met together with the other totals", with no such line. With the default, all totals match.
   - It can happen at the default too, though rarely. Enrolled: Arts 10,023 and Law 10,000, then Undergraduate 10,000 and Graduate 10,023, then Full-time 12,014 and Part-time 8,009. Respondents: 1,400 full-time and 600 part-time Arts undergraduates, 500 full-time Law graduates and 1 part-time Arts graduate. `cap` is 3, and the minimum and `thin_below` are 10. Both years are 1 student off, with no such line, and 20,000 rounds match them.

## 2027-01-08, a second review, at 8c4c56a
One bug that changes the estimates, and a slight one of rounding. I saw no panic and no lost input. The code hasn't changed since the review above, so its bug and questions still stand.

### What I tried
- About 46,000 surveys, many with totals that can't be matched, each with its rows forwards and backwards. In the 45,000 where I checked, the weights averaged 1. In 5,000, I also checked that the first variable is matched when it can be, and that a total blamed on the cap is never over, nor one blamed on the floor short.
- Made-up campuses with up to 9 variables, including 200 majors within colleges. The slowest took 38 s, with 20,000 respondents and a cap of 1.5.
- 40 questions over 20,000 respondents, each with 60 subtotals (10 s), or with all 28 crossings of 8 columns (7 s).
- A question that's a variable, one broken down by itself, a crossing listed both ways, and a column listed twice with different answers.
- `--weights` with a write that fails partway, over a private file, and onto the file on standard input. Its row numbers after blank lines and cells of several lines.
- Gaps that README.md names and the review above left: two reports, and three plain breakdowns.

### Bug 1: sorting the responses changes the estimates
**Input.** `cap` is 4, `floor` is 0.2, and `min_respondents` and `thin_below` are 5, with no merges. The totals, in this order, are:
- level: Undergraduate 8,000 and Graduate 2,000
- load: Full-time 8,500 and Part-time 1,500
- college: Arts 4,000, Law 1,500, Music 2,000 and Nursing 2,500

There's one question, `q`, and the responses have these 108 rows:

| Rows | level | load | college | q |
|-|-|-|-|-|
| 1 | Undergraduate | Full-time | Law | Yes |
| 10 | Undergraduate | Full-time | Music | Yes |
| 10 | Undergraduate | Full-time | Nursing | Yes |
| 1 | Undergraduate | Part-time | Law | No |
| 50 | Undergraduate | Part-time | Nursing | No |
| 10 | Graduate | Full-time | Arts | Yes |
| 10 | Graduate | Full-time | Law | Yes |
| 5 | Graduate | Full-time | Music | Yes |
| 1 | Graduate | Part-time | Music | No |
| 10 | Graduate | Part-time | Nursing | No |

Run it, and then run it again with the rows in reverse.

**Right answer.** The same report both times. The totals can't all be matched, so more than one compromise would be fair. But the respondents, totals and plan are the same, and the order of anonymous rows means nothing. NOTES.md lets the weights depend on `max_rounds`, but not on this.

**What it did.**

| | As listed | In reverse |
|-|-|-|
| All students, Yes | 79.1% | 85.0% |
| Effective sample size | 45.3 | 39.3 |
| The two loads | each 593 students off | matched |
| "Raking stopped" line | no | yes |

Of 200 shuffles, 173 gave 79.1% and 27 gave 85.0%, and each figure came both with and without that line. In reverse, `max_rounds` of 10,001 gives 79.1%, and 1,000,000 gives 85.0% again, still with the line.

I saw it only where totals were unmatched, and nearly always with a raised floor. On made-up campuses of 100 to 500 respondents, reversing the rows changed the weights in 53 of 1,136 with a floor from 0.2 to 0.5, and moved a printed estimate by 9.1 points in one. It changed none of 364 with the default floor, though one other survey with that floor had a weight move by 0.001.

### Bug 2, slight: an exact half is rounded either way
**Input.** One category with 1,000 enrolled, and 80 respondents, 23 of them Yes and 57 No.

**Right answer.** The shares are exactly 28.75% and 71.25%. One rule should round both, so 28.8% and 71.3%, as 1 and 15 of 16 are printed as 6.3% and 93.8%.

**What it did.** It printed 28.7% and 71.3%. In 18 of 5,000 other surveys, reversing the rows left the weights the same to six places but changed the report, as in a design effect of 1.70 or 1.69.

### More on the slow case above
It doesn't need a crossing. Take two traits, such as 200 districts and 1,000 schools, five to a district. Draw 20,000 respondents, with school i in proportion to 1 / (i + 5), and give 1% of them a random district. With the same limits and 40 questions, each by district and then by school, it took 65 s. With twice the schools and districts, 10 questions took 55 s.

### More questions for the owner
None of these breaks a written rule. The limits are as for the questions above, and the numbers go on from theirs.

7. **Should a subtotal that splits a merged group carry a warning?** Junior, Senior and Fifth-year each have 100 enrolled. 10 juniors say Yes and 10 seniors say No. No fifth-year responds, so Fifth-year is merged into Senior. The subtotal of Junior and Senior shows 33.3% Yes, though the two years are the same size, which makes 50%. The seniors' usual weights stand for the fifth-years too. That's what the ticket asks for, but its own "Upper years" leans toward seniors after such a merge, and neither the report nor README.md says so.
8. **May a report be run again after one late response?** Run example/ without its last row, and then with it. First-year goes from 81.3% Yes of 107 to 81.5% of 108. In the advising table, only Fair rises. So the late respondent, a full-time first-year, said Yes and Fair. README.md excludes combining reports, but an interim report and a final one are enough.
9. **May three plain breakdowns single a student out?** There are 20 undergraduates, 10 graduates on the medical campus and 10 in Law on the main campus, half of each Yes. One other graduate says Yes. Enrollment is ten times those numbers. By level, campus and program (Law or Other), nothing is withheld. Graduate shows 52.4% of 21, and Medical and Law each 50.0% of 10, which leaves one Yes. The owner accepted this limit, but it's their own case of Law plus Medicine plus one student, with Medicine in another column.
10. **Should `--weights out.txt > out.txt` be refused?** It exits with 0, and the file has just the weights. The report is lost without a word, though running it again brings it back.
