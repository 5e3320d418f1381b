# Reviews

## 2027-01-08, at c740692
One bug, of speed. I saw no panic, no wrong estimate and no lost input.

### What I tried
- CSV with byte-order marks, odd line ends, blank rows, stray quotes, cells of several lines, a repeated header and an end cut short. Plans with repeated keys, extreme limits, deep nesting, odd names and mistaken subtotals.
- `--weights` through symbolic and hard links, onto an input or a folder, and into a pipe. Input from pipes, and output to a full disk.
- About 20,000 surveys built from known weights near the cap and the floor. The weights always averaged 1, and all but 3 matched their totals in the default rounds (see question 6).
- Subtotals together with merges, a trait's blank and a column that's listed twice.
- 20,000 respondents with totals that conflict, and with crossings of up to 3,000 cells.
- The gaps that README.md and NOTES.md name within one report, which are among the questions below.

### Bug: crossing 150 majors takes minutes
**Input.** 20,000 respondents, each drawn evenly from 5 years (10,000 enrolled in each), 150 majors and 8 ethnicities. The last two are traits. `cap` is 4, and `min_respondents` and `thin_below` are 10. There are 40 questions, answered 60% Yes, 30% No and 10% blank, each with

    "by": ["major", "year", "ethnicity", ["major", "year"], ["major", "ethnicity"]]

**Right answer.** The report in seconds. This is larger than the 60 by 5 that the owner asked to have timed, but a large university has this many majors and questions.

**What it did.** It took 172 s. With only the first crossing it took 2 s, and with only the second 51 s. With both, and 60 majors, it took 0.3 s.

### Questions for the owner
None of these breaks a written rule, but each could hurt someone. The worst is first. Where no limits are given, `cap` is 4, and `min_respondents` and `thin_below` are 5.

1. **May an unusual weight give a student's answer away?** 2,000 seniors and 25 fifth-years are enrolled, with no merges, and a minimum and `thin_below` of 15. 200 seniors answer, 120 of them Yes, and so does one fifth-year. Both years' results are withheld. But the totals show that each senior stands for 10 students, and the fifth-year for 25. All students shows 60.5% Yes, which is 1,225 of 2,025, so the fifth-year said Yes. With a No it shows 59.3%, or 1,200. This needs no breakdown at all, and no page named it before this review.
2. **May subtotals that cover all but one student be printed?** Four years have 10 respondents each, 5 of them Yes, and one fifth-year says Yes. Enrollment is ten times those numbers. With a subtotal for each year, Fifth-year is withheld, the other four show 50.0% of 10, and All students shows 51.2% of 41. That leaves one Yes. Three subtotals are enough: First-year with Sophomore, Junior, and Senior. `"by": ["year"]` guards against this very subtraction. It's NOTES.md's second question, but the subtotals needn't overlap as they do in the warning there and in README.md.
3. **May two questions be broken down by each other?** `q` and `housing` are both traits and both questions. 20 respondents live on campus, half of them Yes, and one in a shelter says Yes. `q` by `housing` withholds both groups. But `housing` by `q` prints Shelter as 9.1% of the 11 who said Yes, and 0.0% of those who said No, which is just what was withheld. README.md excludes combining questions, but here the second table is enough.
4. **Should responses that were pasted twice be noticed?** With the rows of example/responses.csv twice under one header, Nursing is printed with 24 answers. They come from 12 people, and the minimum is 15. Nothing warns of it. Anonymous rows can be identical, so it would take something like a column of response ids.
5. **May a subtotal get lines below it withheld?** Take the survey in 2, merge Fifth-year into Senior, and list the column twice, the second time by year. Adding a subtotal of Junior and Senior to the first table turns First-year and Junior to `withheld` in the second. That protects the fifth-year, but the ticket says that the rest of the report stays as it is. It's NOTES.md's first question.
6. **Should totals that only need more rounds still be able to look like a conflict?** The "Raking stopped" line is left out when the last round leaves every weight where it found it, as the owner asked, on the ground that more rounds can't help then. But sometimes they can.
   - Enrolled: years A 6,700, B 5,940 and C 1,860, then loads Full-time 8,680 and Part-time 5,820. Respondents: 30 full-time in A, 5 full-time and 10 part-time in B, and 100 part-time in C. With `max_rounds` 100, both loads are 20 students off, "not met together with the other totals", with no such line. With the default, all totals match.
   - It can happen at the default too, though rarely. Enrolled: Arts 10,023 and Law 10,000, then Undergraduate 10,000 and Graduate 10,023, then Full-time 12,014 and Part-time 8,009. Respondents: 1,400 full-time and 600 part-time Arts undergraduates, 500 full-time Law graduates and 1 part-time Arts graduate. `cap` is 3, and the minimum and `thin_below` are 10. Both years are 1 student off, with no such line, and 20,000 rounds match them.
