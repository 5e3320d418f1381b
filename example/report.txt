Weighting
=========
Students enrolled             12,000
Respondents                      240
Effective sample size          166.0
Design effect                   1.45
Smallest weight                0.410
Largest weight                 3.136
Weights at the cap of 4            0
Weights at the floor of 0.01       0

Totals
======
Variable  Category                   Respondents  Enrolled  Weighted
year      First-year                         110     3,100     3,100
          Sophomore                           47     2,800     2,800
          Junior                              34     2,700     2,700
          Senior + Fifth-year                 49     3,400     3,400  merged
college   Arts and Sciences + Music          118     5,500     5,500  merged
          Business                            45     2,900     2,900
          Engineering                         64     2,700     2,700
          Nursing                       under 15       900  withheld  thin, with no path left
load      Full-time                          222     9,600     9,600
          Part-time                           18     2,400     2,400

Unmatched totals
================
None.

Results
=======
Margins are for 95% confidence, and a share's is in percentage points.
A result is withheld if fewer than 15 answered, or if printing it would
reveal such a result when its breakdown is compared with All students
or with one other breakdown of the question.

Do you feel that you belong here?
Group                               Answered  Effective  Answer  Estimate  Margin
All students                             237      163.5  Yes        69.3%    ±7.4
                                                         No         30.7%    ±7.4
year: First-year                         108       92.3  Yes        81.5%    ±9.1
                                                         No         18.5%    ±9.1
year: Sophomore                           46       38.9  Yes        79.7%   ±15.0
                                                         No         20.3%   ±15.0
year: Junior                              34       27.0  Yes        60.5%   ±18.6
                                                         No         39.5%   ±18.6
year: Senior + Fifth-year                 49       38.7  Yes        57.1%   ±15.5
                                                         No         42.9%   ±15.5
college: Arts and Sciences + Music       118       73.1  Yes        62.2%   ±11.5
                                                         No         37.8%   ±11.5
college: Business                   withheld
college: Engineering                      63       43.5  Yes        66.4%   ±14.9
                                                         No         33.6%   ±14.9
college: Nursing                    withheld

How would you rate your advising?
Group            Answered  Effective  Answer  Estimate  Margin
All students          231      159.3  Good       51.8%    ±7.7
                                      Fair       27.3%    ±7.4
                                      Poor       20.9%    ±7.0
load: Full-time       213      168.9  Good       53.8%    ±7.5
                                      Fair       29.5%    ±7.3
                                      Poor       16.7%    ±6.4
load: Part-time        18       16.8  Good       43.9%   ±22.6
                                      Fair       19.0%   ±23.7
                                      Poor       37.1%   ±23.4
