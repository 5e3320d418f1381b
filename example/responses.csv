year,college,load,belong,advising
First-year,Arts and Sciences,Full-time,Yes,Good
First-year,Nursing,Full-time,Yes,Good
Sophomore,Arts and Sciences,Full-time,Yes,Good
Senior,Engineering,Full-time,No,Good
First-year,Business,Full-time,No,Poor
First-year,Business,Full-time,Yes,Good
Sophomore,Arts and Sciences,Full-time,No,Fair
First-year,Engineering,Full-time,No,Poor
Sophomore,Arts and Sciences,Full-time,Yes,Good
First-year,Engineering,Part-time,Yes,Poor
First-year,Business,Full-time,Yes,
First-year,Arts and Sciences,Full-time,Yes,Good
First-year,Engineering,Full-time,Yes,Poor
First-year,Arts and Sciences,Full-time,Yes,Fair
First-year,Arts and Sciences,Full-time,Yes,Good
Junior,Engineering,Full-time,No,
First-year,Arts and Sciences,Full-time,Yes,Good
Senior,Business,Full-time,Yes,Good
Sophomore,Arts and Sciences,Full-time,No,Good
First-year,Arts and Sciences,Full-time,Yes,Good
First-year,Arts and Sciences,Full-time,Yes,Good
First-year,Arts and Sciences,Full-time,Yes,Good
First-year,Business,Full-time,,Good
Sophomore,Engineering,Full-time,,Good
First-year,Arts and Sciences,Part-time,Yes,Good
Senior,Engineering,Full-time,Yes,Good
First-year,Arts and Sciences,Full-time,No,Good
First-year,Nursing,Full-time,,Good
Senior,Business,Full-time,No,Good
First-year,Arts and Sciences,Full-time,No,Poor
First-year,Business,Full-time,Yes,Poor
Sophomore,Business,Full-time,Yes,Poor
Senior,Arts and Sciences,Full-time,No,Fair
First-year,Engineering,Full-time,No,Fair
First-year,Arts and Sciences,Full-time,Yes,Fair
Senior,Arts and Sciences,Part-time,No,Good
Senior,Arts and Sciences,Full-time,No,Poor
Sophomore,Engineering,Full-time,Yes,Good
Senior,Engineering,Full-time,Yes,Good
First-year,Business,Full-time,No,Fair
First-year,Arts and Sciences,Full-time,Yes,Good
Junior,Engineering,Part-time,No,Fair
Junior,Arts and Sciences,Full-time,Yes,
First-year,Arts and Sciences,Full-time,No,Good
Sophomore,Engineering,Full-time,Yes,Poor
First-year,Arts and Sciences,Full-time,Yes,Fair
First-year,Engineering,Full-time,Yes,Good
First-year,Business,Full-time,Yes,Good
First-year,Business,Full-time,Yes,Good
First-year,Arts and Sciences,Full-time,Yes,Fair
Fifth-year,Business,Full-time,No,Good
Senior,Business,Full-time,Yes,Poor
Junior,Business,Full-time,Yes,Fair
First-year,Engineering,Full-time,Yes,Good
Junior,Arts and Sciences,Full-time,Yes,Fair
First-year,Business,Full-time,Yes,Poor
First-year,Business,Full-time,Yes,Good
First-year,Nursing,Full-time,Yes,Fair
Senior,Arts and Sciences,Full-time,Yes,Fair
Senior,Engineering,Full-time,Yes,Fair
Junior,Engineering,Full-time,No,Good
Senior,Arts and Sciences,Full-time,No,Fair
First-year,Arts and Sciences,Full-time,Yes,
Senior,Arts and Sciences,Full-time,No,Good
First-year,Arts and Sciences,Full-time,Yes,Fair
Sophomore,Arts and Sciences,Full-time,Yes,Good
First-year,Music,Full-time,No,Fair
First-year,Arts and Sciences,Full-time,Yes,Poor
Senior,Engineering,Full-time,Yes,Good
Senior,Arts and Sciences,Full-time,No,Fair
Senior,Arts and Sciences,Full-time,Yes,Good
First-year,Arts and Sciences,Full-time,Yes,
First-year,Engineering,Full-time,Yes,Fair
Senior,Engineering,Full-time,Yes,Fair
Junior,Business,Full-time,Yes,Poor
Sophomore,Arts and Sciences,Full-time,No,Good
First-year,Engineering,Full-time,Yes,Good
Sophomore,Arts and Sciences,Full-time,Yes,
First-year,Arts and Sciences,Full-time,No,Good
Sophomore,Business,Full-time,Yes,Poor
Fifth-year,Engineering,Full-time,No,Good
Senior,Engineering,Full-time,Yes,Fair
Senior,Arts and Sciences,Full-time,No,Fair
First-year,Business,Full-time,No,Fair
First-year,Engineering,Full-time,Yes,Poor
Senior,Engineering,Full-time,No,Fair
Sophomore,Business,Full-time,Yes,Good
Junior,Business,Full-time,Yes,Good
First-year,Arts and Sciences,Full-time,No,Fair
First-year,Music,Full-time,Yes,Good
Senior,Business,Full-time,Yes,Fair
First-year,Business,Full-time,Yes,Poor
Junior,Engineering,Full-time,Yes,Fair
First-year,Arts and Sciences,Full-time,Yes,Poor
First-year,Engineering,Full-time,Yes,Good
First-year,Arts and Sciences,Full-time,No,Good
Junior,Arts and Sciences,Full-time,No,Good
Sophomore,Arts and Sciences,Full-time,Yes,Good
First-year,Nursing,Full-time,Yes,Good
Fifth-year,Arts and Sciences,Part-time,Yes,Poor
Junior,Engineering,Full-time,Yes,Good
Sophomore,Music,Full-time,Yes,Poor
First-year,Music,Full-time,Yes,Fair
Senior,Arts and Sciences,Full-time,Yes,Fair
First-year,Engineering,Full-time,Yes,Good
First-year,Arts and Sciences,Full-time,Yes,Good
Fifth-year,Arts and Sciences,Part-time,No,Poor
Junior,Music,Part-time,No,Poor
Junior,Engineering,Part-time,Yes,Good
Sophomore,Business,Full-time,Yes,Fair
Junior,Engineering,Part-time,Yes,Good
First-year,Business,Full-time,Yes,Good
First-year,Engineering,Full-time,Yes,Good
Fifth-year,Arts and Sciences,Part-time,Yes,Poor
Junior,Nursing,Full-time,Yes,Good
Junior,Arts and Sciences,Full-time,Yes,Good
First-year,Arts and Sciences,Full-time,Yes,Fair
Junior,Arts and Sciences,Full-time,Yes,Fair
Senior,Business,Full-time,Yes,Good
Sophomore,Business,Full-time,Yes,Good
Sophomore,Engineering,Full-time,Yes,Good
First-year,Arts and Sciences,Full-time,Yes,Good
First-year,Engineering,Full-time,No,Poor
First-year,Arts and Sciences,Full-time,Yes,Good
Senior,Arts and Sciences,Full-time,Yes,Poor
Sophomore,Music,Full-time,Yes,Fair
First-year,Engineering,Full-time,Yes,Poor
Junior,Business,Full-time,Yes,Good
Sophomore,Engineering,Full-time,Yes,Good
Junior,Nursing,Full-time,Yes,Good
First-year,Business,Full-time,No,Good
Sophomore,Arts and Sciences,Full-time,No,Good
Senior,Nursing,Full-time,Yes,Poor
Senior,Music,Part-time,Yes,Good
Sophomore,Arts and Sciences,Full-time,Yes,Fair
Sophomore,Business,Full-time,Yes,Good
Sophomore,Arts and Sciences,Full-time,No,Good
First-year,Arts and Sciences,Full-time,Yes,Fair
First-year,Nursing,Full-time,Yes,Fair
Sophomore,Arts and Sciences,Full-time,No,Fair
Sophomore,Arts and Sciences,Full-time,Yes,Good
Sophomore,Business,Full-time,Yes,Good
Senior,Engineering,Full-time,No,Good
First-year,Arts and Sciences,Full-time,Yes,Good
First-year,Business,Full-time,Yes,Fair
First-year,Engineering,Full-time,Yes,Poor
First-year,Arts and Sciences,Full-time,Yes,Good
Senior,Arts and Sciences,Full-time,Yes,Good
First-year,Nursing,Full-time,Yes,Good
Junior,Arts and Sciences,Part-time,No,Good
First-year,Arts and Sciences,Full-time,Yes,Fair
Sophomore,Music,Full-time,Yes,Fair
First-year,Arts and Sciences,Full-time,Yes,Good
Senior,Arts and Sciences,Full-time,Yes,Good
First-year,Arts and Sciences,Part-time,Yes,Good
Sophomore,Engineering,Full-time,No,Good
Junior,Engineering,Full-time,No,Good
Senior,Engineering,Full-time,No,Fair
Sophomore,Engineering,Full-time,Yes,Fair
Senior,Arts and Sciences,Full-time,Yes,Poor
Sophomore,Engineering,Full-time,Yes,Good
Senior,Arts and Sciences,Full-time,Yes,Poor
First-year,Engineering,Part-time,No,Poor
Sophomore,Engineering,Full-time,Yes,Good
First-year,Engineering,Full-time,Yes,
Junior,Engineering,Full-time,No,Fair
First-year,Business,Full-time,Yes,Poor
Junior,Engineering,Full-time,Yes,Good
Sophomore,Arts and Sciences,Part-time,No,Poor
First-year,Arts and Sciences,Full-time,Yes,Good
Junior,Engineering,Full-time,Yes,Good
First-year,Arts and Sciences,Full-time,Yes,Good
Junior,Arts and Sciences,Full-time,Yes,Good
First-year,Engineering,Full-time,Yes,Good
First-year,Business,Full-time,Yes,Poor
First-year,Business,Full-time,Yes,Good
Senior,Arts and Sciences,Full-time,No,Good
First-year,Arts and Sciences,Full-time,Yes,Good
Senior,Business,Full-time,No,Fair
Junior,Engineering,Full-time,No,Poor
First-year,Arts and Sciences,Full-time,Yes,Poor
Sophomore,Engineering,Full-time,Yes,Good
Sophomore,Arts and Sciences,Part-time,Yes,Fair
Senior,Arts and Sciences,Full-time,No,Good
Junior,Nursing,Full-time,No,Good
Sophomore,Business,Full-time,Yes,Poor
Sophomore,Arts and Sciences,Full-time,Yes,Good
First-year,Business,Full-time,No,Fair
First-year,Engineering,Full-time,Yes,Poor
First-year,Arts and Sciences,Full-time,Yes,Good
Senior,Arts and Sciences,Full-time,Yes,
Senior,Arts and Sciences,Full-time,Yes,Good
First-year,Engineering,Full-time,Yes,Good
First-year,Arts and Sciences,Full-time,No,Good
First-year,Nursing,Full-time,Yes,Fair
Sophomore,Arts and Sciences,Full-time,Yes,Fair
Senior,Nursing,Full-time,Yes,
First-year,Arts and Sciences,Full-time,Yes,Fair
First-year,Business,Full-time,Yes,Good
First-year,Business,Full-time,Yes,Good
Junior,Arts and Sciences,Full-time,Yes,Fair
First-year,Engineering,Full-time,No,Good
Junior,Arts and Sciences,Full-time,Yes,Fair
Junior,Arts and Sciences,Part-time,No,Fair
First-year,Arts and Sciences,Full-time,Yes,Good
First-year,Business,Full-time,Yes,Fair
Senior,Arts and Sciences,Full-time,No,Good
Junior,Arts and Sciences,Full-time,Yes,Fair
First-year,Engineering,Full-time,Yes,Fair
First-year,Engineering,Full-time,Yes,Good
Sophomore,Music,Full-time,Yes,Good
First-year,Engineering,Full-time,Yes,Poor
Junior,Engineering,Full-time,Yes,Fair
Junior,Nursing,Full-time,Yes,Good
First-year,Arts and Sciences,Full-time,Yes,Good
First-year,Arts and Sciences,Full-time,Yes,Poor
First-year,Engineering,Full-time,Yes,Fair
Sophomore,Arts and Sciences,Full-time,Yes,Poor
Sophomore,Arts and Sciences,Full-time,Yes,Fair
Sophomore,Business,Full-time,No,Fair
First-year,Engineering,Full-time,No,Good
Sophomore,Engineering,Full-time,Yes,Fair
First-year,Engineering,Full-time,Yes,Fair
Sophomore,Music,Full-time,Yes,Good
Sophomore,Business,Full-time,Yes,Poor
Senior,Engineering,Full-time,No,Good
Senior,Arts and Sciences,Part-time,No,Good
First-year,Business,Full-time,Yes,Good
Senior,Arts and Sciences,Full-time,Yes,Good
First-year,Arts and Sciences,Full-time,Yes,Fair
Sophomore,Arts and Sciences,Full-time,Yes,Good
Sophomore,Arts and Sciences,Full-time,Yes,Fair
First-year,Business,Full-time,Yes,Fair
Senior,Arts and Sciences,Full-time,Yes,Fair
First-year,Arts and Sciences,Full-time,Yes,Good
Junior,Arts and Sciences,Full-time,No,Fair
Senior,Engineering,Full-time,Yes,Good
First-year,Arts and Sciences,Full-time,Yes,Good
First-year,Arts and Sciences,Full-time,No,Good
First-year,Arts and Sciences,Full-time,Yes,Fair
