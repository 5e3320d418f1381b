variable,category,enrolled
year,First-year,3100
year,Sophomore,2800
year,Junior,2700
year,Senior,2900
year,Fifth-year,500
college,Arts and Sciences,5200
college,Business,2900
college,Engineering,2700
college,Nursing,900
college,Music,300
load,Full-time,9600
load,Part-time,2400
