// The surveys that the tests of several subjects use.
import ./helpers { Campus, paths, question, replies }

// Nine respondents, of whom the one fifth-year is merged into Senior.
pub fn small_campus() -> Campus {
  Campus {
    totals: "year,First,400\nyear,Senior,500\nyear,Fifth,100\n",
    responses: "year,again\n"
      + replies("First", 6, 0)
      + replies("Senior", 1, 1)
      + replies("Fifth", 0, 1),
    min_respondents: 3,
    thin_below: 3,
    merges: paths("year", [("Fifth", "Senior")]),
    questions: [question("again", by: ["year"], title: "Enroll again?")],
  }
}

// The graduate students are those in Law, and one in Arts.
pub fn law_campus() -> Campus {
  Campus {
    totals: "year,First,2000\nyear,Graduate,700\n"
      + "college,Arts,1300\ncollege,Business,800\ncollege,Law,600\n",
    responses: "year,college,belong\n"
      + replies("First,Arts", 9, 3)
      + replies("First,Business", 5, 3)
      + replies("Graduate,Law", 6, 0)
      + replies("Graduate,Arts", 0, 1),
  }
}
