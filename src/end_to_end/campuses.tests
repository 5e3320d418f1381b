// The surveys that the tests of several subjects use.
import ./helpers { Campus, Trait, paths, question, replies }

// Nine respondents, of whom the one fifth-year is merged into Senior.
pub fn small_campus() -> Campus {
  Campus {
    totals: "year,First,400\nyear,Senior,500\nyear,Fifth,100\n",
    responses: "year,again\n"
      + replies("First", 6, 0)
      + replies("Senior", 1, 1)
      + replies("Fifth", 0, 1),
    min_respondents: 3,
    thin_below: 3,
    merges: paths("year", [("Fifth", "Senior")]),
    questions: [question("again", by: ["year"], title: "Enroll again?")],
  }
}

// The graduate students are those in Law, and one in Arts.
pub fn law_campus() -> Campus {
  Campus {
    totals: "year,First,2000\nyear,Graduate,700\n"
      + "college,Arts,1300\ncollege,Business,800\ncollege,Law,600\n",
    responses: "year,college,belong\n"
      + replies("First,Arts", 9, 3)
      + replies("First,Business", 5, 3)
      + replies("Graduate,Law", 6, 0)
      + replies("Graduate,Arts", 0, 1),
  }
}

// The graduate students are those in Law and Medicine, and one in Arts.
pub fn law_and_medicine_campus() -> Campus {
  Campus {
    totals: "year,First,3300\nyear,Graduate,1800\ncollege,Arts,2100\ncollege,Music,600\n"
      + "college,Nursing,700\ncollege,Law,800\ncollege,Medicine,900\n",
    responses: "year,college,belong\n"
      + replies("First,Arts", 13, 7)
      + replies("First,Music", 4, 2)
      + replies("First,Nursing", 3, 4)
      + replies("Graduate,Law", 6, 2)
      + replies("Graduate,Medicine", 5, 4)
      + replies("Graduate,Arts", 0, 1),
  }
}

// Housing is a trait, which some left blank. Greek house is thin.
pub fn housing_campus() -> Campus {
  Campus {
    totals: "load,Full-time,600\nload,Part-time,400\n",
    responses: "load,housing,belong\nFull-time,Commuter,\n"
      + replies("Full-time,Campus", 8, 2)
      + replies("Full-time,Greek house", 2, 1)
      + replies("Full-time,Commuter", 3, 2)
      + replies("Full-time,", 2, 1)
      + replies("Part-time,Campus", 1, 0)
      + replies("Part-time,Commuter", 1, 4)
      + replies("Part-time,", 0, 1)
      + replies("Part-time,Not given", 1, 0),
    traits: [
      Trait {
        column: "housing",
        categories: ["Commuter", "Campus", "Greek house", "Not given"],
        blank: "Not given",
      },
    ],
    merges: paths("housing", [("Greek house", "Campus")]),
  }
}
