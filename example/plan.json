{
  "cap": 4,
  "min_respondents": 15,
  "thin_below": 15,
  "merges": {
    "year": {"Fifth-year": "Senior", "Senior": "Junior"},
    "college": {"Music": "Arts and Sciences"}
  },
  "questions": [
    {
      "column": "belong",
      "title": "Do you feel that you belong here?",
      "answers": ["Yes", "No"],
      "by": ["year", "college"]
    },
    {
      "column": "advising",
      "title": "How would you rate your advising?",
      "answers": ["Good", "Fair", "Poor"],
      "by": ["load"]
    }
  ]
}
