{
  "path": "a.py",
  "cases": [
    {
      "warning": {
        "line": 1,
        "message": "No copyright",
        "is_whole_file": true
      },
      "verdict": {
        "choice": "excuse",
        "judged_on": "2027-01-07"
      }
    },
    {
      "warning": {
        "line": 1,
        "message": "T201 print"
      },
      "earlier": {
        "doubt": "line_changed",
        "code": "print(1)",
        "message": "T201 print",
        "verdict": {
          "choice": "fix",
          "judged_on": "2027-01-07"
        }
      }
    }
  ],
  "dormant": [
    {
      "warning": {
        "line": 2,
        "message": "S307 eval"
      }
    }
  ],
  "lines": [
    "print(11)",
    "eval(s)",
    ""
  ]
}
