{
  "path": "h.h",
  "cases": [
    {
      "warning": {
        "line": 2,
        "column": 7,
        "message": "warning: unused variable ‘unused’ [-Wunused-variable]",
        "used_at": [
          "a.cc:2:22"
        ]
      },
      "verdict": {
        "choice": "excuse",
        "judged_on": "2027-01-07"
      },
      "digests": [
        "f9fe80d42538d12fd5ff2b2c8438434988a8abb4ce6d1e258676d8dbebb76db0"
      ]
    },
    {
      "warning": {
        "line": 2,
        "column": 7,
        "message": "warning: unused variable ‘unused’ [-Wunused-variable]",
        "used_at": [
          "b.cc:2:22"
        ]
      },
      "verdict": {
        "choice": "fix",
        "judged_on": "2027-01-07"
      },
      "digests": [
        "d535bd8bad8df86a08fa70765359f964b19d056ec89bdf6c5cf0f5204bc72083"
      ]
    }
  ],
  "lines": [
    "template <class T> int half(T x) {",
    "  int unused;",
    "  return x / 2;",
    "}",
    ""
  ]
}
