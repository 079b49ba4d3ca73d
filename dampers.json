{
  "device": {"instance": 1234, "name": "Air handler 1"},
  "dampers": [
    {"instance": 1, "name": "Outside air", "relinquish_default": 20, "stroke_seconds": 10, "cov_increment": 5},
    {"instance": 2, "name": "Return air", "relinquish_default": 80},
    {"instance": 3, "name": "Exhaust air"}
  ]
}
