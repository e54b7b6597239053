[
  {"carrier": "ZA", "since": "2026-01-01", "minimum": 500,
   "cabins": {"economy": 100, "premium": 110, "business": 150, "first": 200},
   "statuses": {"silver": 25, "gold": 50, "platinum": 100}},
  {"carrier": "ZA", "since": "2026-07-01", "minimum": 250,
   "cabins": {"economy": 75, "premium": 100, "business": 150, "first": 200},
   "statuses": {"silver": 25, "gold": 50, "platinum": 100}},
  {"carrier": "ZB", "since": "2026-01-01", "minimum": 250,
   "cabins": {"economy": 50, "premium": 100, "business": 125, "first": 150},
   "statuses": {"silver": 0, "gold": 25, "platinum": 25}},
  {"carrier": "ZC", "since": "2026-01-01", "minimum": 0,
   "cabins": {"economy": 25, "premium": 50, "business": 100, "first": 100}},
  {"carrier": "ZC", "since": "2026-10-01", "minimum": 0,
   "cabins": {"economy": 0, "premium": 0, "business": 0, "first": 0}}
]
