[
  {"name": "Nothing went wrong", "member": "M1001", "status": "gold",
   "booked": [
     {"date": "2026-02-03", "carrier": "ZA", "number": 100, "from": "BOS", "to": "JFK", "cabin": "economy"},
     {"date": "2026-02-03", "carrier": "ZA", "number": 12, "from": "JFK", "to": "LHR", "cabin": "business"}],
   "flown": [
     {"date": "2026-02-03", "carrier": "ZA", "number": 100, "from": "BOS", "to": "JFK", "cabin": "economy"},
     {"date": "2026-02-03", "carrier": "ZA", "number": 12, "from": "JFK", "to": "LHR", "cabin": "business"}]},
  {"name": "A storm in Miami", "member": "M1002", "status": "silver",
   "booked": [
     {"date": "2026-03-02", "carrier": "ZA", "number": 210, "from": "JFK", "to": "MIA", "cabin": "economy", "changed_by": "airline"},
     {"date": "2026-03-02", "carrier": "ZA", "number": 415, "from": "MIA", "to": "LAX", "cabin": "economy", "changed_by": "airline"},
     {"date": "2026-03-09", "carrier": "ZA", "number": 22, "from": "LAX", "to": "JFK", "cabin": "economy"}],
   "flown": [
     {"date": "2026-03-02", "carrier": "ZA", "number": 21, "from": "JFK", "to": "LAX", "cabin": "economy"},
     {"date": "2026-03-09", "carrier": "ZA", "number": 22, "from": "LAX", "to": "JFK", "cabin": "economy"}]},
  {"name": "Out on a partner, home the long way", "member": "M1001", "status": "gold",
   "booked": [
     {"date": "2026-04-11", "carrier": "ZA", "number": 12, "from": "JFK", "to": "LHR", "cabin": "economy", "changed_by": "airline"},
     {"date": "2026-04-18", "carrier": "ZA", "number": 13, "from": "LHR", "to": "JFK", "cabin": "economy", "changed_by": "airline"}],
   "flown": [
     {"date": "2026-04-11", "carrier": "ZB", "number": 80, "from": "EWR", "to": "LGW", "cabin": "economy"},
     {"date": "2026-04-18", "carrier": "ZA", "number": 340, "from": "LHR", "to": "MAD", "cabin": "economy"},
     {"date": "2026-04-18", "carrier": "ZA", "number": 77, "from": "MAD", "to": "JFK", "cabin": "economy"}]},
  {"name": "Downgraded, then upgraded", "member": "M1003", "status": "platinum",
   "booked": [
     {"date": "2026-05-06", "carrier": "ZA", "number": 7, "from": "SFO", "to": "HND", "cabin": "business", "changed_by": "airline"},
     {"date": "2026-05-20", "carrier": "ZA", "number": 8, "from": "HND", "to": "SFO", "cabin": "premium", "changed_by": "airline"}],
   "flown": [
     {"date": "2026-05-06", "carrier": "ZA", "number": 7, "from": "SFO", "to": "HND", "cabin": "economy"},
     {"date": "2026-05-20", "carrier": "ZA", "number": 8, "from": "HND", "to": "SFO", "cabin": "business"}]},
  {"name": "Stranded overnight as the chart changed", "member": "M1004", "status": "basic",
   "booked": [
     {"date": "2026-06-30", "carrier": "ZA", "number": 560, "from": "ORD", "to": "SEA", "cabin": "economy", "changed_by": "airline"}],
   "flown": [
     {"date": "2026-07-01", "carrier": "ZA", "number": 560, "from": "ORD", "to": "SEA", "cabin": "economy"}]},
  {"name": "A bus, and an airline that isn't a partner", "member": "M1002", "status": "silver",
   "booked": [
     {"date": "2026-08-14", "carrier": "ZA", "number": 101, "from": "BOS", "to": "JFK", "cabin": "economy", "changed_by": "airline"},
     {"date": "2026-08-14", "carrier": "ZA", "number": 30, "from": "JFK", "to": "CDG", "cabin": "premium", "changed_by": "airline"}],
   "flown": [
     {"date": "2026-08-14", "carrier": "ZX", "number": 9, "from": "JFK", "to": "CDG", "cabin": "premium"}]},
  {"name": "Chose the nonstop, and skipped the flight home", "member": "M1004", "status": "basic",
   "booked": [
     {"date": "2026-11-02", "carrier": "ZA", "number": 610, "from": "SEA", "to": "DEN", "cabin": "economy", "changed_by": "passenger"},
     {"date": "2026-11-02", "carrier": "ZA", "number": 644, "from": "DEN", "to": "ATL", "cabin": "economy", "changed_by": "passenger"},
     {"date": "2026-11-06", "carrier": "ZA", "number": 691, "from": "ATL", "to": "SEA", "cabin": "economy", "changed_by": "passenger"}],
   "flown": [
     {"date": "2026-11-02", "carrier": "ZA", "number": 690, "from": "SEA", "to": "ATL", "cabin": "economy"}]}
]
