[{"name": "West", "member": "M1", "status": "basic",
  "booked": [
    {"date": "2026-03-02", "carrier": "ZA", "number": 1, "from": "JFK", "to": "LAX", "cabin": "economy", "changed_by": "airline"}],
  "flown": [
    {"date": "2026-03-02", "carrier": "ZB", "number": 7, "from": "JFK", "to": "LAX", "cabin": "economy"}]}]
