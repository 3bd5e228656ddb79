{
  "time_zone": "America/New_York",
  "closed_weekdays": ["saturday", "sunday"],
  "holidays": ["2027-01-18", "2027-02-15", "2027-05-31"],
  "correction_days": 2,
  "exhibit_days": 0,
  "outage": { "down_seconds": 600, "within_last_seconds": 7200 },
  "clerks": [0],
  "deadlines": {
    "26-cv-0417/answer": "2027-01-16",
    "26-cv-0417/reply": "2036-03-14"
  }
}
