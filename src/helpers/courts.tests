// The courts' rules that the tests share, and the edits that they make to them.

// Its only clerk is user 0.
pub const example: Str = embed "../../examples/court.json"

// A scene begins on Monday 2027-03-01 at 09:00 UTC, and this court closes two minutes later.
pub const closing_soon: Str = """
  \{
    "time_zone": "Europe/London",
    "closing_time": "09:02",
    "closed_weekdays": ["saturday", "sunday"],
    "holidays": ["2027-03-02"],
    "correction_days": 2,
    "exhibit_days": 0,
    "outage": \{ "down_seconds": 30, "within_last_seconds": 100 },
    "clerks": [],
    "deadlines": \{ "answer": "2027-03-01" }
  }
  """

// A scene's one user is this court's clerk.
pub const closing_at_midnight: Str = """
  \{
    "time_zone": "UTC", "closed_weekdays": ["saturday", "sunday"], "holidays": [], "clerks": [0],
    "correction_days": 2, "exhibit_days": 0,
    "outage": \{ "down_seconds": 600, "within_last_seconds": 7200 },
    "deadlines": \{
      "today": "2027-03-01", "answer": "2027-03-02", "reply": "2027-03-05", "appeal": "2027-03-10"
    }
  }
  """

// The value needn't be a valid one.
pub fn with_busy_seconds<T: Shown>(rules: Str, value: T) -> Text {
  rules.replace(`"clerks"`, "\"busy_seconds\": {value}, \"clerks\"")
}
