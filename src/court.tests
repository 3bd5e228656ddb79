import ./helpers/courts { example, with_busy_seconds }

fn example_with(was: Str, now: Str) -> Court { parse(example.replace(was, now)) }
fn date(text: Str) -> Date { Date.parse(text) else panic("that's a date") }
fn moment(text: Str) -> Moment { time.parse(text) else panic("that's a time") }

test "a deadline on a Saturday moves past the weekend and the holiday that follows it" {
  court = parse(example)
  expect court.last_day_for_main("26-cv-0417/answer") == date("2027-01-19")
  expect court.last_day_for_exhibits(date("2027-01-19")) == date("2027-01-19")
  expect court.last_day_for_main("26-cv-0417/appeal") is none
}

test "extra days for exhibits are court days" {
  court = example_with(`"exhibit_days": 0`, `"exhibit_days": 4`)
  expect court.last_day_for_exhibits(date("2027-01-19")) == date("2027-01-25")
}

test "a correction period starts from the court's date, and not the one in UTC" {
  thursday_night = moment("2027-01-15T04:59:00Z")
  expect parse(example).last_day_to_correct(thursday_night) == date("2027-01-19")
  expect parse(example).last_day_to_correct(thursday_night + 1m) == date("2027-01-20")

  no_period = example_with(`"correction_days": 2`, `"correction_days": 0`)
  expect no_period.last_day_to_correct(thursday_night) is none
}

test "cutoffs follow the court's clocks when they change" {
  expect parse(example).deadline(date("2027-03-12"), moment("2027-03-15T12:00:00Z"))
    == [moment("2027-03-13T05:00:00Z"), moment("2027-03-16T04:00:00Z")]
}

test "a closing time that comes twice or never is read in the filer's favor" {
  (closing, day, expected) = each(
    ("17:00", "2027-03-12", "2027-03-12T22:00:00Z"),
    ("01:30", "2027-11-07", "2027-11-07T06:30:00Z"),
    ("02:30", "2027-03-14", "2027-03-14T07:30:00Z"),
  )
  court = example_with(`"clerks"`, "\"closing_time\": \"{closing}\", \"clerks\"")
  expect court.cutoff(date(day)) == moment(expected)
}

test "rules with a slip in them are refused" {
  (was, now, reason) = each(
    ("New_York", "Gotham", "no time zone"),
    (`"holidays"`, `"holydays"`, "holydays"),
    ("2027-01-16", "0027-01-16", "2000 to 2999"),
    ("2027-02-15", "2027-02-30", "holidays"),
    ("600", "7201", "more than"),
    (`"clerks"`, `"closing_time": "00:00", "clerks"`, "midnight"),
    ("26-cv-0417/reply", "26-cv-0417/answer", "deadlines"),
    (`"sunday"`, `"sunday", "monday", "tuesday", "wednesday", "thursday", "friday"`, "every day"),
  )
  expect example_with(was, now) fails e and "{e.reason}".contains(reason)
}

test "busy_seconds is a whole number up to an hour, and a minute if it's left out" {
  expect parse(example).longest_wait() == 1m
  for seconds in [0, 300, 3600] {
    expect parse(with_busy_seconds(example, seconds)).longest_wait() == seconds * 1s
  }

  mistake = each("-1", "3601", "1.5", `"60"`, "null", "true", "[]")
  expect parse(with_busy_seconds(example, mistake)) fails e
    and "{e.reason}".contains("busy_seconds")
}

type Offset = Int where 0 <= it <= 30
type Days = Int where 0 <= it <= 6

// One weekday is always open. The offsets count from Monday 2028-02-14, so they cross a leap day.
test "every last day is the one that a count along the calendar gives" (
  closed: [Bool; 7],
  open_weekday: Days,
  holidays: List<Offset>,
  due: Offset,
  extra_days: Days,
) {
  days = List.filled_by(400, i => date("2028-02-14").plus_days(i) else panic("it's in 2029"))
  closed_weekdays = List.filled_by(7, i => i).filter(i => closed[i] and i != open_weekday)
  court = parse("""
    \{
      "time_zone": "UTC", "clerks": [], "outage": \{ "down_seconds": 1, "within_last_seconds": 1 },
      "closed_weekdays": {json.encode(closed_weekdays.map(i => copy Weekday.all[i].name))},
      "holidays": {json.encode(holidays.map(i => days[i]))},
      "correction_days": {extra_days}, "exhibit_days": {extra_days},
      "deadlines": \{ "answer": "{days[due]}" }
    }
    """)

  open = List
    .filled_by(400, i => i)
    .filter(i => not closed_weekdays.has(i % 7) and not holidays.any(holiday => holiday == i))
  from_due = open.filter(i => i >= due).map(i => days[i])
  after_due = open.filter(i => i > due).map(i => days[i])
  expect court.last_day_for_main("answer") == from_due[0]
  expect court.last_day_for_exhibits(from_due[0]) == from_due[extra_days]
  expect court.last_day_to_correct(moment("{days[due]}T23:59:59Z"))
    == if extra_days == 0 { none } else { some(after_due[extra_days - 1]) }
  expect court.deadline(from_due[0], moment("{from_due[2]}T12:00:00Z"))
    == from_due[..3].map(day => moment("{day}T00:00:00Z") + 24h)
}
