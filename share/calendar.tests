fn date(text: Str) -> Date { Date.parse(text) else panic("that isn't a date") }

test "a Sunday belongs to the week that it ends, even in a new year" {
  expect monday_of(date("2027-01-03")) == some(date("2026-12-28"))
  expect monday_of(date("2027-01-04")) == some(date("2027-01-04"))
  expect day_of(date("2027-01-03")) == 6
  expect date_of(date("2026-12-28"), 6) == date("2027-01-03")
  expect weeks_after(date("2027-03-01"), -1) == some(date("2027-02-22"))
}

test "a date at either end of the calendar has no week" {
  expect monday_of(date(each("0000-01-01", "9999-12-31"))) is none
}
