import ./samples { date }

fn moment(text: Str) -> Moment { time.parse(text) else panic("that's a timestamp") }

test "the market's day turns at 14:00 UTC, in summer and in winter" {
  expect date_at(moment("2027-01-03T13:59:59Z")) == date("2027-01-03")
  expect date_at(moment("2027-01-03T14:00:00Z")) == date("2027-01-04")
  expect start_of(date("2026-07-01")) == moment("2026-06-30T14:00:00Z")
}

test "a label is in market time" {
  expect parse_label("2027/01/04 00:05:00") == moment("2027-01-04T00:05:00+10:00")
  expect parse_label(each("", "2027-01-04T00:05:00Z", "2027/02/30 00:05:00")) is none
}

test "only the starts of the day's own intervals have slots" {
  day = date("2027-01-04")
  expect slot_starting(day, moment("2027-01-04T00:00:00+10:00")) == 0
  expect slot_starting(day, moment("2027-01-04T23:55:00+10:00")) == 287
  stray = each("03T23:55:00", "03T23:59:00", "04T00:01:00", "04T00:05:00.001", "05T00:00:00")
  expect slot_starting(day, moment("2027-01-{stray}+10:00")) is none
}

// The claims take the library's reading of a label as given, so this writes labels by hand.
test "every label of a day reads as the time that it shows" (days_on: u16) {
  day = first_date.plus_days(days_on) else panic("that's before the year 9999")
  for slot in 0..288 {
    clock = "{(slot / 12).zero_pad(2)}:{(slot % 12 * 5).zero_pad(2)}:00"
    label = "{day.year}/{day.month.zero_pad(2)}/{day.day.zero_pad(2)} {clock}"
    expect parse_label(label) == moment("{day}T{clock}+10:00")
  }
}
