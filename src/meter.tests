import ./samples { date }

fn fetch(day: Str, rows: [Text]) -> List<Reading?> {
  var http = web.FakeHttp { replies: [web.reply(200, "\{\"readings\": [{rows.join(",")}]}")] }
  server = web.Client { site: web.site("https://meter.example") }
  with Http = edit http { fetch_readings(server, "2001", date(day)) }
}

fn row(
  start: Str,
  minutes: Int,
  export_kwh: Str = "1",
  import_kwh: Str = "0",
  quality: Str = "actual",
) -> Text {
  json.object()
    .put("start", start)
    .put("minutes", minutes)
    .raw("export_kwh", export_kwh)
    .raw("import_kwh", import_kwh)
    .put("quality", quality)
    .finish()
}

fn slots_read(day: Str, rows: [Text]) -> List<Int> {
  var slots = List<Int>()
  for slot, reading in fetch(day, rows) {
    if reading is not none { slots.push(slot) }
  }

  slots
}

fn refusal(rows: [Text]) -> Text {
  _ = fetch("2027-01-04", rows) catch e { return e.operator_message() }
  "accepted"
}

// When the market's day begins, by Adelaide's summer time.
const day_start = "2027-01-04T00:30:00+10:30"

test "a reading is shared exactly among its intervals, with the directions apart" {
  (minutes, count) = each((5, 1), (15, 3), (30, 6))
  readings = fetch("2027-01-04", [row(day_start, minutes, "0.001", "0.007")])
  expected = Reading { discharged: 6 / count, charged: 42 / count, is_actual: true }
  expect readings[..count].all(reading => reading == expected)
  expect readings[count..].all(reading => reading is none)
}

test "the market's day starts at 23:30 in Adelaide's winter, and ends at 00:30 in its summer" {
  expect slots_read("2026-07-01", [row("2026-06-30T23:30:00+09:30", 5)]) == [0]
  expect slots_read("2027-01-04", [row("2027-01-05T00:15:00+10:30", 15)]) == [285, 286, 287]
}

test "the hour that's repeated when the clocks go back is two different hours" {
  rows = [row("2026-04-05T02:00:00+10:30", 5), row("2026-04-05T02:00:00+09:30", 5)]
  expect slots_read("2026-04-05", rows) == [18, 30]
}

test "the hour that's skipped when the clocks go forward leaves no gap" {
  rows = [row("2026-10-04T03:00:00+10:30", 5), row("2026-10-04T01:55:00+09:30", 5)]
  expect slots_read("2026-10-04", rows) == [29, 30]
}

test "an estimate or a substitute isn't an actual reading" {
  quality = each("estimated", "substituted")
  expect fetch("2027-01-04", [row(day_start, 5, quality: quality)])[0]?.is_actual == false
}

test "readings that overlap are refused, however they're labeled" {
  second = each(day_start, "2027-01-03T14:25:00Z")
  expect refusal([row(day_start, 30), row(second, 5)]).contains("overlaps another")
}

test "a reading that's out of step or outside the day is refused" {
  start = each("04T00:00:00", "04T00:35:00", "04T00:30:01", "05T00:15:00", "05T00:30:00")
  expect refusal([row("2027-01-{start}+10:30", 30)]).contains("isn't the start of one of the day's")
}

test "a label with no offset is refused, since it could mean either of two times" {
  expect refusal([row("2027-01-04T00:30:00", 30)]).contains("isn't a time with a UTC offset")
}

test "an unknown length or quality, or energy that's out of range, is refused" {
  expect refusal([row(day_start, each(0, 10, 60))]).contains("must be 5, 15 or 30")
  expect refusal([row(day_start, 5, quality: "guessed")]).contains("quality")
  energy = each("-0.001", "10000000.001", "0.0001", "null")
  expect refusal([row(day_start, 5, export_kwh: energy)]).contains("export_kwh")
  expect refusal([row(day_start, 5, import_kwh: energy)]).contains("import_kwh")
}
