// The text of a report.
import time { Date }
import unicode
import ./changes { Cause, Revision }
import ./earnings { Dollars, Earnings }
import ./inputs { Day, Energy, Reading, Status, units_per_wh }
import ./saved { Reported }

type Mwh = Decimal(3)

// All that a report says about one day. `earlier` is none if no report has had this day.
pub data Entry {
  date: Date,
  discharged: Mwh,
  charged: Mwh,
  status: Status,
  revision: Revision,
  earlier: Earlier?,
}

pub data Earlier { reported_on: Date, status: Status }

pub fn Entry.of(date: Date, previous: Reported?, day: Day) -> Entry {
  Entry {
    date,
    discharged: metered(day, reading => reading.discharged),
    charged: metered(day, reading => reading.charged),
    status: day.status(),
    revision: changes.explain(previous?.day else Day.empty(), day),
    earlier: previous.map(was => Earlier { reported_on: was.on, status: was.day.status() }),
  }
}

// This includes energy that has no price yet.
fn metered(day: Day, energy: fn(Reading) -> Energy) -> Mwh {
  units = day.intervals.sum(interval => if interval.reading is some(reading) {
    energy(reading)
  } else {
    0
  })

  Mwh.units(units).div(units_per_wh * 1000, :half_up)
}

pub fn text(meter: Str, entries: [Entry]) -> Text {
  total = changes.total(entries.map(entry => entry.revision))
  difference = signed(total.current.net() - total.previous.net())
  """
    Earnings of meter {meter}, in dollars, by market day (UTC+10)

    {earnings_table(entries, total.current)}
    Change since these days were last reported: {difference}

    {changes_table(entries, total)}
    """
}

type Row = List<Text>

fn earnings_table(entries: [Entry], total: Earnings) -> Text {
  var rows: List<Row> = [
    ["Day", "MWh out", "MWh in", "Discharging", "Charging", "Earnings", "Status"],
  ]
  for entry in entries {
    energy = quantities(entry.discharged, entry.charged)
    rows.push(row("{entry.date}", energy + amounts(entry.revision.current), describe(entry.status)))
  }

  total_energy =
    quantities(entries.sum(entry => entry.discharged), entries.sum(entry => entry.charged))
  final_days = entries.count(entry => entry.status is :final)
  rows.push(
    row(
      "Total",
      total_energy + amounts(total),
      "{final_days} of {entries.size.with_noun("day", "days")} final",
    )
  )
  unicode.format_table(rows, [:left, :right, :right, :right, :right, :right])
}

// Each block of rows leads from the previous earnings, through the causes, to the current ones.
fn changes_table(entries: [Entry], total: Revision) -> Text {
  var rows: List<Row> = [
    ["Day", "Cause", "Intervals", "Discharging", "Charging", "Earnings", "Status"],
  ]
  for entry in entries { rows.append(titled("{entry.date}", day_changes(entry))) }

  causes = Cause.all.map(cause => cause_row(total, cause))
  rows.append(
    titled(
      "Total",
      [balance_row("Previously reported", total.previous)]
        + causes
        + [balance_row("This report", total.current)],
    )
  )
  unicode.format_table(rows, [:left, :left, :right, :right, :right, :right])
}

// Returns no rows for a day that has nothing to explain.
fn day_changes(entry: Entry) -> List<Row> {
  revision = entry.revision
  causes = Cause.all
    .filter(cause => revision.effect(cause).intervals != 0)
    .map(cause => cause_row(revision, cause))
  earlier = entry.earlier else return causes
  if causes.is_empty() and finality(earlier.status) == finality(entry.status) { return [] }

  first =
    balance_row("Report of {earlier.reported_on}", revision.previous) + [finality(earlier.status)]
  last = balance_row("This report", revision.current) + [finality(entry.status)]
  [first] + causes + [last]
}

fn balance_row(label: Str, earned: Earnings) -> Row { [Text(label), ""] + amounts(earned) }

fn cause_row(revision: Revision, cause: Cause) -> Row {
  effect = revision.effect(cause)
  [cause_label(cause), effect.intervals.with_commas()]
    + columns(effect.amount).map(amount => signed(amount))
}

table cause_label(cause: Cause) -> Str {
  :prices   => "Price changes"
  :meter    => "Meter changes"
  :new_data => "New data"
}

// Adds a first column, with the title in its first row.
fn titled(title: Str, rows: [Row]) -> List<Row> {
  List.filled_by(rows.size, at => [if at == 0 { title } else { "" }] + rows[at])
}

fn row(title: Str, figures: [Text], status: Str) -> Row { [title] + figures + [status] }

fn quantities(discharged: Mwh, charged: Mwh) -> List<Text> {
  [discharged, charged].map(energy => energy.text().with_commas())
}

fn columns(earned: Earnings) -> List<Dollars> {
  [earned.discharging, earned.charging, earned.net()]
}

fn amounts(earned: Earnings) -> List<Text> {
  columns(earned).map(amount => amount.text().with_commas())
}

fn signed(amount: Dollars) -> Text {
  "{if amount > 0 { "+" } else { "" }}{amount.text().with_commas()}"
}

table finality(status: Status) -> Str {
  :final          => "final"
  :provisional(_) => "not final"
}

fn describe(status: Status) -> Text {
  :provisional(gaps) = status else return finality(status)
  reasons: List<(Int, Str, Str)> = [
    (gaps.missing_prices, "price", "missing"),
    (gaps.provisional_prices, "price", "provisional"),
    (gaps.missing_readings, "reading", "missing"),
    (gaps.estimated_readings, "reading", "estimated"),
  ]
  listed = reasons
    .filter(((count, _, _)) => count > 0)
    .map(((count, noun, state)) => "{count.with_noun(noun, "{noun}s")} {state}")
  "{finality(status)}: {listed.join(", ")}"
}
