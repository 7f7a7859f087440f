// The text of a report. It does no arithmetic, since the claims on the figures wouldn't cover that.
import unicode
import ./changes { Cause }
import ./detail { DayDetail, IntervalRow, Section, Value }
import ./earnings { Dollars }
import ./figures { Amounts, CauseRow, Entry, Figures, Mwh }
import ./inputs { Status }
import ./market_time
import ./numbering { ReportNumber }

pub fn text(
  meter: Str,
  shown: Figures,
  since: ReportNumber? = none,
  details: List<DayDetail>? = none,
) -> Text {
  ending = if details is some(days) { "\n{detail_table(days)}" } else { "" }
  """
    Earnings of meter {meter}, in dollars, by market day (UTC+10)

    {earnings_table(shown)}
    Change since {baseline(since)}: {signed(shown.difference)}

    {changes_table(shown)}{ending}
    """
}

// What `--brief` prints in place of the whole text.
pub fn no_change_line(meter: Str, shown: Figures, since: ReportNumber?) -> Text {
  (first, last) = (shown.entries[0].date, shown.entries[shown.entries.size - 1].date)
  totals = "earnings {shown.total.current.earnings.text().with_commas()}, {final_count(shown)}"
  "No change for {meter} from {first} to {last} since {baseline(since)}: {totals}\n"
}

fn baseline(since: ReportNumber?) -> Text {
  since.map(number => "report {number.label()}") else "these days were last reported"
}

fn final_count(shown: Figures) -> Text {
  "{shown.final_days.with_commas()} of {shown.entries.size.with_noun("day", "days")} final"
}

type Row = List<Text>

fn earnings_table(shown: Figures) -> Text {
  var rows: List<Row> = [
    ["Day", "MWh out", "MWh in", "Discharging", "Charging", "Earnings", "Status"],
  ]
  for entry in shown.entries {
    energy = quantities(entry.discharged, entry.charged)
    rows.push(
      row("{entry.date}", energy + amounts(entry.explanation.current), describe(entry.status))
    )
  }

  rows.push(
    row(
      "Total",
      quantities(shown.discharged, shown.charged) + amounts(shown.total.current),
      final_count(shown),
    )
  )
  unicode.format_table(rows, [:left, :right, :right, :right, :right, :right])
}

// Each block of rows leads from the previous earnings, through the causes, to the current ones.
fn changes_table(shown: Figures) -> Text {
  var rows: List<Row> = [
    ["Day", "Cause", "Intervals", "Discharging", "Charging", "Earnings", "Status"],
  ]
  for entry in shown.entries { rows.append(titled("{entry.date}", day_changes(entry))) }

  total = shown.total
  rows.append(
    titled(
      "Total",
      [balance_row("Previously reported", total.previous)]
        + total.causes.map(cause_row)
        + [balance_row("This report", total.current)],
    )
  )
  unicode.format_table(rows, [:left, :left, :right, :right, :right, :right])
}

fn day_changes(entry: Entry) -> List<Row> {
  day = entry.explanation
  match entry.listing {
    :unchanged => []
    :first_report => day.causes.map(cause_row)
    :revised(earlier) => {
      first =
        balance_row("Report of {earlier.reported_on}", day.previous) + [finality(earlier.status)]
      last = balance_row("This report", day.current) + [finality(entry.status)]
      [first] + day.causes.map(cause_row) + [last]
    }
  }
}

fn balance_row(label: Str, earned: Amounts) -> Row { [Text(label), ""] + amounts(earned) }

fn cause_row(effect: CauseRow) -> Row {
  [cause_label(effect.cause), effect.intervals.with_commas()] + signed_amounts(effect.amounts)
}

table cause_label(cause: Cause) -> Str {
  :prices   => "Price changes"
  :meter    => "Meter changes"
  :new_data => "New data"
}

fn detail_table(days: [DayDetail]) -> Text {
  var rows: List<Row> = [
    ["Day", "Cause", "Ends", "Price", "kWh out", "kWh in", "Discharging", "Charging", "Earnings"],
  ]
  for day in days {
    for cells in section_rows(day.prices) { rows.push(["{day.date}", "Price"] + cells) }
    for cells in section_rows(day.meter) { rows.push(["{day.date}", "Meter"] + cells) }
  }

  if rows.size == 1 { return "No price or meter changes.\n" }
  unicode.format_table(rows, [:left, :left, :left, :right, :right, :right, :right, :right, :right])
}

fn section_rows(section: Section) -> List<Row> {
  var rows = section.rows.map(interval_row)
  if section.rounding is some(left) { rows.push(["Rounding", "", "", ""] + signed_amounts(left)) }
  rows
}

fn interval_row(change: IntervalRow) -> Row {
  [market_time.end_label(change.slot), cell(change.price, rate => rate.text())]
    + [change.discharged, change.charged].map(energy => cell(energy, kwh => kwh.text()))
    + signed_amounts(change.amounts)
}

fn cell<T: Plain>(value: Value<T>, digits: fn(T) -> Text) -> Text {
  sides = [value.was, value.now].map(side => side.map(digits)?.with_commas() else "none")
  if value.is_changed { sides.join(" -> ") } else { sides[0] }
}

// Adds a first column, with the title in its first row.
fn titled(title: Str, rows: [Row]) -> List<Row> {
  List.filled_by(rows.size, at => [if at == 0 { title } else { "" }] + rows[at])
}

fn row(title: Str, cells: [Text], status: Str) -> Row { [title] + cells + [status] }

fn quantities(discharged: Mwh, charged: Mwh) -> List<Text> {
  [discharged, charged].map(energy => energy.text().with_commas())
}

fn columns(earned: Amounts) -> List<Dollars> {
  [earned.discharging, earned.charging, earned.earnings]
}

fn amounts(earned: Amounts) -> List<Text> {
  columns(earned).map(amount => amount.text().with_commas())
}

fn signed_amounts(change: Amounts) -> List<Text> { columns(change).map(amount => signed(amount)) }

fn signed(amount: Dollars) -> Text {
  "{if amount > 0 { "+" } else { "" }}{amount.text().with_commas()}"
}

table finality(status: Status) -> Str {
  :final        => "final"
  :not_final(_) => "not final"
}

fn describe(status: Status) -> Text {
  :not_final(gaps) = status else return finality(status)
  reasons: List<(Int, Str, Str)> = [
    (gaps.missing_prices, "price", "missing"),
    (gaps.provisional_prices, "price", "provisional"),
    (gaps.missing_readings, "reading", "missing"),
    (gaps.estimated_readings, "reading", "estimated"),
  ]
  listed = reasons
    .filter(((count, _, _)) => count > 0)
    .map(((count, noun, state)) => "{count.with_noun(noun, "{noun}s")} {state}")
  "{finality(status)}: {listed.join(", ")}"
}
