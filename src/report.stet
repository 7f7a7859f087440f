// The text of a report.
import time { Date }
import unicode
import ./earnings { Dollars, Earnings }
import ./inputs { Day, Energy, Reading, Status, units_per_wh }

type Mwh = Decimal(3)

// All that a report says about one day.
pub data Entry { date: Date, discharged: Mwh, charged: Mwh, earned: Earnings, status: Status }

pub fn Entry.of(date: Date, day: Day) -> Entry {
  Entry {
    date,
    discharged: metered(day, reading => reading.discharged),
    charged: metered(day, reading => reading.charged),
    earned: earnings.of_day(day),
    status: day.status(),
  }
}

// This includes energy that has no price yet.
fn metered(day: Day, energy: fn(Reading) -> Energy) -> Mwh {
  units = day.intervals.sum(interval => if interval.reading is some(reading) {
    energy(reading)
  } else {
    0
  })

  Mwh.units(units).div(units_per_wh * 1000, :half_up)
}

pub fn text(meter: Str, entries: [Entry]) -> Text {
  "Earnings of meter {meter}, in dollars, by market day (UTC+10)\n\n{earnings_table(entries)}"
}

fn earnings_table(entries: [Entry]) -> Text {
  var rows: List<List<Text>> = [
    ["Day", "MWh out", "MWh in", "Discharging", "Charging", "Earnings", "Status"],
  ]
  var total = Earnings {}
  for entry in entries {
    rows.push(
      ["{entry.date}", quantity(entry.discharged), quantity(entry.charged)]
        + amounts(entry.earned)
        + [describe(entry.status)]
    )
    total = total.plus(entry.earned)
  }

  discharged = entries.sum(entry => entry.discharged)
  charged = entries.sum(entry => entry.charged)
  final_days = entries.count(entry => entry.status is :final)
  rows.push(
    ["Total", quantity(discharged), quantity(charged)]
      + amounts(total)
      + ["{final_days} of {entries.size.with_noun("day", "days")} final"]
  )
  unicode.format_table(rows, [:left, :right, :right, :right, :right, :right])
}

fn quantity(energy: Mwh) -> Text { energy.text().with_commas() }

fn amounts(earned: Earnings) -> List<Text> {
  [earned.discharging, earned.charging, earned.net()].map(amount => amount.text().with_commas())
}

fn describe(status: Status) -> Text {
  :provisional(gaps) = status else return "final"
  reasons: List<(Int, Str, Str)> = [
    (gaps.missing_prices, "price", "missing"),
    (gaps.provisional_prices, "price", "provisional"),
    (gaps.missing_readings, "reading", "missing"),
    (gaps.estimated_readings, "reading", "estimated"),
  ]
  listed = reasons
    .filter(((count, _, _)) => count > 0)
    .map(((count, noun, state)) => "{count.with_noun(noun, "{noun}s")} {state}")
  "not final: {listed.join(", ")}"
}
