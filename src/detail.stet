// The intervals behind each day's price and meter changes. The report module only lays these out.
import time { Date }
import ./changes { Cause }
import ./earnings { Earnings }
import ./figures { Amounts }
import ./inputs { Day, Energy, Interval, Rate, intervals_per_day, units_per_wh }
import ./market_time { Slot }
import ./saved { History }

pub type Kwh = Decimal(3)

// A value on either side of a change. It may have changed though both are rounded alike.
pub data Value<T> { was: T?, now: T?, is_changed: Bool }

pub data IntervalRow {
  slot: Slot,
  price: Value<Rate>,
  discharged: Value<Kwh>,
  charged: Value<Kwh>,
  amounts: Amounts,
}

// A day's rows for one cause. `rounding` is what's left of its figures in the table of changes.
pub data Section { rows: List<IntervalRow>, rounding: Amounts? }

pub data DayDetail { date: Date, prices: Section, meter: Section }

pub fn compare(history: History, days: Map<Date, Day>) -> List<DayDetail> {
  var details = List<DayDetail>()
  for date, day in days {
    details.push(DayDetail.of(date, history.days.get(date)?.day else Day.empty(), day))
  }

  details
}

pub fn DayDetail.of(date: Date, previous: Day, current: Day) -> DayDetail {
  revision = changes.explain(previous, current)
  DayDetail {
    date,
    prices: Section.of(rows_for(previous, current, :prices), revision.prices.amount),
    meter: Section.of(rows_for(previous, current, :meter), revision.meter.amount),
  }
}

fn Section.of(take rows: List<IntervalRow>, total: Earnings) -> Section {
  left = Earnings {
    discharging: total.discharging - rows.sum(row => row.amounts.discharging),
    charging: total.charging - rows.sum(row => row.amounts.charging),
  }

  Section { rows, rounding: if left == Earnings {} { none } else { Amounts.of(left) } }
}

fn rows_for(previous: Day, current: Day, cause: Cause) -> List<IntervalRow> {
  var rows = List<IntervalRow>()
  for slot in 0..intervals_per_day {
    (was, now) = (previous.intervals[slot], current.intervals[slot])
    if changes.is_changed(was, now, cause) { rows.push(IntervalRow.of(slot, was, now, cause)) }
  }

  rows
}

// As in the table of changes, an interval gets its new price first, and then its new reading.
fn IntervalRow.of(slot: Slot, was: Interval, now: Interval, cause: Cause) -> IntervalRow {
  require cause is not :new_data

  repriced = Interval { price: now.price, reading: was.reading }
  (start, end) = if cause is :prices { (was, repriced) } else { (repriced, now) }
  IntervalRow {
    slot,
    price: Value {
      was: start.price?.rate,
      now: end.price?.rate,
      is_changed: start.price?.rate != end.price?.rate,
    },
    discharged: energy_value(start.reading?.discharged, end.reading?.discharged),
    charged: energy_value(start.reading?.charged, end.reading?.charged),
    amounts: Amounts.of(earnings.of_change(start, end)),
  }
}

fn energy_value(was: Energy?, now: Energy?) -> Value<Kwh> {
  Value { was: was.map(in_kwh), now: now.map(in_kwh), is_changed: was != now }
}

fn in_kwh(energy: Energy) -> Kwh { Kwh.units(energy).div(units_per_wh, :half_up) }
