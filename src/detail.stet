// The intervals behind each day's price and meter changes. The report module only lays these out.
import time { Date }
import ./changes { Cause, Effect, count_touched, exact_effect, touches }
import ./earnings { Earnings, nearest_cent }
import ./figures { Amounts }
import ./inputs { Day, Energy, Interval, Rate, intervals_per_day, units_per_wh }
import ./market_time { Slot }
import ./saved { History }

pub type Kwh = Decimal(3)

// A value on either side of a change. It may have changed though both are rounded alike.
pub data Value<T> { was: T?, now: T?, is_changed: Bool }

pub data IntervalRow {
  slot: Slot,
  price: Value<Rate>,
  discharged: Value<Kwh>,
  charged: Value<Kwh>,
  amounts: Amounts,
}

// A day's rows for one cause. `rounding` is what's left of its figures in the table of changes.
pub data Section { rows: List<IntervalRow>, rounding: Amounts? }

pub data DayDetail { date: Date, prices: Section, meter: Section }

spec fn is_detail_for(detail: DayDetail, date: Date, previous: Day, current: Day) -> Bool {
  detail.date == date
    and lists_changes(detail.prices.rows, previous, current, :prices)
    and lists_changes(detail.meter.rows, previous, current, :meter)
    and adds_up(detail.prices, changes.explain(previous, current).prices)
    and adds_up(detail.meter, changes.explain(previous, current).meter)
}

// Each interval that a cause changed has one row, in order of time, and no other has any.
spec fn lists_changes(rows: [IntervalRow], previous: Day, current: Day, cause: Cause) -> Bool {
  (every at in 1..rows.size { rows[at - 1].slot < rows[at].slot })
    and (every slot in 0..intervals_per_day {
      if touches(previous.intervals[slot], current.intervals[slot], cause) {
        any row in rows { row.slot == slot }
      }
    })
    and every row in rows {
      is_row_for(row, previous.intervals[row.slot], current.intervals[row.slot], cause)
    }
}

// The cause changed this interval, and the row has its exact effect, rounded to the cent.
spec fn is_row_for(row: IntervalRow, was: Interval, now: Interval, cause: Cause) -> Bool {
  touches(was, now, cause)
    and row.amounts.discharging.units == nearest_cent(exact_effect(was, now, cause, :discharging))
    and row.amounts.charging.units == nearest_cent(exact_effect(was, now, cause, :charging))
}

// A section agrees with its row in the table of changes, in the count and all three columns.
spec fn adds_up(section: Section, effect: Effect) -> Bool {
  (rows, rounding, total) = (section.rows, section.rounding, effect.amount)
  rows.size == effect.intervals
    and rows.sum(row => row.amounts.discharging) + (rounding?.discharging else 0)
      == total.discharging
    and rows.sum(row => row.amounts.charging) + (rounding?.charging else 0) == total.charging
    and rows.sum(row => row.amounts.earnings) + (rounding?.earnings else 0)
      == total.discharging + total.charging
    and if rounding is some(left) { left.discharging != 0 or left.charging != 0 }
}

pub fn compare(history: History, days: Map<Date, Day>) -> List<DayDetail> {
  // Each day is compared with the same inputs as in `figures.compare`.
  claim result.size == days.size
  claim every at, day in days.entry_list() {
    is_detail_for(result[at], day.key, history.days.get(day.key)?.day else Day.empty(), day.value)
  }

  var details = List<DayDetail>()
  for date, day in days {
    details.push(DayDetail.of(date, history.days.get(date)?.day else Day.empty(), day))
  }

  details
}

pub fn DayDetail.of(date: Date, previous: Day, current: Day) -> DayDetail {
  claim is_detail_for(result, date, previous, current)

  revision = changes.explain(previous, current)
  DayDetail {
    date,
    prices: Section.of(rows_for(previous, current, :prices), revision.prices.amount),
    meter: Section.of(rows_for(previous, current, :meter), revision.meter.amount),
  }
}

fn Section.of(take rows: List<IntervalRow>, total: Earnings) -> Section {
  left = Earnings {
    discharging: total.discharging - rows.sum(row => row.amounts.discharging),
    charging: total.charging - rows.sum(row => row.amounts.charging),
  }

  Section { rows, rounding: if left == Earnings {} { none } else { Amounts.of(left) } }
}

fn rows_for(previous: Day, current: Day, cause: Cause) -> List<IntervalRow> {
  claim lists_changes(result, previous, current, cause)
  claim result.size == count_touched(previous, current, cause)

  var rows = List<IntervalRow>()
  for slot in 0..intervals_per_day {
    (was, now) = (previous.intervals[slot], current.intervals[slot])
    if changes.is_changed(was, now, cause) { rows.push(IntervalRow.of(slot, was, now, cause)) }
  }

  rows
}

// As in the table of changes, an interval gets its new price first, and then its new reading.
fn IntervalRow.of(slot: Slot, was: Interval, now: Interval, cause: Cause) -> IntervalRow {
  require cause is not :new_data
  claim result.slot == slot
  claim if touches(was, now, cause) { is_row_for(result, was, now, cause) }

  repriced = Interval { price: now.price, reading: was.reading }
  (start, end) = if cause is :prices { (was, repriced) } else { (repriced, now) }
  IntervalRow {
    slot,
    price: Value {
      was: start.price?.rate,
      now: end.price?.rate,
      is_changed: start.price?.rate != end.price?.rate,
    },
    discharged: energy_value(start.reading?.discharged, end.reading?.discharged),
    charged: energy_value(start.reading?.charged, end.reading?.charged),
    amounts: Amounts.of(earnings.of_change(start, end)),
  }
}

fn energy_value(was: Energy?, now: Energy?) -> Value<Kwh> {
  Value { was: was.map(in_kwh), now: now.map(in_kwh), is_changed: was != now }
}

fn in_kwh(energy: Energy) -> Kwh { Kwh.units(energy).div(units_per_wh, :half_up) }
