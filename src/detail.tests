import ./earnings { Dollars }
import ./inputs { Reading }
import ./samples { date, day_with, interval }

fn between(was: [Interval], now: [Interval]) -> DayDetail {
  DayDetail.of(date("2027-01-04"), day_with(was), day_with(now))
}

fn amounts(discharging: Dollars, charging: Dollars) -> Amounts {
  Amounts.of(Earnings { discharging, charging })
}

fn Section.amounts(self) -> List<Amounts> { @rows.map(row => row.amounts) }

test "a row's effect is rounded once, with halves going away from zero" {
  expect between([interval(5, 1, 1)], [interval(10, 1, 1)]).prices.amounts()
    == [amounts(0.01, -0.01)]
  expect between([interval(4, 1, 1)], [interval(6, 1, 1)]).prices.amounts() == [amounts(0, 0)]
}

test "what's left has a row, even if its two directions cancel" {
  expect between([interval(4, 1, 1)], [interval(6, 1, 1)]).prices.rounding == amounts(0.01, -0.01)
  expect between([interval(4, 0, 1)], [interval(6, 0, 1)]).prices.rounding == amounts(0, -0.01)
  expect between([interval(3, 1, 1)], [interval(4, 1, 1)]).prices.rounding is none
}

test "new data isn't listed, whatever its interval had before" {
  earlier = interval(999, 7, 7)
  was = each(Interval {}, Interval { price: earlier.price }, Interval { reading: earlier.reading })
  day = between([was], [interval(100, 1000, 0)])
  expect day.prices.rows.is_empty() and day.meter.rows.is_empty()
}

test "energy has changed even if both values are rounded alike" {
  share = Reading { discharged: 3, charged: 2, is_actual: true }
  was = Interval { ..interval(100, 0, 0), reading: share }
  now = Interval { ..was, reading: Reading { ..share, discharged: 8 } }
  row = between([was], [now]).meter.rows[0]
  expect row.discharged == Value<Kwh> { was: 0.001, now: 0.001, is_changed: true }
  expect row.charged == Value<Kwh> { was: 0, now: 0, is_changed: false }
}

test "the largest changes are exact" {
  day = between([interval(-1_000_000, 10_000_000, 0)], [interval(1_000_000, 0, 10_000_000)])
  expect day.prices.amounts() == [amounts(20_000_000_000, 0)]
  expect day.meter.amounts() == [amounts(-10_000_000_000, -10_000_000_000)]
}
