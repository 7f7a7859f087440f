import ./samples

test "a day with every final price and actual reading is final" {
  expect samples.settled_day().status() == :final
}

test "one unsettled interval, anywhere in the day, keeps it from being final" {
  at = each(0, 143, 287)
  settled = samples.interval(50, 1, 0)
  provisional = Price { rate: 50, is_final: false }
  estimated = Reading { discharged: 0, charged: 0, is_actual: false }
  (interval, gaps) = each(
    (Interval { ..settled, price: none }, Gaps { missing_prices: 1 }),
    (Interval { ..settled, price: provisional }, Gaps { provisional_prices: 1 }),
    (Interval { ..settled, reading: none }, Gaps { missing_readings: 1 }),
    (Interval { ..settled, reading: estimated }, Gaps { estimated_readings: 1 }),
  )

  var day = samples.settled_day()
  day.intervals[at] = interval
  expect day.status() == :not_final(gaps)
}

test "a day with no data isn't final" {
  expect Day.empty().status() == :not_final(Gaps { missing_prices: 288, missing_readings: 288 })
}
