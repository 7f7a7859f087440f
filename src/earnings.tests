import ./samples { day_with, interval }

test "discharging earns the price, and charging pays it" {
  earned = of_day(day_with([interval(300, 2000, 0), interval(40, 0, 2500)]))
  expect earned == Earnings { discharging: 600, charging: -100 }
  expect earned.net() == 500
}

test "at a negative price, charging earns and discharging pays" {
  expect of_day(day_with([interval(-1000, 100, 0), interval(-45.5, 0, 2000)]))
    == Earnings { discharging: -100, charging: 91 }
}

test "charging and discharging in one interval don't cancel" {
  expect of_day(day_with([interval(80, 1000, 1000)])) == Earnings { discharging: 80, charging: -80 }
}

test "an interval earns nothing without both a price and a reading" {
  whole = interval(80, 1000, 500)
  halves = [Interval { price: whole.price }, Interval { reading: whole.reading }]
  expect of_day(day_with(halves)) == Earnings {}
}

test "fractions of a cent are added up before they're rounded" {
  // Each interval is worth 0.4 cents.
  expect of_day(day_with(List.filled(288, interval(4, 1, 0)))).discharging == 1.15
}

test "half a cent is rounded away from zero" {
  expect of_day(day_with([interval(5, 1, 1)])) == Earnings { discharging: 0.01, charging: -0.01 }
  expect of_day(day_with([interval(4.99999, 1, 1)])) == Earnings {}
}

test "the largest prices and readings don't overflow" {
  largest = interval(-1_000_000, 10_000_000, 10_000_000)
  expect of_day(day_with(List.filled(288, largest)))
    == Earnings { discharging: -2_880_000_000_000, charging: 2_880_000_000_000 }
}
