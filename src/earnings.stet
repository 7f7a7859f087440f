// What a day's energy earned. The arithmetic is exact, and each direction is rounded once a day.
import ./inputs { Day, Interval, Rate, units_per_wh }

pub type Dollars = Decimal(2)

// An exact amount is a rate's units times an energy's. This is 1,000 rate units in a cent per MWh,
// times 6,000,000 energy units in a MWh.
pub const exact_per_cent = 6_000_000_000

// A MWh, at a dollar per MWh, is worth a dollar.
claim Rate(1).units * 1_000_000 * units_per_wh == Dollars(1).units * exact_per_cent

pub type Direction = discharging | charging

// Both parts are money received. So charging is below zero, unless prices were negative.
pub data Earnings { discharging: Dollars = 0, charging: Dollars = 0 }

pub fn Earnings.part(self, direction: Direction) -> Dollars {
  match direction {
    :discharging => @discharging
    :charging => @charging
  }
}

pub fn Earnings.net(self) -> Dollars { @discharging + @charging }

pub fn Earnings.plus(self, other: Earnings) -> Earnings {
  Earnings { discharging: @discharging + other.discharging, charging: @charging + other.charging }
}

pub fn Earnings.minus(self, other: Earnings) -> Earnings {
  Earnings { discharging: @discharging - other.discharging, charging: @charging - other.charging }
}

// What one direction of an interval is worth. It's nothing until there's a price and a reading.
pub spec fn worth(interval: Interval, direction: Direction) -> Int {
  price = interval.price else return 0
  reading = interval.reading else return 0
  match direction {
    :discharging => price.rate.units * reading.discharged
    :charging => -(price.rate.units * reading.charged)
  }
}

pub spec fn day_worth(day: Day, direction: Direction) -> Int {
  day.intervals.sum(interval => worth(interval, direction))
}

// The nearest whole number of cents, with halves rounded away from zero.
pub spec fn nearest_cent(exact: Int) -> Int {
  cents = (exact.abs() + exact_per_cent / 2) / exact_per_cent
  if exact < 0 { -cents } else { cents }
}

pub fn of_day(day: Day) -> Earnings {
  // Each direction is valued on its own energy, whatever flowed the other way.
  claim result.discharging.units == nearest_cent(day_worth(day, :discharging))
  claim result.charging.units == nearest_cent(day_worth(day, :charging))

  claim if every interval in day.intervals { interval.price is none } { result == Earnings {} }

  var sold: i128 = 0, bought: i128 = 0
  for interval in day.intervals {
    if interval.price is some(price) and interval.reading is some(reading) {
      sold += i128(price.rate.units) * reading.discharged
      bought += i128(price.rate.units) * reading.charged
    }
  }

  Earnings { discharging: rounded(sold), charging: rounded(-bought) }
}

// What was gained when one interval became another, rounded once.
pub fn of_change(was: Interval, now: Interval) -> Earnings {
  claim every direction: Direction {
    result.part(direction).units == nearest_cent(worth(now, direction) - worth(was, direction))
  }

  Earnings {
    discharging: rounded(exact_amount(now, :discharging) - exact_amount(was, :discharging)),
    charging: rounded(exact_amount(now, :charging) - exact_amount(was, :charging)),
  }
}

fn exact_amount(interval: Interval, direction: Direction) -> i128 {
  price = interval.price else return 0
  reading = interval.reading else return 0
  i128(price.rate.units)
    * if direction is :discharging { reading.discharged } else { -reading.charged }
}

fn rounded(exact: i128) -> Dollars {
  cents = exact.div_round(exact_per_cent, :half_up) else panic("the divisor isn't zero")
  Dollars.units(Int(cents))
}
