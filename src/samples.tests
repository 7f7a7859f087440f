// Inputs that several modules' tests share.
import time { Date }
import ./inputs { Day, Interval, Price, Rate, Reading }

// Returns a settled interval, in which the battery discharged and charged this many kWh.
pub fn interval(rate: Rate, discharged: Int, charged: Int) -> Interval {
  Interval {
    price: Price { rate, is_final: true },
    reading: Reading { discharged: discharged * 6000, charged: charged * 6000, is_actual: true },
  }
}

pub fn settled_day() -> Day { Day { intervals: List.filled(288, interval(50, 1, 0)) } }

// Returns a day that begins with these intervals, and has no data for the rest.
pub fn day_with(first: [Interval]) -> Day {
  Day { intervals: List.filled_by(288, at => first.get(at) else Interval {}) }
}

pub fn date(text: Str) -> Date { Date.parse(text) else panic("that's a date") }
