// What a day's earnings are built from: a price and a reading for each five-minute interval.

pub const intervals_per_day = 288

// Dollars per MWh. The range is far wider than the market's floor and cap.
pub type Rate = Decimal(5) where -1_000_000 <= it <= 1_000_000

// Energy is counted in sixths of a watt-hour, so that a half-hour reading divides exactly among its
// six intervals.
pub const units_per_wh = 6
pub const max_wh = 10_000_000_000
pub type Energy = Int where 0 <= it <= max_wh * units_per_wh

pub data Price { rate: Rate, is_final: Bool }

// A battery can both charge and discharge within five minutes, so there is no net figure.
pub data Reading { discharged: Energy, charged: Energy, is_actual: Bool }

// A price or a reading is none until its server has one.
pub data Interval { price: Price? = none, reading: Reading? = none }

pub type PerInterval<T> = List<T> where it.size == intervals_per_day

pub data Day { intervals: PerInterval<Interval> }

pub fn Day.empty() -> Day {
  Day { intervals: List.filled(intervals_per_day, Interval {}) }
}

pub fn Day.of(prices: PerInterval<Price?>, readings: PerInterval<Reading?>) -> Day {
  claim every at, interval in result.intervals {
    interval.price == prices[at] and interval.reading == readings[at]
  }

  Day {
    intervals: List.filled_by(intervals_per_day, at => Interval {
      price: prices[at],
      reading: readings[at],
    }),
  }
}

pub fn Interval.is_complete(self) -> Bool { @price is not none and @reading is not none }

// How many of a day's intervals keep it from being final, for each reason.
pub data Gaps {
  missing_prices: Int = 0,
  provisional_prices: Int = 0,
  missing_readings: Int = 0,
  estimated_readings: Int = 0,
}

pub type Status = final | not_final(Gaps)

pub fn Day.status(self) -> Status {
  // A day is final exactly when every interval has both a final price and an actual reading.
  claim (result is :final) == every interval in @intervals {
    interval.price is some(price)
      and price.is_final
      and interval.reading is some(reading)
      and reading.is_actual
  }

  gaps = Gaps {
    missing_prices: @intervals.count(interval => interval.price is none),
    provisional_prices: @intervals.count(
      interval => interval.price is some(price) and not price.is_final
    ),
    missing_readings: @intervals.count(interval => interval.reading is none),
    estimated_readings: @intervals.count(
      interval => interval.reading is some(reading) and not reading.is_actual
    ),
  }

  if gaps == Gaps {} { :final } else { :not_final(gaps) }
}
