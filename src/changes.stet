// Splits the change in a day's earnings by its cause.
//
// The previous inputs become the current ones in three steps: the intervals that had earnings get
// their new prices, then their new readings, and then the other intervals are brought in. A cause's
// effect is the difference between the rounded earnings on either side of its step. So the effects
// add up with no cent left over, which they wouldn't if each were rounded by itself.
import ./earnings { Direction, Earnings, exact_per_cent, worth }
import ./inputs { Day, Energy, Interval, Rate, intervals_per_day }

pub type Cause = prices | meter | new_data

// What one cause did. Changes can cancel out, so some intervals may have changed with no amount.
pub data Effect { intervals: Int = 0, amount: Earnings = Earnings {} }

pub type Revision {
  pub readonly previous: Earnings,
  pub readonly prices: Effect,
  pub readonly meter: Effect,
  pub readonly new_data: Effect,
  pub readonly current: Earnings,
}
  // The explained changes add up to the difference between the reports, in each direction.
  claim @prices.amount.discharging + @meter.amount.discharging + @new_data.amount.discharging
    == @current.discharging - @previous.discharging
  claim @prices.amount.charging + @meter.amount.charging + @new_data.amount.charging
    == @current.charging - @previous.charging

pub fn Revision.effect(self, cause: Cause) -> Effect {
  match cause {
    :prices => @prices
    :meter => @meter
    :new_data => @new_data
  }
}

pub fn explain(previous: Day, current: Day) -> Revision {
  claim result.previous == earnings.of_day(previous) and result.current == earnings.of_day(current)

  repriced = revise_complete(previous, at => Interval {
    price: current.intervals[at].price,
    reading: previous.intervals[at].reading,
  })

  remetered = revise_complete(previous, at => current.intervals[at])

  before = earnings.of_day(previous)
  after_prices = earnings.of_day(repriced)
  after_meter = earnings.of_day(remetered)
  after = earnings.of_day(current)
  Revision {
    previous: before,
    prices: Effect {
      intervals: count_changed(previous, current, :prices),
      amount: after_prices.minus(before),
    },
    meter: Effect {
      intervals: count_changed(previous, current, :meter),
      amount: after_meter.minus(after_prices),
    },
    new_data: Effect {
      intervals: count_changed(previous, current, :new_data),
      amount: after.minus(after_meter),
    },
    current: after,
  }
}

// Returns the day with each of its complete intervals replaced.
fn revise_complete(day: Day, revised: fn(Int) -> Interval) -> Day {
  Day {
    intervals: List.filled_by(intervals_per_day, at => {
      if day.intervals[at].is_complete() { revised(at) } else { day.intervals[at] }
    }),
  }
}

fn count_changed(previous: Day, current: Day, cause: Cause) -> Int {
  var count = 0
  for at in 0..intervals_per_day {
    if is_changed(previous.intervals[at], current.intervals[at], cause) { count += 1 }
  }

  count
}

// A price that's only confirmed as final hasn't changed, and nor has an estimate that was right.
fn is_changed(was: Interval, now: Interval, cause: Cause) -> Bool {
  match cause {
    :prices => was.is_complete() and was.price?.rate != now.price?.rate
    :meter => was.is_complete()
      and (was.reading?.discharged != now.reading?.discharged
        or was.reading?.charged != now.reading?.charged)
    :new_data => not was.is_complete() and now.is_complete()
  }
}

// Returns the revision of several days together.
pub fn total(revisions: [Revision]) -> Revision {
  var sum = Revision {
    previous: Earnings {},
    prices: Effect {},
    meter: Effect {},
    new_data: Effect {},
    current: Earnings {},
  }

  for revision in revisions {
    sum = Revision {
      previous: sum.previous.plus(revision.previous),
      prices: sum.prices.plus(revision.prices),
      meter: sum.meter.plus(revision.meter),
      new_data: sum.new_data.plus(revision.new_data),
      current: sum.current.plus(revision.current),
    }
  }

  sum
}

fn Effect.plus(self, other: Effect) -> Effect {
  Effect { intervals: @intervals + other.intervals, amount: @amount.plus(other.amount) }
}
