// Splits the change in a day's earnings by its cause.
//
// The previous inputs become the current ones in three steps: the intervals that had earnings get
// their new prices, then their new readings, and then the other intervals are brought in. A cause's
// effect is the difference between the rounded earnings on either side of its step. So the effects
// add up with no cent left over, which they wouldn't if each were rounded by itself.
import ./earnings { Direction, Earnings, day_worth, exact_per_cent, worth }
import ./inputs { Day, Interval, intervals_per_day }

pub type Cause = prices | meter | new_data

// What one cause did. Changes can cancel out, so some intervals may have changed with no amount.
pub data Effect { intervals: Int = 0, amount: Earnings = Earnings {} }

pub type Revision {
  pub readonly previous: Earnings,
  pub readonly prices: Effect,
  pub readonly meter: Effect,
  pub readonly new_data: Effect,
  pub readonly current: Earnings,
}
  // The explained changes add up to the difference between the reports, in each direction.
  claim @prices.amount.discharging + @meter.amount.discharging + @new_data.amount.discharging
    == @current.discharging - @previous.discharging
  claim @prices.amount.charging + @meter.amount.charging + @new_data.amount.charging
    == @current.charging - @previous.charging

pub fn Revision.effect(self, cause: Cause) -> Effect {
  match cause {
    :prices => @prices
    :meter => @meter
    :new_data => @new_data
  }
}

// What a cause did to one direction of one interval, before any rounding.
pub spec fn exact_effect(was: Interval, now: Interval, cause: Cause, direction: Direction) -> Int {
  had_earnings = has_earnings(was)
  match cause {
    :prices if had_earnings => (rate(now) - rate(was)) * sold(was, direction)
    :meter if had_earnings => rate(now) * (sold(now, direction) - sold(was, direction))
    :new_data if not had_earnings => rate(now) * sold(now, direction)
    else => 0
  }
}

spec fn has_earnings(interval: Interval) -> Bool {
  interval.price is not none and interval.reading is not none
}

spec fn rate(interval: Interval) -> Int {
  if interval.price is some(price) { price.rate.units } else { 0 }
}

spec fn sold(interval: Interval, direction: Direction) -> Int {
  reading = interval.reading else return 0
  if direction is :discharging { reading.discharged } else { -reading.charged }
}

spec fn exact_day_effect(previous: Day, current: Day, cause: Cause, direction: Direction) -> Int {
  range_list(0, intervals_per_day)
    .sum(at => exact_effect(previous.intervals[at], current.intervals[at], cause, direction))
}

// Whether a cause changed an interval, even if that was worth nothing.
pub spec fn touches(was: Interval, now: Interval, cause: Cause) -> Bool {
  match cause {
    :prices => has_earnings(was) and (now.price is none or rate(now) != rate(was))
    :meter => has_earnings(was)
      and (now.reading is none
        or sold(now, :discharging) != sold(was, :discharging)
        or sold(now, :charging) != sold(was, :charging))
    :new_data => has_earnings(now) and not has_earnings(was)
  }
}

pub spec fn count_touched(previous: Day, current: Day, cause: Cause) -> Int {
  range_list(0, intervals_per_day)
    .count(at => touches(previous.intervals[at], current.intervals[at], cause))
}

pub fn explain(previous: Day, current: Day) -> Revision {
  claim result.previous == earnings.of_day(previous) and result.current == earnings.of_day(current)

  // Each cause is within a cent of its exact effect.
  claim every cause: Cause, direction: Direction {
    (
      result.effect(cause).amount.part(direction).units * exact_per_cent
        - exact_day_effect(previous, current, cause, direction)
    ).abs() <= exact_per_cent
  }

  // Nothing, not even a cent of rounding, is blamed on what didn't change.
  claim if every at in 0..intervals_per_day {
    rate(previous.intervals[at]) == rate(current.intervals[at])
  } {
    result.prices.amount == Earnings {}
  }

  claim every direction: Direction {
    if every at in 0..intervals_per_day {
      sold(previous.intervals[at], direction) == sold(current.intervals[at], direction)
    } {
      result.meter.amount.part(direction) == 0
    }
  }

  claim if every at in 0..intervals_per_day {
    has_earnings(previous.intervals[at]) or not has_earnings(current.intervals[at])
  } {
    result.new_data.amount == Earnings {}
  }

  claim every cause: Cause {
    result.effect(cause).intervals == count_touched(previous, current, cause)
  }

  // A day that has already been reported as it is now has nothing to explain.
  claim if previous == current {
    every cause: Cause { result.effect(cause) == Effect {} }
  }

  // A report may leave out a cause that changed no interval.
  claim every cause: Cause {
    if result.effect(cause).intervals == 0 { result.effect(cause).amount == Earnings {} }
  }

  repriced = revise_complete(previous, at => Interval {
    price: current.intervals[at].price,
    reading: previous.intervals[at].reading,
  })

  remetered = revise_complete(previous, at => current.intervals[at])

  proof step_explains(previous, current, :prices, previous, repriced)
  proof step_explains(previous, current, :meter, repriced, remetered)
  proof step_explains(previous, current, :new_data, remetered, current)

  before = earnings.of_day(previous)
  after_prices = earnings.of_day(repriced)
  after_meter = earnings.of_day(remetered)
  after = earnings.of_day(current)
  Revision {
    previous: before,
    prices: Effect {
      intervals: count_changed(previous, current, :prices),
      amount: after_prices.minus(before),
    },
    meter: Effect {
      intervals: count_changed(previous, current, :meter),
      amount: after_meter.minus(after_prices),
    },
    new_data: Effect {
      intervals: count_changed(previous, current, :new_data),
      amount: after.minus(after_meter),
    },
    current: after,
  }
}

// Returns the day with each of its complete intervals replaced.
fn revise_complete(day: Day, revised: fn(Int) -> Interval) -> Day {
  Day {
    intervals: List.filled_by(intervals_per_day, at => {
      if day.intervals[at].is_complete() { revised(at) } else { day.intervals[at] }
    }),
  }
}

fn count_changed(previous: Day, current: Day, cause: Cause) -> Int {
  claim result == count_touched(previous, current, cause)
  claim if result == 0 {
    every direction: Direction { is_idle(previous, current, cause, direction) }
  }

  var count = 0
  for at in 0..intervals_per_day {
    if is_changed(previous.intervals[at], current.intervals[at], cause) { count += 1 }
  }

  count
}

// A price that's only confirmed as final hasn't changed, and nor has an estimate that was right.
pub fn is_changed(was: Interval, now: Interval, cause: Cause) -> Bool {
  match cause {
    :prices => was.is_complete() and was.price?.rate != now.price?.rate
    :meter => was.is_complete()
      and (was.reading?.discharged != now.reading?.discharged
        or was.reading?.charged != now.reading?.charged)
    :new_data => not was.is_complete() and now.is_complete()
  }
}

// Returns the revision of several days together.
pub fn total(revisions: [Revision]) -> Revision {
  claim result.previous.discharging == revisions.sum(day => day.previous.discharging)
  claim result.previous.charging == revisions.sum(day => day.previous.charging)
  claim result.current.discharging == revisions.sum(day => day.current.discharging)
  claim result.current.charging == revisions.sum(day => day.current.charging)

  // Nothing moves from one cause to another.
  claim every cause: Cause {
    result.effect(cause).intervals == revisions.sum(day => day.effect(cause).intervals)
  }

  claim every cause: Cause, direction: Direction {
    result.effect(cause).amount.part(direction)
      == revisions.sum(day => day.effect(cause).amount.part(direction))
  }

  var sum = Revision {
    previous: Earnings {},
    prices: Effect {},
    meter: Effect {},
    new_data: Effect {},
    current: Earnings {},
  }

  for revision in revisions {
    sum = Revision {
      previous: sum.previous.plus(revision.previous),
      prices: sum.prices.plus(revision.prices),
      meter: sum.meter.plus(revision.meter),
      new_data: sum.new_data.plus(revision.new_data),
      current: sum.current.plus(revision.current),
    }
  }

  sum
}

fn Effect.plus(self, other: Effect) -> Effect {
  Effect { intervals: @intervals + other.intervals, amount: @amount.plus(other.amount) }
}

// If going from `start` to `end` has a cause's effect on each interval, it has it on the whole day.
proof fn step_explains(previous: Day, current: Day, cause: Cause, start: Day, end: Day) {
  require is_step(previous, current, cause, start, end)
  claim every direction: Direction {
    day_worth(end, direction) - day_worth(start, direction)
      == exact_day_effect(previous, current, cause, direction)
  }

  claim every direction: Direction {
    if is_idle(previous, current, cause, direction) {
      day_worth(end, direction) == day_worth(start, direction)
    }
  }

  step_so_far(previous, current, cause, start, end, :discharging, intervals_per_day)
  step_so_far(previous, current, cause, start, end, :charging, intervals_per_day)
}

spec fn is_idle(previous: Day, current: Day, cause: Cause, direction: Direction) -> Bool {
  every at in 0..intervals_per_day {
    exact_effect(previous.intervals[at], current.intervals[at], cause, direction) == 0
  }
}

spec fn is_step(previous: Day, current: Day, cause: Cause, start: Day, end: Day) -> Bool {
  every at in 0..intervals_per_day {
    every direction: Direction {
      worth(end.intervals[at], direction) - worth(start.intervals[at], direction)
        == exact_effect(previous.intervals[at], current.intervals[at], cause, direction)
    }
  }
}

proof fn step_so_far(
  previous: Day,
  current: Day,
  cause: Cause,
  start: Day,
  end: Day,
  direction: Direction,
  count: Int,
) {
  require is_step(previous, current, cause, start, end), 0 <= count <= intervals_per_day
  claim end.intervals[..count].sum(interval => worth(interval, direction))
      - start.intervals[..count].sum(interval => worth(interval, direction))
    == range_list(0, count)
      .sum(at => exact_effect(previous.intervals[at], current.intervals[at], cause, direction))

  if count > 0 {
    step_so_far(previous, current, cause, start, end, direction, count - 1)
  }
}
