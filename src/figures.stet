// Every figure in a report, and which rows it has. The report module only lays these out, so that
// the claims here are about what a user reads.
import time { Date }
import ./changes { Cause, Revision }
import ./earnings { Dollars, Earnings }
import ./inputs { Day, Energy, Reading, Status, units_per_wh }
import ./saved { History, Reported }

pub type Mwh = Decimal(3)

// A row's three columns of money.
pub type Amounts {
  pub readonly discharging: Dollars,
  pub readonly charging: Dollars,
  pub readonly earnings: Dollars,
}
  claim @earnings == @discharging + @charging

pub fn Amounts.of(earned: Earnings) -> Amounts {
  Amounts { discharging: earned.discharging, charging: earned.charging, earnings: earned.net() }
}

spec fn shows(amounts: Amounts, earned: Earnings) -> Bool {
  amounts.discharging == earned.discharging and amounts.charging == earned.charging
}

pub data CauseRow { cause: Cause, intervals: Int, amounts: Amounts }

// The rows that lead from the previous earnings, through the causes, to the current ones.
pub type Explanation {
  pub readonly previous: Amounts,
  pub readonly causes: List<CauseRow>,
  pub readonly current: Amounts,
}
  // The rows add up in each column, though causes may have been left out.
  claim @previous.discharging + @causes.sum(row => row.amounts.discharging) == @current.discharging
  claim @previous.charging + @causes.sum(row => row.amounts.charging) == @current.charging
  claim @previous.earnings + @causes.sum(row => row.amounts.earnings) == @current.earnings

// Whether the rows have this revision's figures, with none of its changes left out or repeated.
spec fn explains(rows: Explanation, revision: Revision) -> Bool {
  shows(rows.previous, revision.previous)
    and shows(rows.current, revision.current)
    and (every row in rows.causes {
      row.intervals == revision.effect(row.cause).intervals
        and shows(row.amounts, revision.effect(row.cause).amount)
    })
    and every cause: Cause {
      rows.causes.count(row => row.cause == cause) <= 1
        and (revision.effect(cause).intervals == 0 or any row in rows.causes { row.cause == cause })
    }
}

fn Explanation.of(revision: Revision, lists_idle_causes: Bool) -> Explanation {
  proved require lists_idle_causes or every cause: Cause {
    if revision.effect(cause).intervals == 0 { revision.effect(cause).amount == Earnings {} }
  }

  claim explains(result, revision)
  claim if lists_idle_causes {
    result.causes.map(row => row.cause) == Cause.all
  } else {
    every row in result.causes { row.intervals != 0 }
  }

  rows = Cause.all.map(cause => {
    effect = revision.effect(cause)
    CauseRow { cause, intervals: effect.intervals, amounts: Amounts.of(effect.amount) }
  })

  Explanation {
    previous: Amounts.of(revision.previous),
    causes: rows.filter(row => lists_idle_causes or row.intervals != 0),
    current: Amounts.of(revision.current),
  }
}

// What the table of changes has for a day.
pub type Listing =
  | unchanged         // no rows
  | first_report      // just its causes
  | revised(Earlier)  // its whole explanation

pub data Earlier { reported_on: Date, status: Status }

// All that a report says about one day.
pub type Entry {
  pub readonly date: Date,
  pub readonly discharged: Mwh,
  pub readonly charged: Mwh,
  pub readonly status: Status,
  pub readonly explanation: Explanation,
  pub readonly listing: Listing,
  revision: Revision,
}
  claim explains(@explanation, @revision)

  // A day never has a row for a cause that changed nothing.
  claim every row in @explanation.causes { row.intervals != 0 }

  // The rows that aren't printed hide no money.
  claim if @listing is :unchanged { @explanation.causes.is_empty() }
  claim if @listing is :first_report { shows(@explanation.previous, Earnings {}) }

// Whether an entry has this day's figures, and compares them with these previous inputs.
spec fn is_entry_for(entry: Entry, date: Date, previous: Reported?, day: Day) -> Bool {
  entry.date == date
    and entry.status == day.status()
    and is_nearest_kwh(
      entry.discharged,
      day.intervals.sum(interval => interval.reading?.discharged else 0),
    )
    and is_nearest_kwh(
      entry.charged,
      day.intervals.sum(interval => interval.reading?.charged else 0),
    )
    and entry.revision == changes.explain(previous?.day else Day.empty(), day)
    and is_fair_listing(entry.listing, previous, day)
    and entry.is_listed() == has_news(previous, day)
}

// A day that has become or stopped being final is listed, and one that's just as it was isn't.
spec fn is_fair_listing(listing: Listing, previous: Reported?, day: Day) -> Bool {
  match listing {
    :first_report => previous is none
    :unchanged => previous is some(was) and (was.day.status() is :final) == (day.status() is :final)
    :revised(earlier) => previous is some(was)
      and was.day != day
      and earlier.reported_on == was.on
      and earlier.status == was.day.status()
  }
}

// Whether a day's earnings have new or revised inputs, or it has become or stopped being final.
spec fn has_news(previous: Reported?, day: Day) -> Bool {
  (any cause: Cause {
    changes.count_touched(previous?.day else Day.empty(), day, cause) != 0
  }) or (previous is some(was) and (was.day.status() is :final) != (day.status() is :final))
}

pub spec fn has_any_news(history: History, days: Map<Date, Day>) -> Bool {
  any day in days.entry_list() { has_news(history.days.get(day.key), day.value) }
}

// `previous` is none if no report has had this day.
pub fn Entry.of(date: Date, previous: Reported?, day: Day) -> Entry {
  claim is_entry_for(result, date, previous, day)

  status = day.status()
  revision = changes.explain(previous?.day else Day.empty(), day)
  explanation = Explanation.of(revision, lists_idle_causes: false)
  listing: Listing = if previous is some(was) {
    earlier = Earlier { reported_on: was.on, status: was.day.status() }
    is_same = explanation.causes.is_empty() and (earlier.status is :final) == (status is :final)
    if is_same { :unchanged } else { :revised(earlier) }
  } else {
    :first_report
  }

  Entry {
    date,
    discharged: metered(day, reading => reading.discharged),
    charged: metered(day, reading => reading.charged),
    status,
    explanation,
    listing,
    revision,
  }
}

fn Entry.is_listed(self) -> Bool {
  @listing is :revised(_) or not @explanation.causes.is_empty()
}

// Energy is in sixths of a watt-hour.
spec fn is_nearest_kwh(shown: Mwh, energy: Int) -> Bool {
  (shown.units * 6000 - energy).abs() <= 3000
}

// This includes energy that has no price yet.
fn metered(day: Day, energy: fn(Reading) -> Energy) -> Mwh {
  units = day.intervals.sum(interval => if interval.reading is some(reading) {
    energy(reading)
  } else {
    0
  })

  Mwh.units(units).div(units_per_wh * 1000, :half_up)
}

// A whole report. `difference` is its headline.
pub type Figures {
  pub readonly entries: List<Entry>,
  pub readonly discharged: Mwh,
  pub readonly charged: Mwh,
  pub readonly final_days: Int,
  pub readonly total: Explanation,
  pub readonly difference: Dollars,
}
  // The headline is the difference between the reports, and is all explained.
  claim @difference == @total.current.earnings - @total.previous.earnings
  claim @difference == @total.causes.sum(row => row.amounts.earnings)

  // Each total is the sum of the days' own figures.
  claim @discharged == @entries.sum(entry => entry.discharged)
  claim @charged == @entries.sum(entry => entry.charged)
  claim @final_days == @entries.count(entry => entry.status is :final)
  claim @total.previous.discharging == @entries.sum(entry => entry.explanation.previous.discharging)
  claim @total.previous.charging == @entries.sum(entry => entry.explanation.previous.charging)
  claim @total.current.discharging == @entries.sum(entry => entry.explanation.current.discharging)
  claim @total.current.charging == @entries.sum(entry => entry.explanation.current.charging)

  // So is each cause's, and every cause has one.
  claim @total.causes.map(row => row.cause) == Cause.all
  claim every row in @total.causes {
    row.intervals == @entries.sum(entry => entry.revision.effect(row.cause).intervals)
      and row.amounts.discharging
        == @entries.sum(entry => entry.revision.effect(row.cause).amount.discharging)
      and row.amounts.charging
        == @entries.sum(entry => entry.revision.effect(row.cause).amount.charging)
  }

// Whether the table of changes has a row for any day. It can, even if the headline is zero.
pub fn Figures.lists_any_day(self) -> Bool { @entries.any(entry => entry.is_listed()) }

pub fn compare(history: History, days: Map<Date, Day>) -> Figures {
  // Each day has one entry, which compares it with the saved inputs for its own date.
  claim result.entries.size == days.size
  claim every at, day in days.entry_list() {
    is_entry_for(result.entries[at], day.key, history.days.get(day.key), day.value)
  }

  claim result.lists_any_day() == has_any_news(history, days)

  // Written with `days.map`, this loses the proofs that a Revision's and a row's amounts add up.
  var entries = List<Entry>()
  for date, day in days { entries.push(Entry.of(date, history.days.get(date), day)) }
  Figures.of(entries)
}

pub fn Figures.of(take entries: List<Entry>) -> Figures {
  claim result.entries == old entries

  prove every entry in entries {
    shows(entry.explanation.previous, entry.revision.previous)
      and shows(entry.explanation.current, entry.revision.current)
  }

  revisions = entries.map(entry => entry.revision)
  prove revisions.sum(day => day.previous.discharging)
    == entries.sum(entry => entry.explanation.previous.discharging)
  prove revisions.sum(day => day.previous.charging)
    == entries.sum(entry => entry.explanation.previous.charging)
  prove revisions.sum(day => day.current.discharging)
    == entries.sum(entry => entry.explanation.current.discharging)
  prove revisions.sum(day => day.current.charging)
    == entries.sum(entry => entry.explanation.current.charging)
  total = Explanation.of(changes.total(revisions), lists_idle_causes: true)
  Figures {
    discharged: entries.sum(entry => entry.discharged),
    charged: entries.sum(entry => entry.charged),
    final_days: entries.count(entry => entry.status is :final),
    difference: total.current.earnings - total.previous.earnings,
    total,
    entries,
  }
}
