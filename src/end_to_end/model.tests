// A plain model of a series of reports, written from SPEC.md and NOTES.md. It uses none of the
// program's code. Each half of a day has one price and one reading, and every amount is whole
// dollars, so it can give all of a report's text. test/model.py tries rounding and uneven data.
import time { Date }
import ./fake_servers { Servers }

// There are few values, so that a revision often restores or only confirms an earlier one.
table Price | dollars: Int {
  high      | 250
  negative  | -20
  zero      | 0
}

table Flow | mwh_out: Int | mwh_in: Int {
  both     | 12           | 24
  even     | 12           | 12
  idle     | 0            | 0
}

data Half { price: Price?, is_final: Bool, flow: Flow?, is_actual: Bool }
type Halves = [Half; 2]

const settled = Half { price: :high, is_final: true, flow: :both, is_actual: true }
const no_data = Half { price: none, is_final: false, flow: none, is_actual: false }

// Days are counted from February 27. The servers only ever have data for the first three.
type DataDay = Int where 0 <= it <= 2
type WhichHalf = Int where 0 <= it <= 1

type Revision =
  | withdraw(DataDay)
  | settle(DataDay)
  | reopen(DataDay)
  | reprice(DataDay, WhichHalf, Price?, Bool)
  | remeter(DataDay, WhichHalf, Flow?, Bool)

// Time passes, the servers revise their data, and a report is run.
pub data Round {
  hours: Hours,
  revisions: Revisions,
  from: DataDay,
  to: DataDay?,
  is_dry_run: Bool,
  since: u8?,
  is_brief: Bool,
}

pub type Rounds = List<Round> where 4 <= it.size <= 8

type Hours = Int where 0 <= it <= 24
type Revisions = List<Revision> where it.size <= 3

data Seen { on: Int, halves: Halves }

pub type Model {
  hour: Int = 2 * 24 + 19,  // A scene begins on March 1, at 19:00 in market time.
  served: List<Halves> = [[settled; 2], [settled; 2], [no_data; 2]],
  reports: List<Map<Int, Seen>> = [],  // Each kept report has just its own days.
}

pub fn Model.new() -> Model { Model {} }

fn date(day: Int) -> Text {
  "{Date { year: 2027, month: 2, day: 27 }.plus_days(day) else panic("that's a date")}"
}

pub fn Model.advance(edit self, round: Round) {
  @hour += round.hours
  for revision in round.revisions {
    match revision {
      :withdraw(day) => @served[day] = [no_data; 2]
      :settle(day) => @served[day] = [settled; 2]
      :reopen(day) => @served[day][1].is_final = false
      :reprice(day, half, price, is_final) => {
        @served[day][half] = Half { ..@served[day][half], price, is_final }
      }
      :remeter(day, half, flow, is_actual) => {
        @served[day][half] = Half { ..@served[day][half], flow, is_actual }
      }
    }
  }
}

// Returns servers that have the model's current data.
pub fn Model.servers(self) -> Servers {
  var servers = Servers.new()
  for day, halves in @served {
    for at, half in halves {
      if half.price is some(price) {
        status = if half.is_final { "final" } else { "provisional" }
        servers.publish(
          date(day),
          status,
          at * 144,
          at * 144 + 144,
          fake_servers.Price(price.dollars),
        )
      }

      if half.flow is some(flow) {
        quality = if half.is_actual { "actual" } else { "estimated" }
        each_half_hour = (flow.mwh_out * 1000 / 24, flow.mwh_in * 1000 / 24)
        servers.add_readings(date(day), quality, at * 24, List.filled(24, each_half_hour))
      }
    }
  }

  servers
}

// Discharging and charging, in dollars.
type Money = (Int, Int)

fn value(price: Price?, flow: Flow?) -> Money {
  dollars = price?.dollars else 0
  (dollars * (flow?.mwh_out else 0), -dollars * (flow?.mwh_in else 0))
}

fn earned(days: [Halves]) -> Money {
  var out = 0, into = 0
  for halves in days {
    for half in halves {
      out += value(half.price, half.flow).0
      into += value(half.price, half.flow).1
    }
  }

  (out, into)
}

table Cause | label: Str {
  prices    | "Price changes"
  meter     | "Meter changes"
  new_data  | "New data"
}

// Returns the number of intervals that a cause changed, and by how much.
fn effect(cause: Cause, before: [Halves], after: [Halves]) -> (Int, Money) {
  var intervals = 0, out = 0, into = 0
  for day, halves in before {
    for at, was in halves {
      now = after[day][at]
      had_both = was.price is not none and was.flow is not none
      has_both = now.price is not none and now.flow is not none
      (is_changed, from, to) = match cause {
        :prices => (
          had_both and was.price != now.price,
          value(was.price, was.flow),
          value(now.price, was.flow),
        )
        :meter => (
          had_both and was.flow != now.flow,
          value(now.price, was.flow),
          value(now.price, now.flow),
        )
        :new_data => (has_both and not had_both, (0, 0), value(now.price, now.flow))
      }

      if is_changed {
        intervals += 144
        out += to.0 - from.0
        into += to.1 - from.1
      }
    }
  }

  (intervals, (out, into))
}

fn amount(dollars: Int, plus: Str) -> Text {
  "{if dollars > 0 { plus } else { "" }}{dollars.with_commas()}.00"
}

fn columns(money: Money, plus: Str = "") -> Text {
  "{amount(money.0, plus)} {amount(money.1, plus)} {amount(money.0 + money.1, plus)}"
}

fn energy(days: [Halves]) -> Text {
  out = days.sum(halves => halves.sum(half => half.flow?.mwh_out else 0))
  into = days.sum(halves => halves.sum(half => half.flow?.mwh_in else 0))
  "{out}.000 {into}.000"
}

fn cause_row(cause: Cause, before: [Halves], after: [Halves]) -> Text {
  (intervals, money) = effect(cause, before, after)
  "{cause.label} {intervals.with_commas()} {columns(money, "+")}"
}

fn gaps(halves: Halves) -> List<Text> {
  counts: List<(Int, Str)> = [
    (halves.count(half => half.price is none), "prices missing"),
    (halves.count(half => half.price is not none and not half.is_final), "prices provisional"),
    (halves.count(half => half.flow is none), "readings missing"),
    (halves.count(half => half.flow is not none and not half.is_actual), "readings estimated"),
  ]
  counts.filter(((count, _)) => count > 0).map(((count, gap)) => "{count * 144} {gap}")
}

fn finality(halves: Halves) -> Text {
  if gaps(halves).is_empty() { "final" } else { "not final" }
}

fn day_changes(seen: Seen?, now: Halves) -> List<Text> {
  was = seen?.halves else [no_data; 2]
  causes = Cause.all
    .filter(cause => effect(cause, [was], [now]).0 > 0)
    .map(cause => cause_row(cause, [was], [now]))
  on = seen?.on else return causes
  if causes.is_empty() and finality(was) == finality(now) { return [] }

  ["Report of {date(on)} {columns(earned([was]))} {finality(was)}"]
    + causes
    + ["This report {columns(earned([now]))} {finality(now)}"]
}

fn last_seen(reports: [Map<Int, Seen>], day: Int) -> Seen? {
  (try reports.last_where(report => report.has(day)))[day]
}

// Returns the round's options, and the lines that it should print, with single spaces.
pub fn Model.report(edit self, round: Round) -> (Text, List<Text>) {
  today = @hour / 24
  (first, last) = (min(round.from, round.to else today), max(round.from, round.to else today))
  var options = "--meter BAT1 --from {date(first)}"
  if round.to is not none { options += " --to {date(last)}" }
  if round.is_dry_run { options += " --dry-run" }
  if round.is_brief { options += " --brief" }

  var known = @reports.size
  var baseline = "these days were last reported"
  var is_kept = not round.is_dry_run
  if round.since is some(choice) and known > 0 {
    known = Int(choice) % known + 1
    options += " --since {known}"
    baseline = "report 00000{known}"
    is_kept = false
  }

  var reported = Map<Int, Seen>()
  var before = List<Halves>(), after = List<Halves>(), days = List<Text>(), changes = List<Text>()
  for day in first..=last {
    now = @served.get(day) else [no_data; 2]
    seen = last_seen(@reports[..known], day)
    before.push(seen?.halves else [no_data; 2])
    after.push(now)

    reasons = if gaps(now).is_empty() { "" } else { ": {gaps(now).join(", ")}" }
    days.push("{date(day)} {energy([now])} {columns(earned([now]))} {finality(now)}{reasons}")
    for at, row in day_changes(seen, now) {
      changes.push(if at == 0 { "{date(day)} {row}" } else { row })
    }

    reported[day] = Seen { on: today, halves: now }
  }

  if is_kept { @reports.push(reported) }

  (previous, current) = (earned(before), earned(after))
  difference = amount(current.0 + current.1 - previous.0 - previous.1, "+")
  final_days = "{after.count(now => gaps(now).is_empty())} of {after.size.with_noun("day", "days")}"
  if round.is_brief and difference == "0.00" and changes.is_empty() {
    subject = "BAT1 from {date(first)} to {date(last)}"
    totals = "earnings {amount(current.0 + current.1, "")}, {final_days} final"
    return (options, ["No change for {subject} since {baseline}: {totals}"])
  }

  report = """
    Earnings of meter BAT1, in dollars, by market day (UTC+10)

    Day MWh out MWh in Discharging Charging Earnings Status
    {days.join("\n")}
    Total {energy(after)} {columns(current)} {final_days} final

    Change since {baseline}: {difference}

    Day Cause Intervals Discharging Charging Earnings Status
    {changes.map(row => "{row}\n").join("")}Total Previously reported {columns(previous)}
    {Cause.all.map(cause => cause_row(cause, before, after)).join("\n")}
    This report {columns(current)}
    """
  (options, report.lines().map(line => Text(line)))
}
