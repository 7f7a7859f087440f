// The command's options, and the days that they ask for.
import cli
import error
import time { Date }
import ./market_time
import ./meter { MeterId }

// Prints a battery's daily earnings, and why they've changed since the last report. Set MARKET_URL
// and METER_URL to the two servers' addresses.
pub data Options {
  meter: MeterId,       // the site's meter
  from: Date,           // the first day, as YYYY-MM-DD
  to: Date?,            // the last day (default: today)
  folder: cli.File?,    // where each report's inputs are saved (default: data)
  is_dry_run: Bool,     // print the report, but don't keep it or save its inputs
  since: SinceDigits?,  // compare with kept report N, and keep and save nothing
  has_detail: Bool,     // list the intervals behind the price and meter changes
  is_brief: Bool,       // print just one line if nothing has changed
}

pub Options is cli.Cli {
  meter as "--meter ID"
  from as "--from DATE"
  to as "--to DATE"
  folder as "--data FOLDER"
  is_dry_run as "--dry-run"
  since as "--since N"
  has_detail as "--detail"
  is_brief as "--brief"
}

// It stays as text, since a number that's too large for any report isn't a wrong option.
pub type SinceDigits = Text where is_above_zero(it), "must be a whole number above zero"

fn is_above_zero(number: Str) -> Bool {
  number.bytes.all(c => c.is_digit()) and number.bytes.any(c => c != '0')
}

pub fn dates_to_report(options: Options, today: Date) -> List<Date> {
  claim succeeds == (market_time.first_date <= options.from <= (options.to else today) <= today)
  claim if succeeds {
    every date: Date {
      result.has(date) == (options.from <= date <= (options.to else today))
    }
  }

  // They're in order, with none repeated.
  claim if succeeds {
    every at, date in result { date.day_number() == options.from.day_number() + at }
  }

  last = options.to else today
  if options.from < market_time.first_date {
    fail error.other("--from is before {market_time.first_date}, when five-minute settlement began")
  }

  if options.from > today or last > today {
    fail error.other("a report can't go past today, which is {today} in market time")
  }

  if options.from > last { fail error.other("--from is after --to") }

  options.from.through(last)
}
