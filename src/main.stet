// battery-revenue --meter ID --from DATE [--to DATE] [--data FOLDER] [--dry-run]
//                 [--since N] [--detail] [--brief]
import cli
import io
import time { Date }
import ./archive
import ./command_line { Options, SinceDigits, dates_to_report }
import ./detail
import ./failures { Failure }
import ./fetching { Servers, configured_servers, fetch_days }
import ./figures
import ./inputs { Day }
import ./market_time
import ./meter { MeterId }
import ./numbering { ReportNumber }
import ./report
import ./saved { History }
import ./snapshots

// None of these can remove a file, or replace a copy or a snapshot, as their own claims say.
claim never uses files except [files.read, saved.lock, archive.keep, snapshots.save, saved.save]

fn main() -> u8 {
  options = cli.read<Options>("battery-revenue") catch e { return cli.report(e) }
  run(options) catch failure {
    return io.report(failure.problem.exit_code, "battery-revenue: {failure.message}")
  }

  0
}

// Its claims tie each step to the options. The other claims on a step are in its section, below.
fn run(options: Options) {
  // The dates are those that were asked for.
  claim before dates_to_report(asked, _) { asked.from == options.from and asked.to == options.to }

  // It loads the inputs for the meter and the folder that were asked for. With `--since`, it
  // compares with that report's snapshot or nothing, and loads it before fetching.
  claim before saved.load(_, _) { options.since is none }
  claim before saved.load(from, meter_id) {
    meter_id == options.meter and if options.folder is some(named) { from == named.path() }
  }

  claim before snapshots.load(from, meter_id, number, text) {
    meter_id == options.meter
      and (if options.folder is some(named) { from == named.path() })
      and (options.since is some(digits) and digits.parse_digits(10) == Int(number))
      and any archive.read_copy(kept_in, id, kept_as) returned kept {
        kept_in == from and id == meter_id and kept_as == number and kept == text
      }
  }

  claim before fetch_days(_, _, _) { options.since is none or snapshots.load returned _ }
  claim before fetch_days(_, meter_id, _) { meter_id == options.meter }

  // The text names the meter and the report that were asked for, and has detail just if that was.
  claim before report.text(meter_id, _, _, _) { meter_id == options.meter }
  claim before report.text(_, _, named, listed) {
    named.map(number => Int(number)) == options.since?.parse_digits(10)
      and (listed is not none) == options.has_detail
      and if listed is some(all) {
        any detail.compare(_, _) returned made { identical(all, made) }
      }
  }

  // There's just a line when `--brief` finds a headline of zero, and no day has news.
  claim before report.no_change_line(meter_id, shown, named) {
    options.is_brief
      and shown.difference == 0
      and meter_id == options.meter
      and named.map(number => Int(number)) == options.since?.parse_digits(10)
  }

  claim before report.text(_, shown, _, _) {
    if options.is_brief and shown.difference == 0 {
      any figures.compare(history, days) returned _ { figures.has_any_news(history, days) }
    }
  }

  // The copy is kept beside the inputs that were loaded.
  claim before archive.keep(to, meter_id, _, _) {
    any saved.load(from, id) returned _ { from == to and id == meter_id }
  }

  // A dry run or a run with `--since` changes nothing, and any other that succeeds has saved.
  claim if options.is_dry_run or options.since is not none {
    saved.save never called
      and saved.lock never called
      and archive.keep never called
      and snapshots.save never called
  }

  claim if succeeds and not options.is_dry_run and options.since is none { saved.save returned _ }

  today = market_time.date_at(Clock.now())
  (dates, servers) = check_usage(options, today)
  since = options.since.map(digits => parse_since(digits))
  folder: Path = options.folder?.path() else "data"
  is_read_only = options.is_dry_run or since is not none

  // The lock is held while fetching too, or a slow run could save older inputs over newer ones.
  _lock = if is_read_only { none } else { wait_for_turn(folder) }
  var history = load_baseline(folder, options.meter, since)
  days = fetch_days(servers, options.meter, dates)

  shown = figures.compare(history, days)
  text = choose_text(options, since, history, days, shown)
  print_report(text)
  if is_read_only { return }

  number = keep_copy(folder, options.meter, text)
  history.record(days, today)
  save_inputs(folder, options.meter, number, text, history)
}

// ## Checking the options

// Today is the market's date.
claim before dates_to_report(_, today) {
  any Clock.now() returned now {
    if market_time.has_date(now) { market_time.is_during(today, now) }
  }
}

fn check_usage(options: Options, today: Date) -> (List<Date>, Servers) {
  (dates_to_report(options, today), configured_servers()) catch e {
    fail Failure { problem: :usage, message: "{e}" }
  }
}

fn parse_since(digits: SinceDigits) -> ReportNumber {
  numbering.parse(digits)
    else fail Failure { problem: :storage, message: "there's no report {digits}" }
}

// ## Locking, and loading the inputs to compare with

fn wait_for_turn(folder: Path) -> io.Lock {
  saved.lock(folder) catch e {
    fail Failure { problem: :storage, message: "can't lock the saved inputs: {e}" }
  }
}

// Returns the inputs as the report with this number left them, or else the latest.
fn load_baseline(folder: Path, meter_id: MeterId, since: ReportNumber?) -> History {
  if since is some(number) {
    snapshots.load(folder, meter_id, number, archive.read_copy(folder, meter_id, number)) catch e {
      fail Failure { problem: :storage, message: "can't compare with report {number.label()}: {e}" }
    }
  } else {
    saved.load(folder, meter_id) catch e {
      fail Failure { problem: :storage, message: "can't read the saved inputs: {e}" }
    }
  }
}

// ## Comparing them with the days that were fetched, and choosing the text

// A run makes one report. It compares the days that were fetched with the inputs that were loaded.
claim before figures.compare(history, days) {
  figures.compare never called
    and ((any saved.load(_, _) returned loaded { identical(history, loaded) })
      or any snapshots.load(_, _, _, _) returned loaded { identical(history, loaded) })
    and any fetch_days(_, _, dates) returned fetched {
      identical(days, fetched) and any dates_to_report(_, _) returned asked { dates == asked }
    }
}

// The detail is of the same comparison.
claim before detail.compare(history, days) {
  any figures.compare(previous, current) returned _ {
    identical(history, previous) and identical(days, current)
  }
}

fn choose_text(
  options: Options,
  since: ReportNumber?,
  history: History,
  days: Map<Date, Day>,
  shown: figures.Figures,
) -> Text {
  if options.is_brief and is_unchanged(shown) {
    report.no_change_line(options.meter, shown, since)
  } else {
    details = if options.has_detail { detail.compare(history, days) } else { none }
    report.text(options.meter, shown, since, details)
  }
}

// Revisions can cancel out, so the headline alone doesn't say.
fn is_unchanged(shown: figures.Figures) -> Bool {
  shown.difference == 0 and not shown.lists_any_day()
}

// ## Printing the report

// What's printed is the whole report of that comparison, or else its one line.
claim before io.write_stdout(printed) {
  any figures.compare(_, _) returned compared {
    (any report.text(_, shown, _, _) returned text {
      identical(shown, compared) and printed == text.bytes
    })
      or any report.no_change_line(_, shown, _) returned line {
        identical(shown, compared) and printed == line.bytes
      }
  }
}

// A revision is never hidden behind "No change", even if it comes to nothing in total.
claim before io.write_stdout(printed) {
  any figures.compare(history, days) returned compared {
    if figures.has_any_news(history, days) {
      any report.text(_, shown, _, _) returned text {
        identical(shown, compared) and printed == text.bytes
      }
    }
  }
}

fn print_report(text: Str) {
  io.write_stdout(text) catch e {
    fail Failure { problem: :output, message: "the report wasn't printed in full: {e}" }
  }
}

// ## Keeping its copy

// Only a report that was printed in full is kept, and just once.
claim before archive.keep(_, _, _, kept) {
  archive.keep never called and any io.write_stdout(printed) returned _ { printed == kept.bytes }
}

// A report's number follows the last of its meter's copies and snapshots. So wherever a run is
// stopped, its copy never has an earlier report's snapshot.
claim before archive.keep(folder, meter_id, number, _) {
  any archive.last_number(copies_in, copies_of) returned last_copy {
    any snapshots.last_number(snapshots_in, snapshots_of) returned last_snapshot {
      copies_in == folder
        and copies_of == meter_id
        and snapshots_in == folder
        and snapshots_of == meter_id
        and number == max(last_copy, last_snapshot) + 1
    }
  }
}

// The caller holds the folder's lock, so no other run can take the same number.
fn keep_copy(folder: Path, meter_id: MeterId, text: Str) -> ReportNumber {
  {
    number =
      numbering.next(archive.last_number(folder, meter_id), snapshots.last_number(folder, meter_id))
    archive.keep(folder, meter_id, number, text)
    number
  } catch e {
    fail Failure {
      problem: :storage,
      message: "can't keep a copy of the report, so the next report may repeat these changes: {e}",
    }
  }
}

// ## Saving its snapshot, and then its inputs

// A snapshot has the number and the text of the copy that was just kept.
claim before snapshots.save(folder, meter_id, number, text, _) {
  archive.keep(folder, meter_id, number, text) returned _
}

// A revision is never saved as reported until the report has been printed in full, and the same
// bytes are safely in a new file, since what's printed may never be read.
claim before saved.save(_, _, _) {
  any io.write_stdout(printed) returned _ {
    any io.save_new(_, kept, _) returned _ { kept == printed }
  }
}

// What's saved is what was just reported, and it replaces the file that it was compared with.
claim before saved.save(folder, meter_id, history) {
  (any saved.load(from, id) returned _ { from == folder and id == meter_id })
    and any figures.compare(previous, days) returned _ {
      any dates_to_report(_, today) returned _ { saved.is_recorded(history, previous, days, today) }
    }
}

// Every report whose inputs are saved has a snapshot of exactly those inputs.
claim before saved.save(folder, meter_id, history) {
  any snapshots.save(to, id, _, _, snapshot) returned _ {
    to == folder and id == meter_id and identical(snapshot, history)
  }
}

fn save_inputs(folder: Path, meter_id: MeterId, number: ReportNumber, text: Str, history: History) {
  {
    snapshots.save(folder, meter_id, number, text, history)
    saved.save(folder, meter_id, history)
  } catch e {
    fail Failure {
      problem: :storage,
      message: "can't save the inputs, so the next report may repeat these changes: {e}",
    }
  }
}
