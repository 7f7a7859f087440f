// These tests run the real main against fake servers. Each begins on 2027-03-01 at 09:00 UTC.
import tasks
import server/scenarios {
  CommandResult, Peers, move_clock, read_file_bytes, run_command, set_peer, wait,
}
import ./end_to_end/fake_servers
import ./end_to_end/model { Model, Rounds }
import ./end_to_end/runs {
  changes_in, changes_since, copies, detail_in, expect_failure, first_day_in, listed_days,
  net_change, net_since, report_two_revisions, run_read_only, unpadded,
}
import ./end_to_end/scenes {
  december_1, december_1_in_brief, december_1_in_detail, december_1_to_3, february_27, february_28,
  from_february_27, publish_correction, publish_first_data, publish_revisions, with_december_1,
  with_december_1_to_3, with_servers, with_unreported_change,
}

with scenarios
with Peers = fake_servers.Servers.new()

test "it prints each day's earnings, and why a day isn't final" {
  with_servers(() => {
    publish_first_data()
    expect run_command(from_february_27) == CommandResult {
      stdout: """
        Earnings of meter BAT1, in dollars, by market day (UTC+10)

        Day         MWh out  MWh in  Discharging  Charging  Earnings  Status
        2027-02-27   24.000  28.800     6,000.00    576.00  6,576.00  final
        2027-02-28    0.600   0.200        54.00    -18.00     36.00  not final: 276 prices missing, 12 prices provisional, 282 readings missing, 6 readings estimated
        2027-03-01    0.000   0.000         0.00      0.00      0.00  not final: 288 prices missing, 288 readings missing
        Total        24.600  29.000     6,054.00    558.00  6,612.00  1 of 3 days final

        Change since these days were last reported: +6,612.00

        Day         Cause                Intervals  Discharging  Charging   Earnings  Status
        2027-02-27  New data                   288    +6,000.00   +576.00  +6,576.00
        2027-02-28  New data                     6       +54.00    -18.00     +36.00
        Total       Previously reported                    0.00      0.00       0.00
                    Price changes                0         0.00      0.00       0.00
                    Meter changes                0         0.00      0.00       0.00
                    New data                   294    +6,054.00   +558.00  +6,612.00
                    This report                        6,054.00    558.00   6,612.00

        """,
    }
  })
}

test "a half-hour reading is shared equally across a price spike, and its day is final" {
  with_december_1(() => {
    Peers.replace_first_readings("2026-12-01", 30, 6000, 600)
    Peers.publish("2026-12-01", "final", 0, 1, 10_000)
    expect first_day_in(run_command(december_1))
      == "2026-12-01 288.000 0.600 38,700.00 -1,050.00 37,650.00 final"
  })
}

test "a report weeks later explains each change, and the next has none" {
  with_servers(() => {
    publish_first_data()
    expect net_change(from_february_27) == "+6,612.00"

    wait(24h * 21)
    publish_revisions()
    expect changes_in(run_command("{from_february_27} --to 2027-02-28")) == """
      -100.00

      Day         Cause                 Intervals  Discharging  Charging  Earnings  Status
      2027-02-27  Report of 2027-03-01                6,000.00    576.00  6,576.00  final
                  Price changes                 6       +50.00      0.00    +50.00
                  Meter changes                 6       -30.00    -30.00    -60.00
                  This report                         6,020.00    546.00  6,566.00  final
      2027-02-28  Report of 2027-03-01                   54.00    -18.00     36.00  not final
                  New data                      6         0.00    -90.00    -90.00
                  This report                            54.00   -108.00    -54.00  not final
      Total       Previously reported                 6,054.00    558.00  6,612.00
                  Price changes                 6       +50.00      0.00    +50.00
                  Meter changes                 6       -30.00    -30.00    -60.00
                  New data                      6         0.00    -90.00    -90.00
                  This report                         6,074.00    438.00  6,512.00

      """
    expect net_change(from_february_27) == "0.00"
  })
}

test "a day that a report leaves out keeps its changes for a later one" {
  with_servers(() => {
    publish_first_data()
    _ = net_change(from_february_27)
    publish_revisions()
    expect net_change("--meter BAT1 --from 2027-02-28") == "-90.00"
    expect net_change(from_february_27) == "-10.00"
  })
}

// The rows that a report has for February 27 in its table of changes, without their padding.
fn february_27_changes() -> List<Text> { listed_days(changes_in(run_command(february_27))) }

test "a day whose data has all been withdrawn is explained once, and is new when it comes back" {
  with_servers(() => {
    publish_first_data()
    _ = net_change(february_27)

    Peers.withdraw("2027-02-27")
    expect net_change(february_27) == "-6,576.00"
    expect february_27_changes() == []

    publish_first_data()
    expect february_27_changes() == [
      "2027-02-27 Report of 2027-03-01 0.00 0.00 0.00 not final",
      "New data 288 +6,000.00 +576.00 +6,576.00",
      "This report 6,000.00 576.00 6,576.00 final",
    ]
  })
}

test "a day that stops being final is listed once" {
  with_servers(() => {
    publish_first_data()
    _ = net_change(february_27)

    Peers.publish("2027-02-27", "provisional", 0, 1, -20)
    expect february_27_changes() == [
      "2027-02-27 Report of 2027-03-01 6,000.00 576.00 6,576.00 final",
      "This report 6,000.00 576.00 6,576.00 not final",
    ]
    expect february_27_changes() == []
  })
}

test "a reading that's revised before it has a price is no change, and then is new data" {
  with_servers(() => {
    Peers.set_steady_readings("2026-12-01", 1000)
    _ = net_change(december_1)

    Peers.set_steady_readings("2026-12-01", 900)
    unpriced = run_command(december_1)
    expect first_day_in(unpriced)
      == "2026-12-01 259.200 0.000 0.00 0.00 0.00 not final: 288 prices missing"
    expect changes_in(unpriced).starts_with("0.00\n") and listed_days(changes_in(unpriced)) == []

    Peers.publish("2026-12-01", "final", 0, 288, 100)
    expect listed_days(changes_in(run_command(december_1))) == [
      "2026-12-01 Report of 2027-03-01 0.00 0.00 0.00 not final",
      "New data 288 +25,920.00 0.00 +25,920.00",
      "This report 25,920.00 0.00 25,920.00 final",
    ]
  })
}

test "an edition that's no longer sent is a price change" {
  with_december_1(() => {
    publish_correction()
    _ = net_change(december_1)

    Peers.withdraw("2026-12-01")
    Peers.publish_steady_day("2026-12-01")
    expect listed_days(changes_in(run_command(december_1))) == [
      "2026-12-01 Report of 2027-03-01 29,000.00 0.00 29,000.00 final",
      "Price changes 1 -200.00 0.00 -200.00",
      "This report 28,800.00 0.00 28,800.00 final",
    ]
  })
}

test "a change is dated from the last report that had its day, even one that found no change" {
  with_servers(() => {
    publish_first_data()
    _ = net_change(february_27)
    wait(24h)
    expect net_change(february_27) == "0.00"

    wait(24h)
    _ = net_change("{february_27} --dry-run")
    _ = net_change("--meter BAT1 --from 2027-02-28")
    publish_revisions()
    expect february_27_changes()[0].starts_with("2027-02-27 Report of 2027-03-02 ")
  })
}

test "today begins at 14:00 UTC, for the last day, the limit on dates and a report's own date" {
  with_servers(() => {
    publish_first_data()
    wait(4h + 59m)
    expect run_command(from_february_27).stdout.contains("1 of 3 days final")
    expect_failure("--meter BAT1 --from 2027-03-02", 2, "which is 2027-03-01 in market time")

    wait(each(1m, 9h))
    expect run_command(from_february_27).stdout.contains("1 of 4 days final")
    expect net_change("--meter BAT1 --from 2027-03-02 --to 2027-03-02") == "0.00"
    expect_failure("{from_february_27} --to 2027-03-03", 2, "which is 2027-03-02 in market time")

    publish_revisions()
    expect february_27_changes()[0].starts_with("2027-02-27 Report of 2027-03-02 ")
  })
}

test "a series of reports, over any ranges and with dry runs, agrees with a plain model" (
  rounds: Rounds,
) {
  set_time_limit(120s)
  with_servers(() => {
    var expected = Model.new()
    for round in rounds {
      wait(1h * round.hours)
      expected.advance(round)
      Peers.replace_with(expected.servers())

      (options, lines) = expected.report(round)
      run = run_command(options)
      expect run.exit_code == 0 and run.stderr == ""
      expect run.stdout.lines().map(line => unpadded(line)) == lines
    }
  })
}

test "a wrong option or setting exits with 2" {
  with_servers(() => {
    expect_failure("--meter BAT1 --from 2027-02-28 --to 2027-02-27", 2, "--from is after --to")
    expect_failure("{from_february_27} --to 2027-03-02", 2, "can't go past today")
    expect_failure("--meter BAT1 --from 9999-12-31", 2, "can't go past today")
    expect_failure("--meter BAT1 --from 2021-09-30", 2, "five-minute settlement")
    expect_failure("--meter BAT1 --from 2027-02-30", 2, "--from")
    expect_failure("--meter ../BAT1 --from 2027-02-27", 2, "must be letters, digits, - and _")
    expect_failure("MARKET_URL= {from_february_27}", 2, "MARKET_URL")
    expect_failure("METER_URL=nowhere {from_february_27}", 2, "METER_URL")
    expect_failure(
      "METER_TOKEN='Bearer placeholder' {from_february_27}",
      2,
      "Set it to just the token",
    )
  })
}

test "a token for plain http to another machine is refused, with advice that a user can follow" {
  address = each("http://meter.example", "http://192.0.2.1:8080/api", "http://localhost.example")
  with_servers(() => {
    expect run_command("METER_URL={address} {from_february_27}") == CommandResult {
      exit_code: 2,
      stderr: "battery-revenue: METER_TOKEN needs METER_URL to be https, or on this machine\n",
    }

    expect Peers.times_asked("market").is_empty()
  })
}

// ## The detail

test "an interval whose price and reading have changed since a report has a row for each" {
  with_december_1(() => {
    report_two_revisions()
    expect net_since(1, december_1_in_detail) == "+155.00"
    expect detail_in(changes_since(1, december_1_in_detail)) == """
      Day         Cause  Ends                    Price               kWh out           kWh in  Discharging  Charging  Earnings
      2026-12-01  Price  00:05  100.00000 -> 300.00000             1,000.000            0.000      +200.00      0.00   +200.00
      2026-12-01  Meter  00:05               300.00000  1,000.000 -> 900.000  0.000 -> 50.000       -30.00    -15.00    -45.00

      """
  })
}

test "the detail is added to the usual report, and kept with it" {
  with_december_1(() => {
    first = run_command(december_1).stdout
    publish_correction()
    expect net_since(1) == "+200.00"
    usual = run_command("{december_1} --dry-run").stdout

    run = run_command(december_1_in_detail)
    expect changes_in(run).starts_with("+200.00\n")
    expect run.stdout == """
      {usual}
      Day         Cause  Ends                    Price    kWh out  kWh in  Discharging  Charging  Earnings
      2026-12-01  Price  00:05  100.00000 -> 300.00000  1,000.000   0.000      +200.00      0.00   +200.00

      """
    expect copies() == [("000001.txt", first), ("000002.txt", run.stdout)]
  })
}

test "what a cause's rows leave over is shown as rounding" {
  with_december_1(() => {
    _ = net_change(december_1)
    Peers.publish("2026-12-01", "final", 285, 288, 100.004)
    Peers.replace_first_readings("2026-12-01", 30, 1000, 0)

    changes = changes_in(run_command(december_1_in_detail))
    expect changes.starts_with("-499.99\n")
    expect listed_days(changes)[1..3]
      == ["Price changes 3 +0.01 0.00 +0.01", "Meter changes 6 -500.00 0.00 -500.00"]
    expect detail_in(changes) == """
      Day         Cause  Ends                       Price               kWh out  kWh in  Discharging  Charging  Earnings
      2026-12-01  Price  23:50     100.00000 -> 100.00400             1,000.000   0.000         0.00      0.00      0.00
      2026-12-01  Price  23:55     100.00000 -> 100.00400             1,000.000   0.000         0.00      0.00      0.00
      2026-12-01  Price  24:00     100.00000 -> 100.00400             1,000.000   0.000         0.00      0.00      0.00
      2026-12-01  Price  Rounding                                                              +0.01      0.00     +0.01
      2026-12-01  Meter  00:05                  100.00000  1,000.000 -> 166.667   0.000       -83.33      0.00    -83.33
      2026-12-01  Meter  00:10                  100.00000  1,000.000 -> 166.667   0.000       -83.33      0.00    -83.33
      2026-12-01  Meter  00:15                  100.00000  1,000.000 -> 166.667   0.000       -83.33      0.00    -83.33
      2026-12-01  Meter  00:20                  100.00000  1,000.000 -> 166.667   0.000       -83.33      0.00    -83.33
      2026-12-01  Meter  00:25                  100.00000  1,000.000 -> 166.667   0.000       -83.33      0.00    -83.33
      2026-12-01  Meter  00:30                  100.00000  1,000.000 -> 166.667   0.000       -83.33      0.00    -83.33
      2026-12-01  Meter  Rounding                                                              -0.02      0.00     -0.02

      """
  })
}

test "a price or a reading that's gone is shown as none" {
  with_december_1(() => {
    _ = net_change(december_1)
    Peers.withdraw("2026-12-01")
    Peers.publish_steady_day("2026-12-01", first: 1)

    changes = changes_in(run_command(december_1_in_detail))
    expect changes.starts_with("-100.00\n")
    expect detail_in(changes) == """
      Day         Cause  Ends               Price            kWh out         kWh in  Discharging  Charging  Earnings
      2026-12-01  Price  00:05  100.00000 -> none          1,000.000          0.000      -100.00      0.00   -100.00
      2026-12-01  Meter  00:05               none  1,000.000 -> none  0.000 -> none         0.00      0.00      0.00

      """
  })
}

// ## One line for no change

const december_1_line = "No change for BAT1 from 2026-12-01 to 2026-12-01 since these days were last reported: earnings 28,800.00, 1 of 1 day final\n"

// Moves a scene's clock back from March 1 to this day of December.
fn start_in_december(day: Int) { move_clock(24h * (day - 91)) }

test "a brief report is whole if there's new data, and then is one line, which is kept" {
  with_december_1_to_3(() => {
    whole = run_command("{december_1_to_3} --dry-run")
    expect changes_in(whole).starts_with("+86,400.00\n")
    expect run_command("{december_1_to_3} --brief") == whole

    line = "No change for BAT1 from 2026-12-01 to 2026-12-03 since these days were last reported: earnings 86,400.00, 3 of 3 days final\n"
    expect run_command("{december_1_to_3} --brief{each("", " --detail")}")
      == CommandResult { stdout: line }
    expect copies() == [("000001.txt", whole.stdout), ("000002.txt", line)]
  })
}

test "a one-line report saves its inputs, and can be named" {
  with_december_1(() => {
    start_in_december(5)
    _ = net_change(december_1)
    wait(24h)
    expect run_command(december_1_in_brief) == CommandResult { stdout: december_1_line }

    publish_correction()
    changes = changes_since(2)
    expect changes.starts_with("+200.00\n") and changes.contains("Report of 2026-12-06")

    whole = run_command("{december_1} --dry-run")
    expect changes_in(whole) == changes
    expect run_command(december_1_in_brief) == whole
  })
}

test "the line names the report that it's compared with, and has no detail" {
  with_december_1(() => {
    _ = net_change(december_1)
    publish_correction()
    _ = net_change(december_1)

    expect run_read_only("{december_1_in_brief} --since 1 --detail")
      == run_read_only("{december_1_in_detail} --since 1")
    expect run_read_only("{december_1_in_brief} --since 2 --detail") == CommandResult {
      stdout: "No change for BAT1 from 2026-12-01 to 2026-12-01 since report 000002: earnings 29,000.00, 1 of 1 day final\n",
    }
  })
}

test "a cent either way gives the whole report" {
  (price, headline): (fake_servers.Price, Str) = each((100.01, "+0.01\n"), (99.99, "-0.01\n"))
  with_december_1(() => {
    _ = net_change(december_1)
    Peers.publish("2026-12-01", "final", 0, 1, price)
    run = run_command("{december_1_in_brief} --dry-run")
    expect changes_in(run).starts_with(headline)
    expect run == run_command("{december_1} --dry-run")
  })
}

test "the line ends at today if there's no --to, and a dry run doesn't keep it" {
  with_december_1(() => {
    start_in_december(3)
    Peers.publish_steady_day("2026-12-02")
    Peers.publish("2026-12-02", "provisional", 0, 288, -150)
    until_today = "--meter BAT1 --from 2026-12-01"
    _ = net_change(until_today)

    expect run_read_only("{until_today} --brief --dry-run") == CommandResult {
      stdout: "No change for BAT1 from 2026-12-01 to 2026-12-03 since these days were last reported: earnings -14,400.00, 1 of 3 days final\n",
    }
  })
}

test "a server that fails is never reported as no change" {
  with_december_1(() => {
    _ = net_change(december_1)
    set_peer("market", :status(404))
    expect_failure(december_1_in_brief, 1, "404")
  })
}

test "a new day with no data isn't a change" {
  with_servers(() => {
    expect run_command(december_1_in_brief) == CommandResult {
      stdout: "No change for BAT1 from 2026-12-01 to 2026-12-01 since these days were last reported: earnings 0.00, 0 of 1 day final\n",
    }
  })
}

test "corrections that cancel out are shown by a brief dry run, and by a brief --since" {
  with_december_1_to_3(() => {
    _ = net_change(december_1_to_3)
    publish_zero_sum(:across_days)

    dry_run = run_read_only("{december_1_to_3} --brief --dry-run")
    expect dry_run == run_read_only("{december_1_to_3} --dry-run")
    expect changes_in(dry_run).starts_with("0.00\n")
    expect listed_days(changes_in(dry_run)).filter(row => row.starts_with("Price"))
      == ["Price changes 1 +200.00 0.00 +200.00", "Price changes 1 -200.00 0.00 -200.00"]

    named = run_read_only("{december_1_to_3} --brief --since 1 --detail")
    expect named == run_read_only("{december_1_to_3} --since 1 --detail")
    expect named.stdout.count("  Price  00:05  ") == 2

    _ = net_change(december_1_to_3)
    expect run_command("{december_1_to_3} --brief --since 2") == CommandResult {
      stdout: "No change for BAT1 from 2026-12-01 to 2026-12-03 since report 000002: earnings 86,400.00, 3 of 3 days final\n",
    }
  })
}

test "a day that became final is a change to a brief run, but a correction that was undone isn't" {
  with_december_1(() => {
    Peers.publish("2026-12-01", "provisional", 0, 288, 100)
    _ = net_change(december_1)
    Peers.publish("2026-12-01", "final", 0, 288, 100)
    for read_only in ["--dry-run", "--since 1"] {
      run = run_command("{december_1_in_brief} {read_only}")
      expect run == run_command("{december_1} {read_only}") and run.stdout.contains(": 0.00\n")
    }

    _ = net_change(december_1)
    publish_correction()
    _ = net_change(december_1)
    Peers.publish("2026-12-01", "final", 0, 1, 100)
    expect run_command("{december_1_in_brief} --since 2") == CommandResult {
      stdout: "No change for BAT1 from 2026-12-01 to 2026-12-01 since report 000002: earnings 28,800.00, 1 of 1 day final\n",
    }
  })
}

test "a reading that's substituted with the same energy gives the whole report" {
  with_december_1(() => {
    _ = net_change(december_1)
    Peers.replace_first_readings("2026-12-01", 5, 1000, 0, quality: "substituted")
    run = run_command(december_1_in_brief)
    expect changes_in(run).starts_with("0.00\n")
    expect first_day_in(run)
      == "2026-12-01 288.000 0.000 28,800.00 0.00 28,800.00 not final: 1 reading estimated"
  })
}

// Ways to revise December 1 to 4 that leave their total as it was.
type ZeroSum = across_days | across_intervals | across_causes | reopened | settled | idle_new_day

fn publish_zero_sum(revision: ZeroSum) {
  if revision is :across_days | :across_intervals | :across_causes { publish_correction() }
  match revision {
    :across_days => Peers.publish("2026-12-02", "final", 0, 1, -100)
    :across_intervals => Peers.publish("2026-12-01", "final", 1, 2, -100)
    :across_causes => Peers.replace_first_readings("2026-12-02", 5, 0, 1000)
    :reopened => Peers.publish("2026-12-01", "provisional", 0, 1, 100)
    :settled => Peers.publish("2026-12-03", "final", 0, 1, 100)
    :idle_new_day => {
      Peers.publish("2026-12-04", "final", 0, 288, 100)
      Peers.set_readings("2026-12-04", "actual", List.filled(48, (0, 0)))
    }
  }
}

test "a revision that comes to 0.00 is printed whole by every kind of run, and kept whole" {
  revision = each(ZeroSum.all)
  with_december_1_to_3(() => {
    Peers.publish("2026-12-03", "provisional", 0, 1, 100)
    _ = net_change(december_1_to_3)
    publish_zero_sum(revision)

    four_days = "--meter BAT1 --from 2026-12-01 --to 2026-12-04 --detail"
    whole = run_command("{four_days} --dry-run")
    expect changes_in(whole).starts_with("0.00\n")
    for read_only in ["--dry-run", "--since 1"] {
      expect run_command("{four_days} --brief {read_only}")
        == run_command("{four_days} {read_only}")
    }

    expect run_command("{four_days} --brief") == whole
    expect copies()[1].1 == whole.stdout
    expect run_command("{four_days} --brief").stdout.starts_with("No change ")
  })
}

test "a series of reports saves the same inputs with --brief as without it" (rounds: Rounds) {
  set_time_limit(120s)
  with_servers(() => {
    var world = Model.new()
    for round in rounds {
      wait(1h * round.hours)
      world.advance(round)
      Peers.replace_with(world.servers())

      whole = run_command("{from_february_27} --data usual")
      brief = run_command("{from_february_27} --brief")
      expect read_file_bytes("data/BAT1.inputs") == read_file_bytes("usual/BAT1.inputs")
      if listed_days(changes_in(whole)).is_empty() {
        expect brief.stdout.starts_with("No change ") and brief.stdout.count("\n") == 1
      } else {
        expect brief == whole
      }
    }
  })
}

test "of several brief runs at once, one has the change and the others have the line" {
  with_unreported_change(() => {
    whole = run_command("{february_28} --dry-run")
    runs = tasks.map_index(3, _ => run_command("{february_28} --brief"))
    expect runs.count(run => run == whole) == 1
    expect copies().map(file => file.1.starts_with("No change ")) == [false, false, true, true]
  })
}
