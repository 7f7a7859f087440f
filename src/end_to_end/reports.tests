// A report's earnings, and its changes since the last one.
import server/scenarios { CommandResult, Peers, run_command, wait }
import ./fake_servers
import ./model { Model, Rounds }
import ./runs { changes_in, expect_failure, first_day_in, listed_days, net_change, unpadded }
import ./scenes {
  december_1, february_27, from_february_27, publish_correction, publish_first_data,
  publish_revisions, with_december_1, with_servers,
}

with scenarios
with Peers = fake_servers.Servers.new()

// ## Earnings

test "it prints each day's earnings, and why a day isn't final" {
  with_servers(() => {
    publish_first_data()
    expect run_command(from_february_27) == CommandResult {
      stdout: """
        Earnings of meter BAT1, in dollars, by market day (UTC+10)

        Day         MWh out  MWh in  Discharging  Charging  Earnings  Status
        2027-02-27   24.000  28.800     6,000.00    576.00  6,576.00  final
        2027-02-28    0.600   0.200        54.00    -18.00     36.00  not final: 276 prices missing, 12 prices provisional, 282 readings missing, 6 readings estimated
        2027-03-01    0.000   0.000         0.00      0.00      0.00  not final: 288 prices missing, 288 readings missing
        Total        24.600  29.000     6,054.00    558.00  6,612.00  1 of 3 days final

        Change since these days were last reported: +6,612.00

        Day         Cause                Intervals  Discharging  Charging   Earnings  Status
        2027-02-27  New data                   288    +6,000.00   +576.00  +6,576.00
        2027-02-28  New data                     6       +54.00    -18.00     +36.00
        Total       Previously reported                    0.00      0.00       0.00
                    Price changes                0         0.00      0.00       0.00
                    Meter changes                0         0.00      0.00       0.00
                    New data                   294    +6,054.00   +558.00  +6,612.00
                    This report                        6,054.00    558.00   6,612.00

        """,
    }
  })
}

test "a half-hour reading is shared equally across a price spike, and its day is final" {
  with_december_1(() => {
    Peers.replace_first_readings("2026-12-01", 30, 6000, 600)
    Peers.publish("2026-12-01", "final", 0, 1, 10_000)
    expect first_day_in(run_command(december_1))
      == "2026-12-01 288.000 0.600 38,700.00 -1,050.00 37,650.00 final"
  })
}

// ## Changes

// The rows that a report has for February 27 in its table of changes, without their padding.
fn february_27_changes() -> List<Text> { listed_days(changes_in(run_command(february_27))) }

test "a report weeks later explains each change, and the next has none" {
  with_servers(() => {
    publish_first_data()
    expect net_change(from_february_27) == "+6,612.00"

    wait(24h * 21)
    publish_revisions()
    expect changes_in(run_command("{from_february_27} --to 2027-02-28")) == """
      -100.00

      Day         Cause                 Intervals  Discharging  Charging  Earnings  Status
      2027-02-27  Report of 2027-03-01                6,000.00    576.00  6,576.00  final
                  Price changes                 6       +50.00      0.00    +50.00
                  Meter changes                 6       -30.00    -30.00    -60.00
                  This report                         6,020.00    546.00  6,566.00  final
      2027-02-28  Report of 2027-03-01                   54.00    -18.00     36.00  not final
                  New data                      6         0.00    -90.00    -90.00
                  This report                            54.00   -108.00    -54.00  not final
      Total       Previously reported                 6,054.00    558.00  6,612.00
                  Price changes                 6       +50.00      0.00    +50.00
                  Meter changes                 6       -30.00    -30.00    -60.00
                  New data                      6         0.00    -90.00    -90.00
                  This report                         6,074.00    438.00  6,512.00

      """
    expect net_change(from_february_27) == "0.00"
  })
}

test "a day that a report leaves out keeps its changes for a later one" {
  with_servers(() => {
    publish_first_data()
    _ = net_change(from_february_27)
    publish_revisions()
    expect net_change("--meter BAT1 --from 2027-02-28") == "-90.00"
    expect net_change(from_february_27) == "-10.00"
  })
}

test "a day whose data has all been withdrawn is explained once, and is new when it comes back" {
  with_servers(() => {
    publish_first_data()
    _ = net_change(february_27)

    Peers.withdraw("2027-02-27")
    expect net_change(february_27) == "-6,576.00"
    expect february_27_changes() == []

    publish_first_data()
    expect february_27_changes() == [
      "2027-02-27 Report of 2027-03-01 0.00 0.00 0.00 not final",
      "New data 288 +6,000.00 +576.00 +6,576.00",
      "This report 6,000.00 576.00 6,576.00 final",
    ]
  })
}

test "a day that stops being final is listed once" {
  with_servers(() => {
    publish_first_data()
    _ = net_change(february_27)

    Peers.publish("2027-02-27", "provisional", 0, 1, -20)
    expect february_27_changes() == [
      "2027-02-27 Report of 2027-03-01 6,000.00 576.00 6,576.00 final",
      "This report 6,000.00 576.00 6,576.00 not final",
    ]
    expect february_27_changes() == []
  })
}

test "a reading that's revised before it has a price is no change, and then is new data" {
  with_servers(() => {
    Peers.set_steady_readings("2026-12-01", 1000)
    _ = net_change(december_1)

    Peers.set_steady_readings("2026-12-01", 900)
    unpriced = run_command(december_1)
    expect first_day_in(unpriced)
      == "2026-12-01 259.200 0.000 0.00 0.00 0.00 not final: 288 prices missing"
    expect changes_in(unpriced).starts_with("0.00\n") and listed_days(changes_in(unpriced)) == []

    Peers.publish("2026-12-01", "final", 0, 288, 100)
    expect listed_days(changes_in(run_command(december_1))) == [
      "2026-12-01 Report of 2027-03-01 0.00 0.00 0.00 not final",
      "New data 288 +25,920.00 0.00 +25,920.00",
      "This report 25,920.00 0.00 25,920.00 final",
    ]
  })
}

test "an edition that's no longer sent is a price change" {
  with_december_1(() => {
    publish_correction()
    _ = net_change(december_1)

    Peers.withdraw("2026-12-01")
    Peers.publish_steady_day("2026-12-01")
    expect listed_days(changes_in(run_command(december_1))) == [
      "2026-12-01 Report of 2027-03-01 29,000.00 0.00 29,000.00 final",
      "Price changes 1 -200.00 0.00 -200.00",
      "This report 28,800.00 0.00 28,800.00 final",
    ]
  })
}

test "a change is dated from the last report that had its day, even one that found no change" {
  with_servers(() => {
    publish_first_data()
    _ = net_change(february_27)
    wait(24h)
    expect net_change(february_27) == "0.00"

    wait(24h)
    _ = net_change("{february_27} --dry-run")
    _ = net_change("--meter BAT1 --from 2027-02-28")
    publish_revisions()
    expect february_27_changes()[0].starts_with("2027-02-27 Report of 2027-03-02 ")
  })
}

test "today begins at 14:00 UTC, for the last day, the limit on dates and a report's own date" {
  with_servers(() => {
    publish_first_data()
    wait(4h + 59m)
    expect run_command(from_february_27).stdout.contains("1 of 3 days final")
    expect_failure("--meter BAT1 --from 2027-03-02", 2, "which is 2027-03-01 in market time")

    wait(each(1m, 9h))
    expect run_command(from_february_27).stdout.contains("1 of 4 days final")
    expect net_change("--meter BAT1 --from 2027-03-02 --to 2027-03-02") == "0.00"
    expect_failure("{from_february_27} --to 2027-03-03", 2, "which is 2027-03-02 in market time")

    publish_revisions()
    expect february_27_changes()[0].starts_with("2027-02-27 Report of 2027-03-02 ")
  })
}

test "a series of reports, over any ranges and with dry runs, agrees with a plain model" (
  rounds: Rounds,
) {
  set_time_limit(120s)
  with_servers(() => {
    var expected = Model.new()
    for round in rounds {
      wait(1h * round.hours)
      expected.advance(round)
      Peers.replace_with(expected.servers())

      (options, lines) = expected.report(round)
      run = run_command(options)
      expect run.exit_code == 0 and run.stderr == ""
      expect run.stdout.lines().map(line => unpadded(line)) == lines
    }
  })
}
