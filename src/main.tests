// These tests run the real main against fake servers. Each begins on 2027-03-01 at 09:00 UTC.
import io
import tasks
import server/scenarios {
  Behavior, CommandResult, Peers, check_all_or_nothing, check_concurrent, main_host, move_clock,
  power_loss, read_file, read_file_bytes, remove_file, run_command, set_peer, set_peer_behavior,
  start_command, wait, write_file,
}
import ./end_to_end/fake_servers
import ./end_to_end/model { Model, Rounds }
import ./end_to_end/runs {
  all_files, changes_in, changes_since, copies, copy_names, detail_in, expect_cannot_name,
  expect_failure, first_day_in, listed_days, net_change, net_since, report_two_revisions,
  run_read_only, unpadded,
}
import ./end_to_end/scenes {
  december_1, december_1_in_brief, december_1_in_detail, december_1_to_3, december_2, february_27,
  february_28, from_february_27, publish_correction, publish_first_data, publish_revisions,
  with_december_1, with_december_1_to_3, with_servers, with_unreported_change,
}

with scenarios
with Peers = fake_servers.Servers.new()

test "it prints each day's earnings, and why a day isn't final" {
  with_servers(() => {
    publish_first_data()
    expect run_command(from_february_27) == CommandResult {
      stdout: """
        Earnings of meter BAT1, in dollars, by market day (UTC+10)

        Day         MWh out  MWh in  Discharging  Charging  Earnings  Status
        2027-02-27   24.000  28.800     6,000.00    576.00  6,576.00  final
        2027-02-28    0.600   0.200        54.00    -18.00     36.00  not final: 276 prices missing, 12 prices provisional, 282 readings missing, 6 readings estimated
        2027-03-01    0.000   0.000         0.00      0.00      0.00  not final: 288 prices missing, 288 readings missing
        Total        24.600  29.000     6,054.00    558.00  6,612.00  1 of 3 days final

        Change since these days were last reported: +6,612.00

        Day         Cause                Intervals  Discharging  Charging   Earnings  Status
        2027-02-27  New data                   288    +6,000.00   +576.00  +6,576.00
        2027-02-28  New data                     6       +54.00    -18.00     +36.00
        Total       Previously reported                    0.00      0.00       0.00
                    Price changes                0         0.00      0.00       0.00
                    Meter changes                0         0.00      0.00       0.00
                    New data                   294    +6,054.00   +558.00  +6,612.00
                    This report                        6,054.00    558.00   6,612.00

        """,
    }
  })
}

test "a half-hour reading is shared equally across a price spike, and its day is final" {
  with_december_1(() => {
    Peers.replace_first_readings("2026-12-01", 30, 6000, 600)
    Peers.publish("2026-12-01", "final", 0, 1, 10_000)
    expect first_day_in(run_command(december_1))
      == "2026-12-01 288.000 0.600 38,700.00 -1,050.00 37,650.00 final"
  })
}

test "a report weeks later explains each change, and the next has none" {
  with_servers(() => {
    publish_first_data()
    expect net_change(from_february_27) == "+6,612.00"

    wait(24h * 21)
    publish_revisions()
    expect changes_in(run_command("{from_february_27} --to 2027-02-28")) == """
      -100.00

      Day         Cause                 Intervals  Discharging  Charging  Earnings  Status
      2027-02-27  Report of 2027-03-01                6,000.00    576.00  6,576.00  final
                  Price changes                 6       +50.00      0.00    +50.00
                  Meter changes                 6       -30.00    -30.00    -60.00
                  This report                         6,020.00    546.00  6,566.00  final
      2027-02-28  Report of 2027-03-01                   54.00    -18.00     36.00  not final
                  New data                      6         0.00    -90.00    -90.00
                  This report                            54.00   -108.00    -54.00  not final
      Total       Previously reported                 6,054.00    558.00  6,612.00
                  Price changes                 6       +50.00      0.00    +50.00
                  Meter changes                 6       -30.00    -30.00    -60.00
                  New data                      6         0.00    -90.00    -90.00
                  This report                         6,074.00    438.00  6,512.00

      """
    expect net_change(from_february_27) == "0.00"
  })
}

test "a day that a report leaves out keeps its changes for a later one" {
  with_servers(() => {
    publish_first_data()
    _ = net_change(from_february_27)
    publish_revisions()
    expect net_change("--meter BAT1 --from 2027-02-28") == "-90.00"
    expect net_change(from_february_27) == "-10.00"
  })
}

// The rows that a report has for February 27 in its table of changes, without their padding.
fn february_27_changes() -> List<Text> { listed_days(changes_in(run_command(february_27))) }

test "a day whose data has all been withdrawn is explained once, and is new when it comes back" {
  with_servers(() => {
    publish_first_data()
    _ = net_change(february_27)

    Peers.withdraw("2027-02-27")
    expect net_change(february_27) == "-6,576.00"
    expect february_27_changes() == []

    publish_first_data()
    expect february_27_changes() == [
      "2027-02-27 Report of 2027-03-01 0.00 0.00 0.00 not final",
      "New data 288 +6,000.00 +576.00 +6,576.00",
      "This report 6,000.00 576.00 6,576.00 final",
    ]
  })
}

test "a day that stops being final is listed once" {
  with_servers(() => {
    publish_first_data()
    _ = net_change(february_27)

    Peers.publish("2027-02-27", "provisional", 0, 1, -20)
    expect february_27_changes() == [
      "2027-02-27 Report of 2027-03-01 6,000.00 576.00 6,576.00 final",
      "This report 6,000.00 576.00 6,576.00 not final",
    ]
    expect february_27_changes() == []
  })
}

test "a reading that's revised before it has a price is no change, and then is new data" {
  with_servers(() => {
    Peers.set_steady_readings("2026-12-01", 1000)
    _ = net_change(december_1)

    Peers.set_steady_readings("2026-12-01", 900)
    unpriced = run_command(december_1)
    expect first_day_in(unpriced)
      == "2026-12-01 259.200 0.000 0.00 0.00 0.00 not final: 288 prices missing"
    expect changes_in(unpriced).starts_with("0.00\n") and listed_days(changes_in(unpriced)) == []

    Peers.publish("2026-12-01", "final", 0, 288, 100)
    expect listed_days(changes_in(run_command(december_1))) == [
      "2026-12-01 Report of 2027-03-01 0.00 0.00 0.00 not final",
      "New data 288 +25,920.00 0.00 +25,920.00",
      "This report 25,920.00 0.00 25,920.00 final",
    ]
  })
}

test "an edition that's no longer sent is a price change" {
  with_december_1(() => {
    publish_correction()
    _ = net_change(december_1)

    Peers.withdraw("2026-12-01")
    Peers.publish_steady_day("2026-12-01")
    expect listed_days(changes_in(run_command(december_1))) == [
      "2026-12-01 Report of 2027-03-01 29,000.00 0.00 29,000.00 final",
      "Price changes 1 -200.00 0.00 -200.00",
      "This report 28,800.00 0.00 28,800.00 final",
    ]
  })
}

test "a change is dated from the last report that had its day, even one that found no change" {
  with_servers(() => {
    publish_first_data()
    _ = net_change(february_27)
    wait(24h)
    expect net_change(february_27) == "0.00"

    wait(24h)
    _ = net_change("{february_27} --dry-run")
    _ = net_change("--meter BAT1 --from 2027-02-28")
    publish_revisions()
    expect february_27_changes()[0].starts_with("2027-02-27 Report of 2027-03-02 ")
  })
}

test "today begins at 14:00 UTC, for the last day, the limit on dates and a report's own date" {
  with_servers(() => {
    publish_first_data()
    wait(4h + 59m)
    expect run_command(from_february_27).stdout.contains("1 of 3 days final")
    expect_failure("--meter BAT1 --from 2027-03-02", 2, "which is 2027-03-01 in market time")

    wait(each(1m, 9h))
    expect run_command(from_february_27).stdout.contains("1 of 4 days final")
    expect net_change("--meter BAT1 --from 2027-03-02 --to 2027-03-02") == "0.00"
    expect_failure("{from_february_27} --to 2027-03-03", 2, "which is 2027-03-02 in market time")

    publish_revisions()
    expect february_27_changes()[0].starts_with("2027-02-27 Report of 2027-03-02 ")
  })
}

test "a dry run, another meter and another folder leave the saved inputs alone" {
  with_servers(() => {
    publish_first_data()
    expect net_change("{from_february_27} --dry-run") == "+6,612.00"
    expect net_change(from_february_27) == "+6,612.00"
    publish_revisions()
    expect net_change("{from_february_27} --dry-run") == "-100.00"
    expect net_change("--meter BAT2 --from 2027-02-27") == "+6,512.00"
    expect net_change("{from_february_27} --data elsewhere/inputs") == "+6,512.00"
    expect net_change(from_february_27) == "-100.00"
  })
}

test "a series of reports, over any ranges and with dry runs, agrees with a plain model" (
  rounds: Rounds,
) {
  set_time_limit(120s)
  with_servers(() => {
    var expected = Model.new()
    for round in rounds {
      wait(1h * round.hours)
      expected.advance(round)
      Peers.replace_with(expected.servers())

      (options, lines) = expected.report(round)
      run = run_command(options)
      expect run.exit_code == 0 and run.stderr == ""
      expect run.stdout.lines().map(line => unpadded(line)) == lines
    }
  })
}

test "a damaged file is reported, and isn't replaced" {
  with_servers(() => {
    _ = net_change(from_february_27)
    write_file("data/BAT1.inputs", "junk")
    expect_failure(from_february_27, 4, "is damaged")
  })
}

test "a file that can't be read is an error, and never a first report" {
  with_servers(() => {
    _ = net_change(from_february_27)
    main_host().edit_disk((edit disk) => disk.denied = ["data/BAT1.inputs"])
    expect_failure(
      each(from_february_27, "{from_february_27} --dry-run"),
      4,
      "can't read the saved inputs",
    )
  })
}

test "a wrong option or setting exits with 2" {
  with_servers(() => {
    expect_failure("--meter BAT1 --from 2027-02-28 --to 2027-02-27", 2, "--from is after --to")
    expect_failure("{from_february_27} --to 2027-03-02", 2, "can't go past today")
    expect_failure("--meter BAT1 --from 9999-12-31", 2, "can't go past today")
    expect_failure("--meter BAT1 --from 2021-09-30", 2, "five-minute settlement")
    expect_failure("--meter BAT1 --from 2027-02-30", 2, "--from")
    expect_failure("--meter ../BAT1 --from 2027-02-27", 2, "must be letters, digits, - and _")
    expect_failure("MARKET_URL= {from_february_27}", 2, "MARKET_URL")
    expect_failure("METER_URL=nowhere {from_february_27}", 2, "METER_URL")
    expect_failure(
      "METER_TOKEN='Bearer placeholder' {from_february_27}",
      2,
      "Set it to just the token",
    )
  })
}

test "a token for plain http to another machine is refused, with advice that a user can follow" {
  address = each("http://meter.example", "http://192.0.2.1:8080/api", "http://localhost.example")
  with_servers(() => {
    expect run_command("METER_URL={address} {from_february_27}") == CommandResult {
      exit_code: 2,
      stderr: "battery-revenue: METER_TOKEN needs METER_URL to be https, or on this machine\n",
    }

    expect Peers.times_asked("market").is_empty()
  })
}

// ## Failures, and runs at the same time

test "a change that couldn't be printed is kept for the next report" {
  with_unreported_change(() => {
    process = start_command(february_28)
    process.close_output()
    expect process.wait_for_exit(1m) == 3
    expect copies().size == 1
    expect net_change(february_28) == "-90.00"
  })
}

test "a server that fails for one day leaves every day's saved inputs alone" {
  with_unreported_change(() => {
    failing = Behavior { path: "/regions/SA1/prices/2027-03-01", response: :status(500) }
    set_peer_behavior("market", failing)
    expect_failure(from_february_27, 1, "can't get the prices for 2027-03-01")
  })
}

test "whatever fails, a change is printed before it's forgotten" {
  set_time_limit(120s)
  with_unreported_change(() => {
    whole_report = run_command("{february_28} --dry-run").stdout
    troubled = simulate(() => run_command(february_28))
    next = run_command(february_28)
    if next.stdout == whole_report {
      expect troubled.exit_code != 0
    } else {
      expect troubled.stdout == whole_report and changes_in(next).starts_with("0.00\n")
    }
  })
}

test "whatever fails, the saved inputs are the old ones or the new ones" {
  set_time_limit(120s)
  with_unreported_change(
    () => check_all_or_nothing(
      february_28,
      reads: ["{february_28} --dry-run"],
      // A report that's stopped before saving may have no snapshot. The next has a new number.
      ignored_files: ["data/BAT1.snapshots/000002.snapshot"],
    )
  )
}

test "two runs at once act as if one ran after the other" {
  set_time_limit(120s)
  other = each(
    february_28,
    "{february_28} --dry-run",
    "{february_28} --since 1",
    "--meter BAT1 --from 2027-03-01",
  )
  with_unreported_change(() => check_concurrent(february_28, other))
}

test "a slow run doesn't undo a later run's correction" {
  with_unreported_change(() => {
    // The slow run has its prices, and is waiting for its readings, when the price is corrected.
    set_peer_behavior("meter", Behavior { delay: 5s })
    reported = tasks.all(
      () => net_change(february_28),
      () => {
        wait(2s)
        set_peer_behavior("meter", Behavior {})
        Peers.publish("2027-02-28", "final", 0, 12, 100)
        net_change(february_28)
      },
    )
    expect reported == ("-90.00", "-6.00")
    expect net_change(february_28) == "0.00"
  })
}

test "a report that can't be saved exits with 4, and the next one repeats its changes" {
  with_unreported_change(() => {
    main_host().edit_disk((edit disk) => disk.free_bytes = 0)
    run = run_command(february_28)
    expect run.exit_code == 4 and run.stderr.contains("the next report may repeat these changes")
    expect run_command("{february_28} --dry-run").stdout == run.stdout
  })
}

test "of several runs at once, just one reports the change" {
  with_unreported_change(() => {
    expect tasks.map_index(3, _ => net_change(february_28)).sorted() == ["-90.00", "0.00", "0.00"]
    expect copies().map(file => file.1.contains("reported: -90.00")) == [false, true, false, false]
  })
}

// ## Copies of reports

test "a report that's thrown away once it's printed can still be read" {
  with_december_1(() => {
    first = run_command(december_1)
    publish_correction()
    lost = run_command(december_1)
    last = run_command(december_1)
    expect copies()
      == [("000001.txt", first.stdout), ("000002.txt", lost.stdout), ("000003.txt", last.stdout)]
    expect changes_in(first).starts_with("+28,800.00\n")
    expect changes_in(lost).starts_with("+200.00\n")
    expect changes_in(last).starts_with("0.00\n")
  })
}

test "a copy takes its meter's next number, and a dry run keeps none" {
  with_december_1(() => {
    for name in ["000002.txt", "000007.txt", "notes.txt"] {
      write_file("data/BAT1.reports/{name}", "this is {name}")
    }

    earlier = copies()
    _ = net_change("{december_1} --dry-run")
    expect copies() == earlier

    first = run_command(december_1)
    second = run_command(december_1.replace("BAT1", "BAT2"))
    expect copies() == [earlier[0], earlier[1], ("000008.txt", first.stdout), earlier[2]]
    expect copies("BAT2") == [("000001.txt", second.stdout)]
  })
}

test "a report that can't be kept exits with 4, and leaves the inputs as they were" {
  with_december_1(() => {
    _ = net_change(december_1)
    old_inputs = read_file_bytes("data/BAT1.inputs")
    main_host().run_function(() => io.remove_tree("data/BAT1.reports"))
    write_file("data/BAT1.reports", "in the way")
    publish_correction()

    blocked = run_command(december_1)
    expect blocked.exit_code == 4 and blocked.stderr.contains("can't keep a copy of the report")
    expect read_file_bytes("data/BAT1.inputs") == old_inputs

    remove_file("data/BAT1.reports")
    expect net_change(december_1) == "+200.00"
    expect copies() == [("000002.txt", blocked.stdout)]
  })
}

test "a copy stays even if the inputs then can't be saved" {
  with_december_1(() => {
    // That's room for the report, but not for its inputs.
    main_host().edit_disk((edit disk) => disk.max_file_size = 1500)
    run = run_command(december_1)
    expect run.exit_code == 4 and run.stderr.contains("can't save the inputs")
    expect copies() == [("000001.txt", run.stdout)]
    expect net_change("{december_1} --dry-run") == "+28,800.00"
  })
}

test "whatever fails, the inputs are only replaced once their whole report is kept" {
  set_time_limit(120s)
  has_copies = each(true, false)
  with_unreported_change(() => {
    if not has_copies {
      main_host().run_function(() => io.remove_tree("data/BAT1.reports"))
    }

    (old_inputs, old_copies) = (read_file_bytes("data/BAT1.inputs"), copies())
    old_snapshot = all_files()["data/BAT1.snapshots/000001.snapshot"]
    with_new_copy =
      old_copies + [(Text("000002.txt"), run_command("{february_28} --dry-run").stdout)]

    troubled = simulate(() => run_command(february_28))
    power_loss()
    expect read_file_bytes("data/BAT1.snapshots/000001.snapshot") == old_snapshot

    // A save that's cut short can leave a hidden file, which isn't a copy.
    kept = copies().filter(file => not file.0.starts_with("."))
    if read_file_bytes("data/BAT1.inputs") == old_inputs {
      expect troubled.exit_code != 0 and (kept == old_copies or kept == with_new_copy)
    } else {
      expect kept == with_new_copy
    }
  })
}

test "the inputs aren't replaced unless the report's snapshot is saved" {
  with_december_1(() => {
    _ = net_change(december_1)
    old_inputs = read_file_bytes("data/BAT1.inputs")
    parts = all_files().keys().filter(path => path.ends_with(".part"))
    main_host().edit_disk((edit disk) => disk.denied = parts)

    run = run_command(february_28)
    expect run.exit_code == 4 and run.stderr.contains("can't save the inputs")
    expect read_file_bytes("data/BAT1.inputs") == old_inputs
  })
}

// ## Comparing with a kept report

test "any kept report can be named, with or without its zeros or a dry run" {
  with_december_1(() => {
    report_two_revisions()
    expect [1, 2, 3].map(number => net_since(number)) == ["+155.00", "-45.00", "0.00"]

    plain = run_read_only("{december_1} --since 2")
    for other in ["000002", "000002 --dry-run", "0000000000000000000000002"] {
      expect run_read_only("{december_1} --since {other}") == plain
    }
  })
}

test "what happened between the named report and now doesn't show" {
  with_december_1(() => {
    _ = net_change(december_1)
    Peers.set_readings("2026-12-01", "actual", [])
    expect net_change(december_1) == "-28,800.00"
    Peers.publish_steady_day("2026-12-01")
    _ = net_change(december_1)

    expect net_since(1) == "0.00" and listed_days(changes_since(1)) == []
    expect net_since(2) == "+28,800.00"
    expect listed_days(changes_since(2)) == [
      "2026-12-01 Report of 2027-03-01 0.00 0.00 0.00 not final",
      "New data 288 +28,800.00 0.00 +28,800.00",
      "This report 28,800.00 0.00 28,800.00 final",
    ]
    for number in [1, 2] {
      expect changes_since(number, december_1_in_detail)
        == "{changes_since(number)}\nNo price or meter changes.\n"
    }
  })
}

test "each day is compared with the last report that had it, up to the named one" {
  with_december_1_to_3(() => {
    _ = net_change(december_1)
    wait(24h)
    _ = net_change(december_2)
    wait(24h)
    publish_correction()
    _ = net_change(december_1_to_3)

    expect net_since(2, december_1_to_3) == "+29,000.00"
    expect listed_days(changes_since(2, december_1_to_3)) == [
      "2026-12-01 Report of 2027-03-01 28,800.00 0.00 28,800.00 final",
      "Price changes 1 +200.00 0.00 +200.00",
      "This report 29,000.00 0.00 29,000.00 final",
      "2026-12-03 New data 288 +28,800.00 0.00 +28,800.00",
    ]
    expect net_since(1, december_1_to_3) == "+57,800.00"
    expect listed_days(changes_since(1, december_1_to_3))[3].starts_with("2026-12-02 New data 288 ")
  })
}

test "a report from before snapshots can't be named, but its days count for later ones" {
  with_december_1(() => {
    _ = net_change(december_1)
    main_host().run_function(() => io.remove_tree("data/BAT1.snapshots"))
    for number in [1, 9] { expect_cannot_name(number) }

    _ = net_change(december_2)
    publish_correction()
    _ = net_change(december_1)
    expect net_since(2) == "+200.00"
    expect listed_days(changes_since(2))[1] == "Price changes 1 +200.00 0.00 +200.00"
    expect_cannot_name(1)
    expect_cannot_name(2, december_1.replace("BAT1", "BAT2"))
  })
}

test "--since takes a whole number above zero, however large" {
  with_december_1(() => {
    expect_cannot_name(1)
    _ = net_change(december_1)
    for wrong in [
      "0", "000000", "last", "-1", "+1", "1.0", "1e0", "1_0", "' 1'", "''", "000001.txt",
    ] {
      expect_failure("{december_1} --since {wrong}", 2, "--since")
    }

    expect_cannot_name(Int.max_value())
    expect_failure("{december_1} --since {"9".repeat(30)}", 4, "9".repeat(30))
  })
}

test "a number means the report that has it now, and removing a copy affects no other" {
  with_december_1(() => {
    report_two_revisions()
    remove_file("data/BAT1.reports/000002.txt")
    expect_cannot_name(2)
    expect net_since(3) == "0.00"

    remove_file("data/BAT1.reports/000003.txt")
    for label in ["000002", "000003"] { remove_file("data/BAT1.snapshots/{label}.snapshot") }
    _ = net_change(december_2)
    expect net_since(1) == "+155.00" and net_since(2) == "0.00"
    expect_cannot_name(3)
  })
}

fn move(from: Path, to: Path) { main_host().run_function(() => io.rename(from, to)) }

test "a report whose copy was archived keeps its number, and can be named once that's back" {
  with_december_1(() => {
    _ = net_change(december_1)
    move("data/BAT1.reports", "data/archived")
    publish_correction()
    expect net_change(december_1) == "+200.00"
    expect copy_names() == ["000002.txt"]
    expect_cannot_name(1)

    move("data/archived/000001.txt", "data/BAT1.reports/000001.txt")
    expect net_since(1) == "+200.00" and net_since(2) == "0.00"
  })
}

test "either a copy or a snapshot keeps its number taken, for its own meter" {
  with_december_1(() => {
    for _ in 1..=3 { _ = net_change(december_1) }
    remove_file("data/BAT1.reports/000003.txt")
    _ = net_change(december_1)
    expect copy_names() == ["000001.txt", "000002.txt", "000004.txt"]

    main_host().run_function(() => io.remove_tree("data/BAT1.snapshots"))
    expect net_change(december_1) == "0.00"
    expect copy_names() == ["000001.txt", "000002.txt", "000004.txt", "000005.txt"]

    _ = net_change(december_1.replace("BAT1", "BAT2"))
    expect copy_names("BAT2") == ["000001.txt"]
  })
}

test "a number of seven digits is given, can be named, and stays taken" {
  with_december_1(() => {
    write_file("data/BAT1.reports/999999.txt", "an earlier report")
    _ = net_change(december_1)
    expect copy_names() == ["1000000.txt", "999999.txt"]

    publish_correction()
    expect net_since(1_000_000) == "+200.00"

    remove_file("data/BAT1.reports/1000000.txt")
    _ = net_change(december_1)
    expect copy_names() == ["1000001.txt", "999999.txt"]
  })
}

// The numbers of the copies that a user has put away when a report is run.
type Away = List<FirstThree> where it.size <= 3
type FirstThree = Int where 1 <= it <= 3

test "whichever copies are away at each run, every report means the same once they're back" (
  runs: [Away; 3],
) {
  set_time_limit(120s)
  with_december_1(() => {
    _ = net_change(december_1)
    for at, away in runs {
      files_before = all_files()
      paths = away.map(number => "data/BAT1.reports/00000{number}.txt")
      archived = files_before.filter((path, _) => paths.has(path))
      for path, _ in archived { remove_file(path) }

      Peers.publish("2026-12-01", "final", at, at + 1, 300)
      expect net_change(december_1) == "+200.00"
      for path, contents in archived { write_file(path, contents) }

      files_after = all_files()
      expect files_before.all(
        (path, contents) => path == "data/BAT1.inputs" or files_after.get(path) == contents
      )
    }

    expect [1, 2, 3, 4].map(number => net_since(number))
      == ["+600.00", "+400.00", "+200.00", "0.00"]
  })
}

test "a copy whose line endings were changed can't be named, until its own bytes are back" {
  with_december_1(() => {
    printed = run_command(december_1).stdout
    write_file("data/BAT1.reports/000001.txt", printed.replace("\n", "\r\n"))
    publish_correction()
    expect_cannot_name(1)
    expect net_change(december_1) == "+200.00"

    write_file("data/BAT1.reports/000001.txt", printed)
    expect net_since(1) == "+200.00"
  })
}

test "a report whose inputs are damaged is refused, until a run saves them again" {
  with_december_1(() => {
    _ = net_change(december_1)
    for path in all_files().keys() {
      if path.ends_with(".part") { write_file(path, "junk") }
    }

    expect_cannot_name(1)
    expect net_change(december_1) == "0.00"
    publish_correction()
    expect net_since(1) == "+200.00" and net_since(2) == "+200.00"
  })
}

test "a report can still be named after the latest inputs are lost" {
  with_december_1(() => {
    report_two_revisions()
    write_file("data/BAT1.inputs", "junk")
    expect net_since(1) == "+155.00"

    remove_file("data/BAT1.inputs")
    expect net_change(december_1) == "+28,955.00"
    expect net_since(1) == "+155.00" and net_since(4) == "0.00"
  })
}

// The two reports numbered 2 have the same text, but their prices are in different intervals.
test "whatever fails, a number that's used again means the newer report or is refused" {
  set_time_limit(120s)
  with_december_1(() => {
    _ = net_change(december_2)
    publish_correction()
    older = run_command(december_1)
    remove_file("data/BAT1.reports/000002.txt")
    remove_file("data/BAT1.snapshots/000002.snapshot")
    remove_file("data/BAT1.inputs")
    Peers.publish("2026-12-01", "final", 0, 1, 100)
    Peers.publish("2026-12-01", "final", 1, 2, 300)

    _ = simulate(() => run_command(december_1))
    power_loss()

    named = run_command("{december_1} --since 2")
    if named.exit_code == 0 {
      expect read_file("data/BAT1.reports/000002.txt") == older.stdout
      expect listed_days(changes_since(2)) == []
    } else {
      expect named.exit_code == 4 and read_file_bytes("data/BAT1.inputs") is none
    }

    expect net_since(1) == "+29,000.00"
  })
}

test "whatever a stopped run leaves, the reports before and after it can be named" {
  set_time_limit(120s)
  with_unreported_change(() => {
    _ = simulate(() => run_command(february_28))
    _ = net_change(february_28)
    power_loss()

    latest = copies().count(file => not file.0.starts_with("."))
    expect net_since(1, february_28) == "-90.00" and net_since(latest, february_28) == "0.00"
  })
}

// ## The detail

test "an interval whose price and reading have changed since a report has a row for each" {
  with_december_1(() => {
    report_two_revisions()
    expect net_since(1, december_1_in_detail) == "+155.00"
    expect detail_in(changes_since(1, december_1_in_detail)) == """
      Day         Cause  Ends                    Price               kWh out           kWh in  Discharging  Charging  Earnings
      2026-12-01  Price  00:05  100.00000 -> 300.00000             1,000.000            0.000      +200.00      0.00   +200.00
      2026-12-01  Meter  00:05               300.00000  1,000.000 -> 900.000  0.000 -> 50.000       -30.00    -15.00    -45.00

      """
  })
}

test "the detail is added to the usual report, and kept with it" {
  with_december_1(() => {
    first = run_command(december_1).stdout
    publish_correction()
    expect net_since(1) == "+200.00"
    usual = run_command("{december_1} --dry-run").stdout

    run = run_command(december_1_in_detail)
    expect changes_in(run).starts_with("+200.00\n")
    expect run.stdout == """
      {usual}
      Day         Cause  Ends                    Price    kWh out  kWh in  Discharging  Charging  Earnings
      2026-12-01  Price  00:05  100.00000 -> 300.00000  1,000.000   0.000      +200.00      0.00   +200.00

      """
    expect copies() == [("000001.txt", first), ("000002.txt", run.stdout)]
  })
}

test "what a cause's rows leave over is shown as rounding" {
  with_december_1(() => {
    _ = net_change(december_1)
    Peers.publish("2026-12-01", "final", 285, 288, 100.004)
    Peers.replace_first_readings("2026-12-01", 30, 1000, 0)

    changes = changes_in(run_command(december_1_in_detail))
    expect changes.starts_with("-499.99\n")
    expect listed_days(changes)[1..3]
      == ["Price changes 3 +0.01 0.00 +0.01", "Meter changes 6 -500.00 0.00 -500.00"]
    expect detail_in(changes) == """
      Day         Cause  Ends                       Price               kWh out  kWh in  Discharging  Charging  Earnings
      2026-12-01  Price  23:50     100.00000 -> 100.00400             1,000.000   0.000         0.00      0.00      0.00
      2026-12-01  Price  23:55     100.00000 -> 100.00400             1,000.000   0.000         0.00      0.00      0.00
      2026-12-01  Price  24:00     100.00000 -> 100.00400             1,000.000   0.000         0.00      0.00      0.00
      2026-12-01  Price  Rounding                                                              +0.01      0.00     +0.01
      2026-12-01  Meter  00:05                  100.00000  1,000.000 -> 166.667   0.000       -83.33      0.00    -83.33
      2026-12-01  Meter  00:10                  100.00000  1,000.000 -> 166.667   0.000       -83.33      0.00    -83.33
      2026-12-01  Meter  00:15                  100.00000  1,000.000 -> 166.667   0.000       -83.33      0.00    -83.33
      2026-12-01  Meter  00:20                  100.00000  1,000.000 -> 166.667   0.000       -83.33      0.00    -83.33
      2026-12-01  Meter  00:25                  100.00000  1,000.000 -> 166.667   0.000       -83.33      0.00    -83.33
      2026-12-01  Meter  00:30                  100.00000  1,000.000 -> 166.667   0.000       -83.33      0.00    -83.33
      2026-12-01  Meter  Rounding                                                              -0.02      0.00     -0.02

      """
  })
}

test "a price or a reading that's gone is shown as none" {
  with_december_1(() => {
    _ = net_change(december_1)
    Peers.withdraw("2026-12-01")
    Peers.publish_steady_day("2026-12-01", first: 1)

    changes = changes_in(run_command(december_1_in_detail))
    expect changes.starts_with("-100.00\n")
    expect detail_in(changes) == """
      Day         Cause  Ends               Price            kWh out         kWh in  Discharging  Charging  Earnings
      2026-12-01  Price  00:05  100.00000 -> none          1,000.000          0.000      -100.00      0.00   -100.00
      2026-12-01  Meter  00:05               none  1,000.000 -> none  0.000 -> none         0.00      0.00      0.00

      """
  })
}

// ## One line for no change

const december_1_line = "No change for BAT1 from 2026-12-01 to 2026-12-01 since these days were last reported: earnings 28,800.00, 1 of 1 day final\n"

// Moves a scene's clock back from March 1 to this day of December.
fn start_in_december(day: Int) { move_clock(24h * (day - 91)) }

test "a brief report is whole if there's new data, and then is one line, which is kept" {
  with_december_1_to_3(() => {
    whole = run_command("{december_1_to_3} --dry-run")
    expect changes_in(whole).starts_with("+86,400.00\n")
    expect run_command("{december_1_to_3} --brief") == whole

    line = "No change for BAT1 from 2026-12-01 to 2026-12-03 since these days were last reported: earnings 86,400.00, 3 of 3 days final\n"
    expect run_command("{december_1_to_3} --brief{each("", " --detail")}")
      == CommandResult { stdout: line }
    expect copies() == [("000001.txt", whole.stdout), ("000002.txt", line)]
  })
}

test "a one-line report saves its inputs, and can be named" {
  with_december_1(() => {
    start_in_december(5)
    _ = net_change(december_1)
    wait(24h)
    expect run_command(december_1_in_brief) == CommandResult { stdout: december_1_line }

    publish_correction()
    changes = changes_since(2)
    expect changes.starts_with("+200.00\n") and changes.contains("Report of 2026-12-06")

    whole = run_command("{december_1} --dry-run")
    expect changes_in(whole) == changes
    expect run_command(december_1_in_brief) == whole
  })
}

test "the line names the report that it's compared with, and has no detail" {
  with_december_1(() => {
    _ = net_change(december_1)
    publish_correction()
    _ = net_change(december_1)

    expect run_read_only("{december_1_in_brief} --since 1 --detail")
      == run_read_only("{december_1_in_detail} --since 1")
    expect run_read_only("{december_1_in_brief} --since 2 --detail") == CommandResult {
      stdout: "No change for BAT1 from 2026-12-01 to 2026-12-01 since report 000002: earnings 29,000.00, 1 of 1 day final\n",
    }
  })
}

test "a cent either way gives the whole report" {
  (price, headline): (fake_servers.Price, Str) = each((100.01, "+0.01\n"), (99.99, "-0.01\n"))
  with_december_1(() => {
    _ = net_change(december_1)
    Peers.publish("2026-12-01", "final", 0, 1, price)
    run = run_command("{december_1_in_brief} --dry-run")
    expect changes_in(run).starts_with(headline)
    expect run == run_command("{december_1} --dry-run")
  })
}

test "the line ends at today if there's no --to, and a dry run doesn't keep it" {
  with_december_1(() => {
    start_in_december(3)
    Peers.publish_steady_day("2026-12-02")
    Peers.publish("2026-12-02", "provisional", 0, 288, -150)
    until_today = "--meter BAT1 --from 2026-12-01"
    _ = net_change(until_today)

    expect run_read_only("{until_today} --brief --dry-run") == CommandResult {
      stdout: "No change for BAT1 from 2026-12-01 to 2026-12-03 since these days were last reported: earnings -14,400.00, 1 of 3 days final\n",
    }
  })
}

test "a server that fails is never reported as no change" {
  with_december_1(() => {
    _ = net_change(december_1)
    set_peer("market", :status(404))
    expect_failure(december_1_in_brief, 1, "404")
  })
}

test "a new day with no data isn't a change" {
  with_servers(() => {
    expect run_command(december_1_in_brief) == CommandResult {
      stdout: "No change for BAT1 from 2026-12-01 to 2026-12-01 since these days were last reported: earnings 0.00, 0 of 1 day final\n",
    }
  })
}

test "corrections that cancel out are shown by a brief dry run, and by a brief --since" {
  with_december_1_to_3(() => {
    _ = net_change(december_1_to_3)
    publish_zero_sum(:across_days)

    dry_run = run_read_only("{december_1_to_3} --brief --dry-run")
    expect dry_run == run_read_only("{december_1_to_3} --dry-run")
    expect changes_in(dry_run).starts_with("0.00\n")
    expect listed_days(changes_in(dry_run)).filter(row => row.starts_with("Price"))
      == ["Price changes 1 +200.00 0.00 +200.00", "Price changes 1 -200.00 0.00 -200.00"]

    named = run_read_only("{december_1_to_3} --brief --since 1 --detail")
    expect named == run_read_only("{december_1_to_3} --since 1 --detail")
    expect named.stdout.count("  Price  00:05  ") == 2

    _ = net_change(december_1_to_3)
    expect run_command("{december_1_to_3} --brief --since 2") == CommandResult {
      stdout: "No change for BAT1 from 2026-12-01 to 2026-12-03 since report 000002: earnings 86,400.00, 3 of 3 days final\n",
    }
  })
}

test "a day that became final is a change to a brief run, but a correction that was undone isn't" {
  with_december_1(() => {
    Peers.publish("2026-12-01", "provisional", 0, 288, 100)
    _ = net_change(december_1)
    Peers.publish("2026-12-01", "final", 0, 288, 100)
    for read_only in ["--dry-run", "--since 1"] {
      run = run_command("{december_1_in_brief} {read_only}")
      expect run == run_command("{december_1} {read_only}") and run.stdout.contains(": 0.00\n")
    }

    _ = net_change(december_1)
    publish_correction()
    _ = net_change(december_1)
    Peers.publish("2026-12-01", "final", 0, 1, 100)
    expect run_command("{december_1_in_brief} --since 2") == CommandResult {
      stdout: "No change for BAT1 from 2026-12-01 to 2026-12-01 since report 000002: earnings 28,800.00, 1 of 1 day final\n",
    }
  })
}

test "a reading that's substituted with the same energy gives the whole report" {
  with_december_1(() => {
    _ = net_change(december_1)
    Peers.replace_first_readings("2026-12-01", 5, 1000, 0, quality: "substituted")
    run = run_command(december_1_in_brief)
    expect changes_in(run).starts_with("0.00\n")
    expect first_day_in(run)
      == "2026-12-01 288.000 0.000 28,800.00 0.00 28,800.00 not final: 1 reading estimated"
  })
}

// Ways to revise December 1 to 4 that leave their total as it was.
type ZeroSum = across_days | across_intervals | across_causes | reopened | settled | idle_new_day

fn publish_zero_sum(revision: ZeroSum) {
  if revision is :across_days | :across_intervals | :across_causes { publish_correction() }
  match revision {
    :across_days => Peers.publish("2026-12-02", "final", 0, 1, -100)
    :across_intervals => Peers.publish("2026-12-01", "final", 1, 2, -100)
    :across_causes => Peers.replace_first_readings("2026-12-02", 5, 0, 1000)
    :reopened => Peers.publish("2026-12-01", "provisional", 0, 1, 100)
    :settled => Peers.publish("2026-12-03", "final", 0, 1, 100)
    :idle_new_day => {
      Peers.publish("2026-12-04", "final", 0, 288, 100)
      Peers.set_readings("2026-12-04", "actual", List.filled(48, (0, 0)))
    }
  }
}

test "a revision that comes to 0.00 is printed whole by every kind of run, and kept whole" {
  revision = each(ZeroSum.all)
  with_december_1_to_3(() => {
    Peers.publish("2026-12-03", "provisional", 0, 1, 100)
    _ = net_change(december_1_to_3)
    publish_zero_sum(revision)

    four_days = "--meter BAT1 --from 2026-12-01 --to 2026-12-04 --detail"
    whole = run_command("{four_days} --dry-run")
    expect changes_in(whole).starts_with("0.00\n")
    for read_only in ["--dry-run", "--since 1"] {
      expect run_command("{four_days} --brief {read_only}")
        == run_command("{four_days} {read_only}")
    }

    expect run_command("{four_days} --brief") == whole
    expect copies()[1].1 == whole.stdout
    expect run_command("{four_days} --brief").stdout.starts_with("No change ")
  })
}

test "a series of reports saves the same inputs with --brief as without it" (rounds: Rounds) {
  set_time_limit(120s)
  with_servers(() => {
    var world = Model.new()
    for round in rounds {
      wait(1h * round.hours)
      world.advance(round)
      Peers.replace_with(world.servers())

      whole = run_command("{from_february_27} --data usual")
      brief = run_command("{from_february_27} --brief")
      expect read_file_bytes("data/BAT1.inputs") == read_file_bytes("usual/BAT1.inputs")
      if listed_days(changes_in(whole)).is_empty() {
        expect brief.stdout.starts_with("No change ") and brief.stdout.count("\n") == 1
      } else {
        expect brief == whole
      }
    }
  })
}

test "of several brief runs at once, one has the change and the others have the line" {
  with_unreported_change(() => {
    whole = run_command("{february_28} --dry-run")
    runs = tasks.map_index(3, _ => run_command("{february_28} --brief"))
    expect runs.count(run => run == whole) == 1
    expect copies().map(file => file.1.starts_with("No change ")) == [false, false, true, true]
  })
}
