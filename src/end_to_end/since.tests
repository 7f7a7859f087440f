// Comparing with a kept report, by `--since`.
import io
import server/scenarios { Peers, main_host, power_loss, remove_file, run_command, wait, write_file }
import ./fake_servers
import ./runs {
  all_files, changes_since, copies, expect_cannot_name, expect_failure, listed_days, net_change,
  net_since, report_two_revisions, run_read_only,
}
import ./scenes {
  december_1, december_1_in_detail, december_1_to_3, december_2, february_28, publish_correction,
  with_december_1, with_december_1_to_3, with_unreported_change,
}

with scenarios
with Peers = fake_servers.Servers.new()

test "any kept report can be named, with or without its zeros or a dry run" {
  with_december_1(() => {
    report_two_revisions()
    expect [1, 2, 3].map(number => net_since(number)) == ["+155.00", "-45.00", "0.00"]

    plain = run_read_only("{december_1} --since 2")
    for other in ["000002", "000002 --dry-run", "0000000000000000000000002"] {
      expect run_read_only("{december_1} --since {other}") == plain
    }
  })
}

test "--since takes a whole number above zero, however large" {
  with_december_1(() => {
    expect_cannot_name(1)
    _ = net_change(december_1)
    for wrong in [
      "0", "000000", "last", "-1", "+1", "1.0", "1e0", "1_0", "' 1'", "''", "000001.txt",
    ] {
      expect_failure("{december_1} --since {wrong}", 2, "--since")
    }

    expect_cannot_name(Int.max_value())
    expect_failure("{december_1} --since {"9".repeat(30)}", 4, "9".repeat(30))
  })
}

test "what happened between the named report and now doesn't show" {
  with_december_1(() => {
    _ = net_change(december_1)
    Peers.set_readings("2026-12-01", "actual", [])
    expect net_change(december_1) == "-28,800.00"
    Peers.publish_steady_day("2026-12-01")
    _ = net_change(december_1)

    expect net_since(1) == "0.00" and listed_days(changes_since(1)) == []
    expect net_since(2) == "+28,800.00"
    expect listed_days(changes_since(2)) == [
      "2026-12-01 Report of 2027-03-01 0.00 0.00 0.00 not final",
      "New data 288 +28,800.00 0.00 +28,800.00",
      "This report 28,800.00 0.00 28,800.00 final",
    ]
    for number in [1, 2] {
      expect changes_since(number, december_1_in_detail)
        == "{changes_since(number)}\nNo price or meter changes.\n"
    }
  })
}

test "each day is compared with the last report that had it, up to the named one" {
  with_december_1_to_3(() => {
    _ = net_change(december_1)
    wait(24h)
    _ = net_change(december_2)
    wait(24h)
    publish_correction()
    _ = net_change(december_1_to_3)

    expect net_since(2, december_1_to_3) == "+29,000.00"
    expect listed_days(changes_since(2, december_1_to_3)) == [
      "2026-12-01 Report of 2027-03-01 28,800.00 0.00 28,800.00 final",
      "Price changes 1 +200.00 0.00 +200.00",
      "This report 29,000.00 0.00 29,000.00 final",
      "2026-12-03 New data 288 +28,800.00 0.00 +28,800.00",
    ]
    expect net_since(1, december_1_to_3) == "+57,800.00"
    expect listed_days(changes_since(1, december_1_to_3))[3].starts_with("2026-12-02 New data 288 ")
  })
}

// ## Files that are missing or damaged

test "a report from before snapshots can't be named, but its days count for later ones" {
  with_december_1(() => {
    _ = net_change(december_1)
    main_host().run_function(() => io.remove_tree("data/BAT1.snapshots"))
    for number in [1, 9] { expect_cannot_name(number) }

    _ = net_change(december_2)
    publish_correction()
    _ = net_change(december_1)
    expect net_since(2) == "+200.00"
    expect listed_days(changes_since(2))[1] == "Price changes 1 +200.00 0.00 +200.00"
    expect_cannot_name(1)
    expect_cannot_name(2, december_1.replace("BAT1", "BAT2"))
  })
}

test "a copy whose line endings were changed can't be named, until its own bytes are back" {
  with_december_1(() => {
    printed = run_command(december_1).stdout
    write_file("data/BAT1.reports/000001.txt", printed.replace("\n", "\r\n"))
    publish_correction()
    expect_cannot_name(1)
    expect net_change(december_1) == "+200.00"

    write_file("data/BAT1.reports/000001.txt", printed)
    expect net_since(1) == "+200.00"
  })
}

test "a report whose inputs are damaged is refused, until a run saves them again" {
  with_december_1(() => {
    _ = net_change(december_1)
    for path in all_files().keys() {
      if path.ends_with(".part") { write_file(path, "junk") }
    }

    expect_cannot_name(1)
    expect net_change(december_1) == "0.00"
    publish_correction()
    expect net_since(1) == "+200.00" and net_since(2) == "+200.00"
  })
}

test "a report can still be named after the latest inputs are lost" {
  with_december_1(() => {
    report_two_revisions()
    write_file("data/BAT1.inputs", "junk")
    expect net_since(1) == "+155.00"

    remove_file("data/BAT1.inputs")
    expect net_change(december_1) == "+28,955.00"
    expect net_since(1) == "+155.00" and net_since(4) == "0.00"
  })
}

test "whatever a stopped run leaves, the reports before and after it can be named" {
  set_time_limit(120s)
  with_unreported_change(() => {
    _ = simulate(() => run_command(february_28))
    _ = net_change(february_28)
    power_loss()

    latest = copies().count(file => not file.0.starts_with("."))
    expect net_since(1, february_28) == "-90.00" and net_since(latest, february_28) == "0.00"
  })
}
