// Saving a report's inputs and keeping its copy, whatever fails or runs at the same time.
import io
import tasks
import server/scenarios {
  Behavior, Peers, check_all_or_nothing, check_concurrent, main_host, power_loss, read_file_bytes,
  remove_file, run_command, set_peer_behavior, start_command, wait, write_file,
}
import ./fake_servers
import ./runs { all_files, changes_in, copies, expect_failure, net_change }
import ./scenes {
  december_1, february_28, from_february_27, publish_correction, publish_first_data,
  publish_revisions, with_december_1, with_servers, with_unreported_change,
}

with scenarios
with Peers = fake_servers.Servers.new()

// ## The saved inputs

test "a dry run, another meter and another folder leave the saved inputs alone" {
  with_servers(() => {
    publish_first_data()
    expect net_change("{from_february_27} --dry-run") == "+6,612.00"
    expect net_change(from_february_27) == "+6,612.00"
    publish_revisions()
    expect net_change("{from_february_27} --dry-run") == "-100.00"
    expect net_change("--meter BAT2 --from 2027-02-27") == "+6,512.00"
    expect net_change("{from_february_27} --data elsewhere/inputs") == "+6,512.00"
    expect net_change(from_february_27) == "-100.00"
  })
}

test "a damaged file is reported, and isn't replaced" {
  with_servers(() => {
    _ = net_change(from_february_27)
    write_file("data/BAT1.inputs", "junk")
    expect_failure(from_february_27, 4, "is damaged")
  })
}

test "a file that can't be read is an error, and never a first report" {
  with_servers(() => {
    _ = net_change(from_february_27)
    main_host().edit_disk((edit disk) => disk.denied = ["data/BAT1.inputs"])
    expect_failure(
      each(from_february_27, "{from_february_27} --dry-run"),
      4,
      "can't read the saved inputs",
    )
  })
}

test "a change that couldn't be printed is kept for the next report" {
  with_unreported_change(() => {
    process = start_command(february_28)
    process.close_output()
    expect process.wait_for_exit(1m) == 3
    expect copies().size == 1
    expect net_change(february_28) == "-90.00"
  })
}

test "a server that fails for one day leaves every day's saved inputs alone" {
  with_unreported_change(() => {
    failing = Behavior { path: "/regions/SA1/prices/2027-03-01", response: :status(500) }
    set_peer_behavior("market", failing)
    expect_failure(from_february_27, 1, "can't get the prices for 2027-03-01")
  })
}

test "a report that can't be saved exits with 4, and the next one repeats its changes" {
  with_unreported_change(() => {
    main_host().edit_disk((edit disk) => disk.free_bytes = 0)
    run = run_command(february_28)
    expect run.exit_code == 4 and run.stderr.contains("the next report may repeat these changes")
    expect run_command("{february_28} --dry-run").stdout == run.stdout
  })
}

test "the inputs aren't replaced unless the report's snapshot is saved" {
  with_december_1(() => {
    _ = net_change(december_1)
    old_inputs = read_file_bytes("data/BAT1.inputs")
    parts = all_files().keys().filter(path => path.ends_with(".part"))
    main_host().edit_disk((edit disk) => disk.denied = parts)

    run = run_command(february_28)
    expect run.exit_code == 4 and run.stderr.contains("can't save the inputs")
    expect read_file_bytes("data/BAT1.inputs") == old_inputs
  })
}

test "whatever fails, a change is printed before it's forgotten" {
  set_time_limit(120s)
  with_unreported_change(() => {
    whole_report = run_command("{february_28} --dry-run").stdout
    troubled = simulate(() => run_command(february_28))
    next = run_command(february_28)
    if next.stdout == whole_report {
      expect troubled.exit_code != 0
    } else {
      expect troubled.stdout == whole_report and changes_in(next).starts_with("0.00\n")
    }
  })
}

test "whatever fails, the saved inputs are the old ones or the new ones" {
  set_time_limit(120s)
  with_unreported_change(
    () => check_all_or_nothing(
      february_28,
      reads: ["{february_28} --dry-run"],
      // A report that's stopped before saving may have no snapshot. The next has a new number.
      ignored_files: ["data/BAT1.snapshots/000002.snapshot"],
    )
  )
}

// ## Copies

test "a report that's thrown away once it's printed can still be read" {
  with_december_1(() => {
    first = run_command(december_1)
    publish_correction()
    lost = run_command(december_1)
    last = run_command(december_1)
    expect copies()
      == [("000001.txt", first.stdout), ("000002.txt", lost.stdout), ("000003.txt", last.stdout)]
    expect changes_in(first).starts_with("+28,800.00\n")
    expect changes_in(lost).starts_with("+200.00\n")
    expect changes_in(last).starts_with("0.00\n")
  })
}

test "a report that can't be kept exits with 4, and leaves the inputs as they were" {
  with_december_1(() => {
    _ = net_change(december_1)
    old_inputs = read_file_bytes("data/BAT1.inputs")
    main_host().run_function(() => io.remove_tree("data/BAT1.reports"))
    write_file("data/BAT1.reports", "in the way")
    publish_correction()

    blocked = run_command(december_1)
    expect blocked.exit_code == 4 and blocked.stderr.contains("can't keep a copy of the report")
    expect read_file_bytes("data/BAT1.inputs") == old_inputs

    remove_file("data/BAT1.reports")
    expect net_change(december_1) == "+200.00"
    expect copies() == [("000002.txt", blocked.stdout)]
  })
}

test "a copy stays even if the inputs then can't be saved" {
  with_december_1(() => {
    // That's room for the report, but not for its inputs.
    main_host().edit_disk((edit disk) => disk.max_file_size = 1500)
    run = run_command(december_1)
    expect run.exit_code == 4 and run.stderr.contains("can't save the inputs")
    expect copies() == [("000001.txt", run.stdout)]
    expect net_change("{december_1} --dry-run") == "+28,800.00"
  })
}

test "whatever fails, the inputs are only replaced once their whole report is kept" {
  set_time_limit(120s)
  has_copies = each(true, false)
  with_unreported_change(() => {
    if not has_copies {
      main_host().run_function(() => io.remove_tree("data/BAT1.reports"))
    }

    (old_inputs, old_copies) = (read_file_bytes("data/BAT1.inputs"), copies())
    old_snapshot = all_files()["data/BAT1.snapshots/000001.snapshot"]
    with_new_copy =
      old_copies + [(Text("000002.txt"), run_command("{february_28} --dry-run").stdout)]

    troubled = simulate(() => run_command(february_28))
    power_loss()
    expect read_file_bytes("data/BAT1.snapshots/000001.snapshot") == old_snapshot

    // A save that's cut short can leave a hidden file, which isn't a copy.
    kept = copies().filter(file => not file.0.starts_with("."))
    if read_file_bytes("data/BAT1.inputs") == old_inputs {
      expect troubled.exit_code != 0 and (kept == old_copies or kept == with_new_copy)
    } else {
      expect kept == with_new_copy
    }
  })
}

// ## Runs at the same time

test "two runs at once act as if one ran after the other" {
  set_time_limit(120s)
  other = each(
    february_28,
    "{february_28} --dry-run",
    "{february_28} --since 1",
    "--meter BAT1 --from 2027-03-01",
  )
  with_unreported_change(() => check_concurrent(february_28, other))
}

test "a slow run doesn't undo a later run's correction" {
  with_unreported_change(() => {
    // The slow run has its prices, and is waiting for its readings, when the price is corrected.
    set_peer_behavior("meter", Behavior { delay: 5s })
    reported = tasks.all(
      () => net_change(february_28),
      () => {
        wait(2s)
        set_peer_behavior("meter", Behavior {})
        Peers.publish("2027-02-28", "final", 0, 12, 100)
        net_change(february_28)
      },
    )
    expect reported == ("-90.00", "-6.00")
    expect net_change(february_28) == "0.00"
  })
}

test "of several runs at once, just one reports the change" {
  with_unreported_change(() => {
    expect tasks.map_index(3, _ => net_change(february_28)).sorted() == ["-90.00", "0.00", "0.00"]
    expect copies().map(file => file.1.contains("reported: -90.00")) == [false, true, false, false]
  })
}
