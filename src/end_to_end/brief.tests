// The one line that `--brief` prints when nothing has changed.
import tasks
import server/scenarios {
  CommandResult, Peers, move_clock, read_file_bytes, run_command, set_peer, wait,
}
import ./fake_servers
import ./model { Model, Rounds }
import ./runs {
  changes_in, changes_since, copies, expect_failure, first_day_in, listed_days, net_change,
  run_read_only,
}
import ./scenes {
  december_1, december_1_in_brief, december_1_in_detail, december_1_to_3, february_28,
  from_february_27, publish_correction, with_december_1, with_december_1_to_3, with_servers,
  with_unreported_change,
}

with scenarios
with Peers = fake_servers.Servers.new()

const december_1_line = "No change for BAT1 from 2026-12-01 to 2026-12-01 since these days were last reported: earnings 28,800.00, 1 of 1 day final\n"

// Moves a scene's clock back from March 1 to this day of December.
fn start_in_december(day: Int) { move_clock(24h * (day - 91)) }

test "a brief report is whole if there's new data, and then is one line, which is kept" {
  with_december_1_to_3(() => {
    whole = run_command("{december_1_to_3} --dry-run")
    expect changes_in(whole).starts_with("+86,400.00\n")
    expect run_command("{december_1_to_3} --brief") == whole

    line = "No change for BAT1 from 2026-12-01 to 2026-12-03 since these days were last reported: earnings 86,400.00, 3 of 3 days final\n"
    expect run_command("{december_1_to_3} --brief{each("", " --detail")}")
      == CommandResult { stdout: line }
    expect copies() == [("000001.txt", whole.stdout), ("000002.txt", line)]
  })
}

test "a one-line report saves its inputs, and can be named" {
  with_december_1(() => {
    start_in_december(5)
    _ = net_change(december_1)
    wait(24h)
    expect run_command(december_1_in_brief) == CommandResult { stdout: december_1_line }

    publish_correction()
    changes = changes_since(2)
    expect changes.starts_with("+200.00\n") and changes.contains("Report of 2026-12-06")

    whole = run_command("{december_1} --dry-run")
    expect changes_in(whole) == changes
    expect run_command(december_1_in_brief) == whole
  })
}

test "the line names the report that it's compared with, and has no detail" {
  with_december_1(() => {
    _ = net_change(december_1)
    publish_correction()
    _ = net_change(december_1)

    expect run_read_only("{december_1_in_brief} --since 1 --detail")
      == run_read_only("{december_1_in_detail} --since 1")
    expect run_read_only("{december_1_in_brief} --since 2 --detail") == CommandResult {
      stdout: "No change for BAT1 from 2026-12-01 to 2026-12-01 since report 000002: earnings 29,000.00, 1 of 1 day final\n",
    }
  })
}

test "the line ends at today if there's no --to, and a dry run doesn't keep it" {
  with_december_1(() => {
    start_in_december(3)
    Peers.publish_steady_day("2026-12-02")
    Peers.publish("2026-12-02", "provisional", 0, 288, -150)
    until_today = "--meter BAT1 --from 2026-12-01"
    _ = net_change(until_today)

    expect run_read_only("{until_today} --brief --dry-run") == CommandResult {
      stdout: "No change for BAT1 from 2026-12-01 to 2026-12-03 since these days were last reported: earnings -14,400.00, 1 of 3 days final\n",
    }
  })
}

test "a new day with no data isn't a change" {
  with_servers(() => {
    expect run_command(december_1_in_brief) == CommandResult {
      stdout: "No change for BAT1 from 2026-12-01 to 2026-12-01 since these days were last reported: earnings 0.00, 0 of 1 day final\n",
    }
  })
}

test "a series of reports saves the same inputs with --brief as without it" (rounds: Rounds) {
  set_time_limit(120s)
  with_servers(() => {
    var world = Model.new()
    for round in rounds {
      wait(1h * round.hours)
      world.advance(round)
      Peers.replace_with(world.servers())

      whole = run_command("{from_february_27} --data usual")
      brief = run_command("{from_february_27} --brief")
      expect read_file_bytes("data/BAT1.inputs") == read_file_bytes("usual/BAT1.inputs")
      if listed_days(changes_in(whole)).is_empty() {
        expect brief.stdout.starts_with("No change ") and brief.stdout.count("\n") == 1
      } else {
        expect brief == whole
      }
    }
  })
}

test "of several brief runs at once, one has the change and the others have the line" {
  with_unreported_change(() => {
    whole = run_command("{february_28} --dry-run")
    runs = tasks.map_index(3, _ => run_command("{february_28} --brief"))
    expect runs.count(run => run == whole) == 1
    expect copies().map(file => file.1.starts_with("No change ")) == [false, false, true, true]
  })
}

// ## What the line never hides

test "a cent either way gives the whole report" {
  (price, headline): (fake_servers.Price, Str) = each((100.01, "+0.01\n"), (99.99, "-0.01\n"))
  with_december_1(() => {
    _ = net_change(december_1)
    Peers.publish("2026-12-01", "final", 0, 1, price)
    run = run_command("{december_1_in_brief} --dry-run")
    expect changes_in(run).starts_with(headline)
    expect run == run_command("{december_1} --dry-run")
  })
}

test "a server that fails is never reported as no change" {
  with_december_1(() => {
    _ = net_change(december_1)
    set_peer("market", :status(404))
    expect_failure(december_1_in_brief, 1, "404")
  })
}

test "corrections that cancel out are shown by a brief dry run, and by a brief --since" {
  with_december_1_to_3(() => {
    _ = net_change(december_1_to_3)
    publish_zero_sum(:across_days)

    dry_run = run_read_only("{december_1_to_3} --brief --dry-run")
    expect dry_run == run_read_only("{december_1_to_3} --dry-run")
    expect changes_in(dry_run).starts_with("0.00\n")
    expect listed_days(changes_in(dry_run)).filter(row => row.starts_with("Price"))
      == ["Price changes 1 +200.00 0.00 +200.00", "Price changes 1 -200.00 0.00 -200.00"]

    named = run_read_only("{december_1_to_3} --brief --since 1 --detail")
    expect named == run_read_only("{december_1_to_3} --since 1 --detail")
    expect named.stdout.count("  Price  00:05  ") == 2

    _ = net_change(december_1_to_3)
    expect run_command("{december_1_to_3} --brief --since 2") == CommandResult {
      stdout: "No change for BAT1 from 2026-12-01 to 2026-12-03 since report 000002: earnings 86,400.00, 3 of 3 days final\n",
    }
  })
}

test "a day that became final is a change to a brief run, but a correction that was undone isn't" {
  with_december_1(() => {
    Peers.publish("2026-12-01", "provisional", 0, 288, 100)
    _ = net_change(december_1)
    Peers.publish("2026-12-01", "final", 0, 288, 100)
    for read_only in ["--dry-run", "--since 1"] {
      run = run_command("{december_1_in_brief} {read_only}")
      expect run == run_command("{december_1} {read_only}") and run.stdout.contains(": 0.00\n")
    }

    _ = net_change(december_1)
    publish_correction()
    _ = net_change(december_1)
    Peers.publish("2026-12-01", "final", 0, 1, 100)
    expect run_command("{december_1_in_brief} --since 2") == CommandResult {
      stdout: "No change for BAT1 from 2026-12-01 to 2026-12-01 since report 000002: earnings 28,800.00, 1 of 1 day final\n",
    }
  })
}

test "a reading that's substituted with the same energy gives the whole report" {
  with_december_1(() => {
    _ = net_change(december_1)
    Peers.replace_first_readings("2026-12-01", 5, 1000, 0, quality: "substituted")
    run = run_command(december_1_in_brief)
    expect changes_in(run).starts_with("0.00\n")
    expect first_day_in(run)
      == "2026-12-01 288.000 0.000 28,800.00 0.00 28,800.00 not final: 1 reading estimated"
  })
}

// Ways to revise December 1 to 4 that leave their total as it was.
type ZeroSum = across_days | across_intervals | across_causes | reopened | settled | idle_new_day

fn publish_zero_sum(revision: ZeroSum) {
  if revision is :across_days | :across_intervals | :across_causes { publish_correction() }
  match revision {
    :across_days => Peers.publish("2026-12-02", "final", 0, 1, -100)
    :across_intervals => Peers.publish("2026-12-01", "final", 1, 2, -100)
    :across_causes => Peers.replace_first_readings("2026-12-02", 5, 0, 1000)
    :reopened => Peers.publish("2026-12-01", "provisional", 0, 1, 100)
    :settled => Peers.publish("2026-12-03", "final", 0, 1, 100)
    :idle_new_day => {
      Peers.publish("2026-12-04", "final", 0, 288, 100)
      Peers.set_readings("2026-12-04", "actual", List.filled(48, (0, 0)))
    }
  }
}

test "a revision that comes to 0.00 is printed whole by every kind of run, and kept whole" {
  revision = each(ZeroSum.all)
  with_december_1_to_3(() => {
    Peers.publish("2026-12-03", "provisional", 0, 1, 100)
    _ = net_change(december_1_to_3)
    publish_zero_sum(revision)

    four_days = "--meter BAT1 --from 2026-12-01 --to 2026-12-04 --detail"
    whole = run_command("{four_days} --dry-run")
    expect changes_in(whole).starts_with("0.00\n")
    for read_only in ["--dry-run", "--since 1"] {
      expect run_command("{four_days} --brief {read_only}")
        == run_command("{four_days} {read_only}")
    }

    expect run_command("{four_days} --brief") == whole
    expect copies()[1].1 == whole.stdout
    expect run_command("{four_days} --brief").stdout.starts_with("No change ")
  })
}
