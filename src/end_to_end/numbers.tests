// Which number a report gets, and which report a number means.
import io
import server/scenarios {
  Peers, main_host, power_loss, read_file, read_file_bytes, remove_file, run_command, write_file,
}
import ./fake_servers
import ./runs {
  all_files, changes_since, copies, copy_names, expect_cannot_name, listed_days, net_change,
  net_since, report_two_revisions,
}
import ./scenes { december_1, december_2, publish_correction, with_december_1 }

with scenarios
with Peers = fake_servers.Servers.new()

test "a copy takes its meter's next number, and a dry run keeps none" {
  with_december_1(() => {
    for name in ["000002.txt", "000007.txt", "notes.txt"] {
      write_file("data/BAT1.reports/{name}", "this is {name}")
    }

    earlier = copies()
    _ = net_change("{december_1} --dry-run")
    expect copies() == earlier

    first = run_command(december_1)
    second = run_command(december_1.replace("BAT1", "BAT2"))
    expect copies() == [earlier[0], earlier[1], ("000008.txt", first.stdout), earlier[2]]
    expect copies("BAT2") == [("000001.txt", second.stdout)]
  })
}

test "either a copy or a snapshot keeps its number taken, for its own meter" {
  with_december_1(() => {
    for _ in 1..=3 { _ = net_change(december_1) }
    remove_file("data/BAT1.reports/000003.txt")
    _ = net_change(december_1)
    expect copy_names() == ["000001.txt", "000002.txt", "000004.txt"]

    main_host().run_function(() => io.remove_tree("data/BAT1.snapshots"))
    expect net_change(december_1) == "0.00"
    expect copy_names() == ["000001.txt", "000002.txt", "000004.txt", "000005.txt"]

    _ = net_change(december_1.replace("BAT1", "BAT2"))
    expect copy_names("BAT2") == ["000001.txt"]
  })
}

test "a number of seven digits is given, can be named, and stays taken" {
  with_december_1(() => {
    write_file("data/BAT1.reports/999999.txt", "an earlier report")
    _ = net_change(december_1)
    expect copy_names() == ["1000000.txt", "999999.txt"]

    publish_correction()
    expect net_since(1_000_000) == "+200.00"

    remove_file("data/BAT1.reports/1000000.txt")
    _ = net_change(december_1)
    expect copy_names() == ["1000001.txt", "999999.txt"]
  })
}

fn move(from: Path, to: Path) { main_host().run_function(() => io.rename(from, to)) }

test "a report whose copy was archived keeps its number, and can be named once that's back" {
  with_december_1(() => {
    _ = net_change(december_1)
    move("data/BAT1.reports", "data/archived")
    publish_correction()
    expect net_change(december_1) == "+200.00"
    expect copy_names() == ["000002.txt"]
    expect_cannot_name(1)

    move("data/archived/000001.txt", "data/BAT1.reports/000001.txt")
    expect net_since(1) == "+200.00" and net_since(2) == "0.00"
  })
}

// The numbers of the copies that a user has put away when a report is run.
type Away = List<FirstThree> where it.size <= 3
type FirstThree = Int where 1 <= it <= 3

test "whichever copies are away at each run, every report means the same once they're back" (
  runs: [Away; 3],
) {
  set_time_limit(120s)
  with_december_1(() => {
    _ = net_change(december_1)
    for at, away in runs {
      files_before = all_files()
      paths = away.map(number => "data/BAT1.reports/00000{number}.txt")
      archived = files_before.filter((path, _) => paths.has(path))
      for path, _ in archived { remove_file(path) }

      Peers.publish("2026-12-01", "final", at, at + 1, 300)
      expect net_change(december_1) == "+200.00"
      for path, contents in archived { write_file(path, contents) }

      files_after = all_files()
      expect files_before.all(
        (path, contents) => path == "data/BAT1.inputs" or files_after.get(path) == contents
      )
    }

    expect [1, 2, 3, 4].map(number => net_since(number))
      == ["+600.00", "+400.00", "+200.00", "0.00"]
  })
}

test "a number means the report that has it now, and removing a copy affects no other" {
  with_december_1(() => {
    report_two_revisions()
    remove_file("data/BAT1.reports/000002.txt")
    expect_cannot_name(2)
    expect net_since(3) == "0.00"

    remove_file("data/BAT1.reports/000003.txt")
    for label in ["000002", "000003"] { remove_file("data/BAT1.snapshots/{label}.snapshot") }
    _ = net_change(december_2)
    expect net_since(1) == "+155.00" and net_since(2) == "0.00"
    expect_cannot_name(3)
  })
}

// The two reports numbered 2 have the same text, but their prices are in different intervals.
test "whatever fails, a number that's used again means the newer report or is refused" {
  set_time_limit(120s)
  with_december_1(() => {
    _ = net_change(december_2)
    publish_correction()
    older = run_command(december_1)
    remove_file("data/BAT1.reports/000002.txt")
    remove_file("data/BAT1.snapshots/000002.snapshot")
    remove_file("data/BAT1.inputs")
    Peers.publish("2026-12-01", "final", 0, 1, 100)
    Peers.publish("2026-12-01", "final", 1, 2, 300)

    _ = simulate(() => run_command(december_1))
    power_loss()

    named = run_command("{december_1} --since 2")
    if named.exit_code == 0 {
      expect read_file("data/BAT1.reports/000002.txt") == older.stdout
      expect listed_days(changes_since(2)) == []
    } else {
      expect named.exit_code == 4 and read_file_bytes("data/BAT1.inputs") is none
    }

    expect net_since(1) == "+29,000.00"
  })
}
