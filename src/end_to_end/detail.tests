// The intervals that `--detail` lists.
import server/scenarios { Peers, run_command }
import ./fake_servers
import ./runs {
  changes_in, changes_since, copies, listed_days, net_change, net_since, report_two_revisions,
}
import ./scenes { december_1, december_1_in_detail, publish_correction, with_december_1 }

with scenarios
with Peers = fake_servers.Servers.new()

// All that follows the table of changes and a blank line.
fn detail_in(changes: Str) -> Text { changes.split_text("\n\n")[2..].join("\n\n") }

test "an interval whose price and reading have changed since a report has a row for each" {
  with_december_1(() => {
    report_two_revisions()
    expect net_since(1, december_1_in_detail) == "+155.00"
    expect detail_in(changes_since(1, december_1_in_detail)) == """
      Day         Cause  Ends                    Price               kWh out           kWh in  Discharging  Charging  Earnings
      2026-12-01  Price  00:05  100.00000 -> 300.00000             1,000.000            0.000      +200.00      0.00   +200.00
      2026-12-01  Meter  00:05               300.00000  1,000.000 -> 900.000  0.000 -> 50.000       -30.00    -15.00    -45.00

      """
  })
}

test "the detail is added to the usual report, and kept with it" {
  with_december_1(() => {
    first = run_command(december_1).stdout
    publish_correction()
    expect net_since(1) == "+200.00"
    usual = run_command("{december_1} --dry-run").stdout

    run = run_command(december_1_in_detail)
    expect changes_in(run).starts_with("+200.00\n")
    expect run.stdout == """
      {usual}
      Day         Cause  Ends                    Price    kWh out  kWh in  Discharging  Charging  Earnings
      2026-12-01  Price  00:05  100.00000 -> 300.00000  1,000.000   0.000      +200.00      0.00   +200.00

      """
    expect copies() == [("000001.txt", first), ("000002.txt", run.stdout)]
  })
}

test "what a cause's rows leave over is shown as rounding" {
  with_december_1(() => {
    _ = net_change(december_1)
    Peers.publish("2026-12-01", "final", 285, 288, 100.004)
    Peers.replace_first_readings("2026-12-01", 30, 1000, 0)

    changes = changes_in(run_command(december_1_in_detail))
    expect changes.starts_with("-499.99\n")
    expect listed_days(changes)[1..3]
      == ["Price changes 3 +0.01 0.00 +0.01", "Meter changes 6 -500.00 0.00 -500.00"]
    expect detail_in(changes) == """
      Day         Cause  Ends                       Price               kWh out  kWh in  Discharging  Charging  Earnings
      2026-12-01  Price  23:50     100.00000 -> 100.00400             1,000.000   0.000         0.00      0.00      0.00
      2026-12-01  Price  23:55     100.00000 -> 100.00400             1,000.000   0.000         0.00      0.00      0.00
      2026-12-01  Price  24:00     100.00000 -> 100.00400             1,000.000   0.000         0.00      0.00      0.00
      2026-12-01  Price  Rounding                                                              +0.01      0.00     +0.01
      2026-12-01  Meter  00:05                  100.00000  1,000.000 -> 166.667   0.000       -83.33      0.00    -83.33
      2026-12-01  Meter  00:10                  100.00000  1,000.000 -> 166.667   0.000       -83.33      0.00    -83.33
      2026-12-01  Meter  00:15                  100.00000  1,000.000 -> 166.667   0.000       -83.33      0.00    -83.33
      2026-12-01  Meter  00:20                  100.00000  1,000.000 -> 166.667   0.000       -83.33      0.00    -83.33
      2026-12-01  Meter  00:25                  100.00000  1,000.000 -> 166.667   0.000       -83.33      0.00    -83.33
      2026-12-01  Meter  00:30                  100.00000  1,000.000 -> 166.667   0.000       -83.33      0.00    -83.33
      2026-12-01  Meter  Rounding                                                              -0.02      0.00     -0.02

      """
  })
}

test "a price or a reading that's gone is shown as none" {
  with_december_1(() => {
    _ = net_change(december_1)
    Peers.withdraw("2026-12-01")
    Peers.publish_steady_day("2026-12-01", first: 1)

    changes = changes_in(run_command(december_1_in_detail))
    expect changes.starts_with("-100.00\n")
    expect detail_in(changes) == """
      Day         Cause  Ends               Price            kWh out         kWh in  Discharging  Charging  Earnings
      2026-12-01  Price  00:05  100.00000 -> none          1,000.000          0.000      -100.00      0.00   -100.00
      2026-12-01  Meter  00:05               none  1,000.000 -> none  0.000 -> none         0.00      0.00      0.00

      """
  })
}
