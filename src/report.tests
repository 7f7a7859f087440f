import ./inputs { Day, Price }
import ./samples { date, day_with, interval, settled_day }
import ./saved { Reported }

fn entry(day: Str, was: Day, now: Day) -> Entry {
  Entry.of(date(day), Reported { on: date("2027-01-07"), day: was }, now)
}

test "a revised day goes from its previous earnings, through each cause, to its current ones" {
  revised = entry(
    "2027-01-04",
    day_with([interval(100, 1000, 0), interval(-30, 0, 2000)]),
    day_with([interval(150, 3000, 0), interval(-10, 0, 2000), interval(2000, 0, 1000)]),
  )
  unchanged = entry("2027-01-05", settled_day(), settled_day())
  expect text("BAT1", Figures.of([revised, unchanged])) == """
    Earnings of meter BAT1, in dollars, by market day (UTC+10)

    Day         MWh out  MWh in  Discharging   Charging   Earnings  Status
    2027-01-04    3.000   3.000       450.00  -1,980.00  -1,530.00  not final: 285 prices missing, 285 readings missing
    2027-01-05    0.288   0.000        14.40       0.00      14.40  final
    Total         3.288   3.000       464.40  -1,980.00  -1,515.60  1 of 2 days final

    Change since these days were last reported: -1,690.00

    Day         Cause                 Intervals  Discharging   Charging   Earnings  Status
    2027-01-04  Report of 2027-01-07                  100.00      60.00     160.00  not final
                Price changes                 2       +50.00     -40.00     +10.00
                Meter changes                 1      +300.00       0.00    +300.00
                New data                      1         0.00  -2,000.00  -2,000.00
                This report                           450.00  -1,980.00  -1,530.00  not final
    Total       Previously reported                   114.40      60.00     174.40
                Price changes                 2       +50.00     -40.00     +10.00
                Meter changes                 1      +300.00       0.00    +300.00
                New data                      1         0.00  -2,000.00  -2,000.00
                This report                           464.40  -1,980.00  -1,515.60

    """
}

test "a day that becomes final, or stops being final, is listed though no amount changed" {
  var unsettled = settled_day()
  unsettled.intervals[9].price = Price { rate: 50, is_final: false }
  expect describe(unsettled.status()) == "not final: 1 price provisional"

  expect day_changes(entry("2027-01-04", unsettled, settled_day())).map(cells => cells.join("|"))
    == ["Report of 2027-01-07||14.40|0.00|14.40|not final", "This report||14.40|0.00|14.40|final"]
  expect day_changes(entry("2027-01-04", settled_day(), unsettled)).map(cells => cells[5])
    == ["final", "not final"]
}

test "changes that cancel out are still listed" {
  swapped = entry(
    "2027-01-04",
    day_with([interval(10, 1000, 0), interval(20, 1000, 0)]),
    day_with([interval(20, 1000, 0), interval(10, 1000, 0)]),
  )
  expect day_changes(swapped)[1].join("|") == "Price changes|2|0.00|0.00|0.00"
}

test "both counts of days have commas" {
  settled = entry("2027-01-04", settled_day(), settled_day())
  rows = earnings_table(Figures.of(List.filled(1000, settled)))
  expect rows.lines().last() is some(total) and total.ends_with(" 1,000 of 1,000 days final")
}
