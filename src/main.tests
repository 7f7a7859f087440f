// Wrong options and settings. The other tests of the whole command are in end_to_end/, by subject.
import server/scenarios { CommandResult, Peers, run_command }
import ./end_to_end/fake_servers
import ./end_to_end/runs { expect_failure }
import ./end_to_end/scenes { from_february_27, with_servers }

with scenarios
with Peers = fake_servers.Servers.new()

test "a wrong option or setting exits with 2" {
  with_servers(() => {
    expect_failure("--meter BAT1 --from 2027-02-28 --to 2027-02-27", 2, "--from is after --to")
    expect_failure("{from_february_27} --to 2027-03-02", 2, "can't go past today")
    expect_failure("--meter BAT1 --from 9999-12-31", 2, "can't go past today")
    expect_failure("--meter BAT1 --from 2021-09-30", 2, "five-minute settlement")
    expect_failure("--meter BAT1 --from 2027-02-30", 2, "--from")
    expect_failure("--meter ../BAT1 --from 2027-02-27", 2, "must be letters, digits, - and _")
    expect_failure("MARKET_URL= {from_february_27}", 2, "MARKET_URL")
    expect_failure("METER_URL=nowhere {from_february_27}", 2, "METER_URL")
    expect_failure(
      "METER_TOKEN='Bearer placeholder' {from_february_27}",
      2,
      "Set it to just the token",
    )
  })
}

test "a token for plain http to another machine is refused, with advice that a user can follow" {
  address = each("http://meter.example", "http://192.0.2.1:8080/api", "http://localhost.example")
  with_servers(() => {
    expect run_command("METER_URL={address} {from_february_27}") == CommandResult {
      exit_code: 2,
      stderr: "battery-revenue: METER_TOKEN needs METER_URL to be https, or on this machine\n",
    }

    expect Peers.times_asked("market").is_empty()
  })
}
