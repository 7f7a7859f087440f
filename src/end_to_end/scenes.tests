// The scenes in which tests run the real main against fake servers, and the options that ask for
// their days. Each scene begins on 2027-03-01 at 09:00 UTC.
import server/scenarios { Peers, peer_address }
import ../main
import ./fake_servers
import ./runs { net_change }

with scenarios
with Peers = fake_servers.Servers.new()

pub fn server_settings() -> List<Text> {
  [
    "MARKET_URL={peer_address("market")}",
    "METER_URL={peer_address("meter")}",
    "METER_TOKEN=placeholder",
  ]
}

pub fn with_servers(scene: fn()) {
  scenarios.run(main.main, autostart: false, settings: server_settings(), scene)
}

// ## February 2027, whose days are uneven

pub const from_february_27 = "--meter BAT1 --from 2027-02-27"
pub const february_27 = "--meter BAT1 --from 2027-02-27 --to 2027-02-27"
pub const february_28 = "--meter BAT1 --from 2027-02-28 --to 2027-02-28"

// The battery charges through the first half of the day, and discharges through the second.
fn one_cycle() -> List<(Int, Int)> { List.filled(24, (0, 1200)) + List.filled(24, (1000, 0)) }

// February 27 is settled, February 28 is only begun, and there's nothing yet for March 1.
pub fn publish_first_data() {
  Peers.publish("2027-02-27", "final", 0, 144, -20)
  Peers.publish("2027-02-27", "final", 144, 288, 250)
  Peers.set_readings("2027-02-27", "actual", one_cycle())
  Peers.publish("2027-02-28", "provisional", 0, 12, 90)
  Peers.set_readings("2027-02-28", "estimated", [(600, 200)])
}

// February 27 gets a correction and new readings, and February 28 gets a second reading.
pub fn publish_revisions() {
  Peers.publish("2027-02-27", "final", 282, 288, 300)
  var half_hours = one_cycle()
  half_hours[47] = (900, 100)
  Peers.set_readings("2027-02-27", "actual", half_hours)
  Peers.set_readings("2027-02-28", "actual", [(600, 200), (0, 1000)])
}

// Runs a scene in which February 28 has been reported, and has lost $90 since.
pub fn with_unreported_change(scene: fn()) {
  with_servers(() => {
    publish_first_data()
    _ = net_change(february_28)
    publish_revisions()
    scene()
  })
}

// ## December 2026, whose days each earn 28,800.00

pub const december_1 = "--meter BAT1 --from 2026-12-01 --to 2026-12-01"
pub const december_2 = "--meter BAT1 --from 2026-12-02 --to 2026-12-02"
pub const december_1_to_3 = "--meter BAT1 --from 2026-12-01 --to 2026-12-03"
pub const december_1_in_detail = "{december_1} --detail"
pub const december_1_in_brief = "{december_1} --brief"

pub fn with_december_1(scene: fn()) {
  with_servers(() => {
    Peers.publish_steady_day("2026-12-01")
    scene()
  })
}

pub fn with_december_1_to_3(scene: fn()) {
  with_december_1(() => {
    for date in ["2026-12-02", "2026-12-03"] { Peers.publish_steady_day(date) }
    scene()
  })
}

// It adds $200 to December 1.
pub fn publish_correction() { Peers.publish("2026-12-01", "final", 0, 1, 300) }
