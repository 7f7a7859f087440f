// Requests that are tried again, and servers that are waited for.
import time { Date }
import server/scenarios { Behavior, FakeResponse, Peers, run_command, set_peer, set_peer_behavior }
import ../main
import ./closing_server { Closing }
import ./fake_servers { Hiccups, Limit, Refusals, refusal }
import ./runs { changes_in, expect_failure, net_change, request_count }
import ./scenes {
  december_1, february_27, february_28, from_february_27, publish_first_data, server_settings,
  with_december_1, with_servers,
}

with scenarios
with Peers = fake_servers.Servers.new()

// The number of days decides how many requests are left to be refused together at the end.
type Days = Int where 21 <= it <= 62

fn last_days(days: Days) -> Text {
  "--meter BAT1 --from {time.date(Clock.now() - 24h * (days - 1))}"
}

// Reports this many steady days from 2026-01-01, which have to come to this total.
fn expect_steady_total(days: Int, total: Str) {
  first = Date { year: 2026, month: 1, day: 1 }
  last = first.plus_days(days - 1) else panic("that's a date")
  for date in first.through(last) { Peers.publish_steady_day("{date}") }

  run = run_command("--meter BAT1 --from {first} --to {last}")
  expect run.stderr == "" and run.exit_code == 0
  expect run.stdout.contains("{total}  {days} of {days} days final")
}

fn time_spent_asking(peer: Str) -> Duration {
  times = Peers.times_asked(peer)
  times[times.size - 1] - times[0]
}

// ## Four attempts

test "a request gets four attempts" {
  peer = each("market", "meter")
  with_servers(() => {
    publish_first_data()
    Peers.fail_first(peer, [503; 4])
    expect_failure(february_27, 1, "503")
    Peers.fail_first(peer, [503; 3])
    expect net_change(february_27) == "+6,576.00"
  })
}

test "a 408 or a 500 gets four attempts too" {
  status: u16 = each(408, 500)
  with_december_1(() => {
    Peers.fail_first("meter", [status; 9])
    expect_failure(december_1, 1, "{status}", day: "2026-12-01")
    expect Peers.times_asked("meter").size == 4

    Peers.fail_first("meter", [500, 408, 503])
    expect net_change(december_1) == "+28,800.00"
  })
}

test "a request that times out or loses its connection gets four attempts" {
  unanswered = each(FakeResponse { delay_ms: 3_600_000 }, FakeResponse { status: 0 })
  with_december_1(() => {
    Peers.answer_first("meter", List.filled(9, unanswered))
    expect_failure(december_1, 1, "response", day: "2026-12-01")
    expect Peers.times_asked("meter").size == 4

    Peers.answer_first("meter", List.filled(3, unanswered))
    expect net_change(december_1) == "+28,800.00"
  })
}

test "a server that's unavailable may ask for 48 seconds in all" {
  with_december_1(() => {
    Peers.answer_first("meter", [24, 25].map(s => FakeResponse { ..refusal(s), status: 503 }))
    expect_failure(december_1, 1, "503", day: "2026-12-01")
    expect Peers.times_asked("meter").size == 2

    Peers.answer_first("meter", [24, 23].map(s => FakeResponse { ..refusal(s), status: 503 }))
    expect net_change(december_1) == "+28,800.00"
  })
}

test "a 429 neither uses up another failure's attempts nor lends it two minutes" {
  (status, attempts) = each((u16(404), 1), (501, 1), (503, 4))
  with_december_1(() => {
    Peers.fail_first("meter", List.filled(5, u16(429)) + List.filled(9, status))
    expect_failure(december_1, 1, "{status}", day: "2026-12-01")
    expect Peers.times_asked("meter").size == 5 + attempts
  })
}

test "a request late in a long report is still tried again" {
  with_servers(() => {
    publish_first_data()
    set_peer_behavior("market", Behavior { delay: 1s })
    Peers.fail_first("market", [503])
    expect net_change("--meter BAT1 --from 2026-12-01") == "+6,612.00"
  })
}

// The servers are slow, so that their trouble lasts for minutes.
test "servers that answer each request by its fourth attempt give the same report as sound ones" (
  at_market: Hiccups,
  at_meter: Hiccups,
) {
  set_time_limit(120s)
  with_servers(() => {
    publish_first_data()
    two_months = "--meter BAT1 --from 2027-01-01 --dry-run"
    untroubled = run_command(two_months)
    expect changes_in(untroubled).starts_with("+6,612.00")

    for (peer, hiccups) in [("market", at_market), ("meter", at_meter)] {
      set_peer_behavior(peer, Behavior { delay: 1s })
      Peers.fail_first(peer, hiccups.map(hiccup => hiccup.status))
    }

    expect run_command(two_months) == untroubled
  })
}

// ## Two minutes, and Retry-After

// Together they ask for less than two minutes.
type RetryAfter = Int where 0 <= it <= 9
type RetryAfters = List<RetryAfter?> where it.size <= 12

test "a refused request is sent again, and never sooner than Retry-After says" (
  asked: RetryAfters,
) {
  set_time_limit(120s)
  peer = each("market", "meter")
  with_servers(() => {
    publish_first_data()
    Peers.answer_first(peer, asked.map(seconds => refusal(seconds)))
    expect net_change(february_28) == "+36.00"

    times = Peers.times_asked(peer)
    expect times.size == asked.size + 1
    for at, seconds in asked { expect times[at + 1] - times[at] >= 1s * (seconds else 0) }
  })
}

test "a Retry-After beyond two minutes fails the run at once" {
  asked = each("121", "300", "99999999999999999999", "Mon, 01 Mar 2027 10:00:00 GMT")
  with_december_1(() => {
    Peers.answer_first("market", [FakeResponse { status: 429, headers: [("retry-after", asked)] }])
    started = Clock.monotonic()
    expect_failure(december_1, 1, "429", day: "2026-12-01")
    expect Peers.times_asked("market").size == 1 and Clock.monotonic() - started < 1s
  })
}

test "the two minutes are for all of a request's waits together" {
  with_december_1(() => {
    Peers.answer_first("meter", [refusal(70), refusal(70)])
    expect_failure(december_1, 1, "429", day: "2026-12-01")
    expect Peers.times_asked("meter").size == 2

    Peers.answer_first("meter", [refusal(120)])
    expect net_change(december_1) == "+28,800.00"
  })
}

test "a request that's always refused is tried for two minutes, and 150 times at most" {
  cycle: List<u16> = each([429], [429, 503], [429, 503, 503, 503])
  with_december_1(() => {
    Peers.fail_first("market", List.filled_by(200, at => cycle[at % cycle.size]))
    expect_failure(december_1, 1, "429", day: "2026-12-01")
    expect Peers.times_asked("market").size <= 150 and 2m <= time_spent_asking("market") < 122s
  })
}

test "a request that fails ends the run at once, even while others are waiting" {
  with_servers(() => {
    set_peer("market", :status(429))
    set_peer_behavior("meter", Behavior { response: :status(404), delay: 5s })
    started = Clock.monotonic()
    expect_failure(from_february_27, 1, "404")
    expect Clock.monotonic() - started < 6s
  })
}

// ## Rate limits

test "servers that never refuse are asked for four days at a time, with no pause" {
  with_servers(() => {
    set_peer_behavior("market", Behavior { delay: 1s })
    _ = net_change("--meter BAT1 --from 2027-02-01 --to 2027-02-12")
    expect Peers.times_asked("meter").size == 12 and time_spent_asking("meter") < 2200ms
  })
}

test "a month is reported at twenty requests a second" {
  set_time_limit(120s)
  with_servers(() => {
    Peers.set_limit(Limit { requests: 20, period: 1s })
    expect_steady_total(31, "892,800.00")
  })
}

test "a year is reported at five requests a second, in little more time than that takes" {
  set_time_limit(120s)
  (requests, period) = each((5, 1s), (1, 200ms))
  is_sliding = each(false, true)
  with_servers(() => {
    Peers.set_limit(Limit { requests, period, is_sliding })
    Peers.publish_steady_day("2026-12-01")
    expect net_change("--meter BAT1 --from 2026-01-01 --to 2026-12-31") == "+28,800.00"
    expect time_spent_asking("market") < 100s
  })
}

// A server has to allow at least the four days that are fetched at once.
type Allowance = Int where 4 <= it <= 30

test "a limit by the second or the minute never changes a report" (
  requests: Allowance,
  is_by_minute: Bool,
  is_sliding: Bool,
  is_shared: Bool,
) {
  set_time_limit(120s)
  with_servers(() => {
    publish_first_data()
    three_months = "--meter BAT1 --from 2026-12-01"
    unlimited = run_command("{three_months} --dry-run")
    expect changes_in(unlimited).starts_with("+6,612.00")

    period = if is_by_minute { 1m } else { 1s }
    Peers.set_limit(Limit { requests, period, is_sliding, is_shared })
    expect run_command(three_months) == unlimited
  })
}

test "a refused request isn't starved by later ones that would use up each minute's allowance" {
  with_december_1(() => {
    Peers.set_limit(Limit { requests: each(4, 10), period: 1m })
    expect net_change("--meter BAT1 --from 2026-12-01") == "+28,800.00"
  })
}

// ## The quiet minute

test "a month or two is reported under a limit by the minute that counts its refusals" {
  set_time_limit(120s)
  (requests, days, total) = each((20, 31, "892,800.00"), (30, 59, "1,699,200.00"))
  with_servers(() => {
    Peers.set_limit(Limit { requests, period: 1m, is_sliding: true, refusals: :counted })
    expect_steady_total(days, total)
  })
}

test "a minute that a server asks for is counted from its latest refusal" {
  set_time_limit(120s)
  with_servers(() => {
    limit = Limit { requests: 12, period: 1m, is_sliding: true, is_shared: true }
    Peers.set_limit(Limit { ..limit, refusals: :lock_out, retry_after_s: 60 })
    expect_steady_total(25, "720,000.00")
  })
}

type PerMinute = Int where 20 <= it <= 40
type Seconds = Int where 0 <= it <= 60
type Tenths = Int where 0 <= it <= 20

test "no limit of twenty a minute or more that a quiet minute clears changes a report" (
  per_minute: PerMinute,
  is_sliding: Bool,
  is_shared: Bool,
  retry_after: Seconds?,
  delays: [Tenths; 2],
  days: Days,
) {
  set_time_limit(120s)
  refusals = each(Refusals.all)
  with_servers(() => {
    publish_first_data()
    options = last_days(days)
    unlimited = run_command("{options} --dry-run")
    expect changes_in(unlimited).starts_with("+6,612.00")

    for at, peer in ["market", "meter"] {
      set_peer_behavior(peer, Behavior { delay: 100ms * delays[at] })
    }

    // A server that locks a client out, and says for how long, has to say the whole minute.
    retry_after_s: Int? = retry_after.map(asked => if refusals is :lock_out { 60 } else { asked })
    requests = if is_shared { per_minute / 2 } else { per_minute }
    Peers.set_limit(Limit { requests, period: 1m, is_sliding, is_shared, refusals, retry_after_s })
    expect run_command(options) == unlimited
  })
}

test "a limit by the second never makes a run wait for a quiet minute" {
  set_time_limit(120s)
  (requests, is_shared, refusals) = (each(1, 5, 20), each(false, true), each(Refusals.all))
  with_servers(() => {
    Peers.set_limit(Limit { requests, period: 1s, is_sliding: true, is_shared, refusals })
    expect net_change("--meter BAT1 --from 2026-01-01 --to 2026-01-31") == "0.00"

    times = (Peers.times_asked("market") + Peers.times_asked("meter")).sorted()
    for at in 1..times.size { expect times[at] - times[at - 1] < 5s }
  })
}

// ## Slow servers

test "a month is reported from a market server that takes three seconds over each request" {
  set_time_limit(120s)
  with_servers(() => {
    Peers.answer_in_turn(["market"], [3s])
    expect_steady_total(31, "892,800.00")
  })
}

test "a week is reported from one server for both addresses that takes five seconds over each" {
  with_servers(() => {
    Peers.answer_in_turn(["market", "meter"], [5s])
    expect_steady_total(7, "201,600.00")
  })
}

type TenthsOfWork = Int where 0 <= it <= 50
type WorkTimes = List<TenthsOfWork> where 1 <= it.size <= 5

test "a server that takes up to five seconds over each request in turn is asked for each just once" (
  tenths: WorkTimes,
  days: Days,
) {
  set_time_limit(120s)
  peers: List<Text> = each(["market"], ["meter"], ["market", "meter"])
  with_servers(() => {
    publish_first_data()
    options = last_days(days)
    prompt = run_command("{options} --dry-run")
    expect changes_in(prompt).starts_with("+6,612.00")

    Peers.answer_in_turn(peers, tenths.map(count => 100ms * count))
    expect run_command(options) == prompt
    expect request_count() == 4 * days
  })
}

test "no new request is sent while one that timed out is being tried again" {
  with_servers(() => {
    Peers.answer_in_turn(["market"], [1s])
    stalled = Behavior { path: "/regions/SA1/prices/2026-01-01", response: :stall }
    set_peer_behavior("market", stalled)
    expect_failure("--meter BAT1 --from 2026-01-01", 1, "for 2026-01-01")
    expect time_spent_asking("meter") < 51s
  })
}

test "a server that never answers fails the run within five minutes" {
  with_december_1(() => {
    _ = net_change(december_1)
    set_peer("meter", :stall)
    started = Clock.monotonic()
    expect_failure(december_1, 1, "no response arrived in time", day: "2026-12-01")
    expect Clock.monotonic() - started < 5m
  })
}

// ## Connections that are closed without warning

// Runs a scene in which the same servers can also be reached through `closing_server.variables`.
fn with_closing_server(closing: Closing, scene: fn()) {
  scenarios.run(
    main.main,
    autostart: false,
    settings: server_settings(),
    beside: () => closing_server.serve(closing),
    scene,
  )
}

// From a millisecond to over half an hour.
type Doublings = Int where 0 <= it <= 21

test "a server that closes each connection, however soon or late, never changes a report" (
  doublings: Doublings?,
  sends_408: Bool,
  hiccups: Hiccups,
) {
  set_time_limit(120s)
  after = doublings.map(count => 1ms * (1 << count)) else 0s
  with_closing_server(Closing { after, sends_408 }, () => {
    publish_first_data()
    usual = run_command("{last_days(31)} --dry-run")
    expect changes_in(usual).starts_with("+6,612.00")

    Peers.fail_first("market", hiccups.map(hiccup => hiccup.status))
    expect run_command("{closing_server.variables} {last_days(31)}") == usual
  })
}

test "a connection that's closed late takes none of the four attempts, and delays a run just once" {
  closing = Closing { after: each(20s, 1h), sends_408: each(false, true) }
  with_closing_server(closing, () => {
    Peers.fail_first("market", List.filled(each(0, 3), u16(503)))
    started = Clock.monotonic()
    expect net_change("{closing_server.variables} {last_days(31)}") == "0.00"
    expect Clock.monotonic() - started < 1m
  })
}
