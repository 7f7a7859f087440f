// Replies that are refused, so that they never read as withdrawn data.
import server/scenarios { Behavior, Peers, run_command, set_peer, set_peer_behavior }
import ./fake_servers { Wrapping }
import ./runs { expect_failure, net_change }
import ./scenes {
  december_1, february_27, february_28, from_february_27, with_december_1, with_servers,
  with_unreported_change,
}

with scenarios
with Peers = fake_servers.Servers.new()

test "a server that fails is an error, and never a day with no data" {
  (peer, what) = each(("market", "prices"), ("meter", "readings"))
  behavior = each(
    Behavior { response: :status(404) },
    Behavior { response: :status(503) },
    Behavior { body: "\{}" },
    Behavior { body: "<html>" },
    Behavior { delay: 1h },
  )
  with_servers(() => {
    set_peer_behavior(peer, behavior)
    expect_failure("--meter BAT1 --from 2027-03-01", 1, "can't get the {what} for 2027-03-01")
  })
}

test "a wrong meter or token is an error" {
  with_servers(() => {
    expect_failure("--meter OTHER --from 2027-03-01", 1, "404")
    expect_failure("METER_TOKEN=wrong {from_february_27}", 1, "401")
  })
}

test "a redirect is refused, with no advice that's meant for a programmer" {
  with_servers(() => {
    set_peer("market", :status(301))
    expect_failure(
      february_27,
      1,
      "2027-02-27: the reply is a redirect (301), which isn't followed\n",
    )
  })
}

test "a reply that says it's incomplete is refused, and isn't booked as a loss" {
  (peer, wrapping, reason) = each(
    (
      "meter",
      Wrapping { fields: [`"error":"database unavailable"`], max_items: 0 },
      "database unavailable",
    ),
    ("meter", Wrapping { fields: [`"next":"/p2"`], max_items: 100 }, "next page"),
    ("meter", Wrapping { status: 206 }, "206"),
    ("market", Wrapping { fields: [`"error":{"code":7}`], max_items: 0 }, `{"code":7}`),
  )
  with_december_1(() => {
    expect net_change(december_1) == "+28,800.00"
    Peers.wrap_replies(peer, wrapping)
    expect_failure(december_1, 1, reason, day: "2026-12-01")

    whole = Wrapping { fields: [`"error":null`, `"next":null`, `"source":"x"`] }
    for server in ["market", "meter"] { Peers.wrap_replies(server, whole) }
    expect net_change(december_1) == "0.00"
  })
}

table JsonValue | json: Str {
  null          | "null"
  no            | "false"
  zero          | "0"
  empty_text    | `""`
  null_text     | `"null"`
  empty_list    | "[]"
  empty_object  | `{}`
  nested        | `{"error": "inner", "next": "/inner"}`
}

type Success = Int where 200 <= it <= 299

test "a reply is used just if it's a 200 with no error and no next page" (
  status: Success?,
  problem: JsonValue?,
  next: JsonValue?,
  other: JsonValue?,
  is_from_market: Bool,
) {
  set_time_limit(120s)
  var wrapping = Wrapping { status: status else 200 }
  for (name, given) in [("error", problem), ("next", next), ("errors", other)] {
    if given is some(value) { wrapping.fields.push("\"{name}\" : {value.json} ") }
  }

  with_unreported_change(() => {
    whole = run_command("{february_28} --dry-run")
    Peers.wrap_replies(if is_from_market { "market" } else { "meter" }, wrapping)
    if wrapping.status == 200 and (problem else :null) is :null and (next else :null) is :null {
      expect run_command(february_28) == whole
    } else {
      expect_failure(february_28, 1, "for 2027-02-28")
    }
  })
}

test "a price with six decimals is refused, even if a later edition replaces it" {
  with_servers(() => {
    Peers.publish("2026-12-01", "provisional", 0, 1, 100.000001)
    Peers.publish_steady_day("2026-12-01")
    expect_failure(december_1, 1, "can't get the prices", day: "2026-12-01")
  })
}
