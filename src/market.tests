import ./samples { date }

// Fetches the prices for 2027-01-04 from a server that has these editions.
fn fetch(editions: [Text]) -> List<Price?> {
  var http = web.FakeHttp { replies: [web.reply(200, "\{\"editions\": [{editions.join(",")}]}")] }
  server = web.Client { site: web.site("https://market.example") }
  with Http = edit http { fetch_prices(server, date("2027-01-04")) }
}

// Returns an edition that has a single price.
fn edition(number: Int, status: Str, interval_end: Str, price: Str) -> Text {
  row = json.object().put("interval_end", interval_end).raw("price", price).finish()
  json.object().put("edition", number).put("status", status).raw_list("prices", [row]).finish()
}

fn refusal(editions: [Text]) -> Text {
  _ = fetch(editions) catch e { return e.operator_message() }
  "accepted"
}

const five_past = "2027/01/04 00:05:00"

test "a label is the end of its interval, and the day's last is at the next midnight" {
  prices = fetch([
    edition(1, "provisional", five_past, "-12.34567"),
    edition(2, "final", "2027/01/05 00:00:00", "20300"),
  ])
  expect prices[0] == Price { rate: -12.34567, is_final: false }
  expect prices[287] == Price { rate: 20300, is_final: true }
  expect prices.count(price => price is none) == 286
}

test "the highest edition wins, in whatever order they come" {
  editions = [edition(2, "final", five_past, "20"), edition(10, "final", five_past, "30")]
  expect fetch(editions)[0]?.rate == 30
  expect fetch(editions.reversed())[0]?.rate == 30
}

test "a later provisional edition reopens a final price" {
  expect fetch([
    edition(1, "final", five_past, "20"),
    edition(2, "provisional", five_past, "30"),
  ])[0] == Price { rate: 30, is_final: false }
}

test "a day with no editions has no prices" { expect fetch([]).all(price => price is none) }

test "a label that isn't one of the day's is refused" {
  label = each("2027/01/04 00:00:00", "2027/01/05 00:05:00", "2027/01/04 00:07:00", "noon")
  expect refusal([edition(1, "final", label, "20")]).contains("isn't the end of one of the day's")
}

test "two prices for one interval in the same edition are refused" {
  expect refusal([edition(1, "final", five_past, "20"), edition(1, "final", five_past, "30")])
    .contains("edition 1 has two prices")
}

test "a price that can't be held exactly, or an unknown status, is refused" {
  price = each("1000000.01", "-1e30", "0.000001", "null")
  expect refusal([edition(1, "final", five_past, price)]).contains("prices[0].price")
  expect refusal([edition(1, "forecast", five_past, "20")]).contains("status")
}
