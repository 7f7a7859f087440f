// A market server and a metering server, for tests that run the whole command.
import json
import time
import server/scenarios { FakeResponse, PeerRequest, Peers }

// Each server's JSON, as a list of editions or readings for each market date.
pub shared type Servers {
  editions: Map<Text, List<Text>> = Map(),
  readings: Map<Text, List<Text>> = Map(),
  failures: Map<Text, List<FakeResponse>> = Map(),
  attempts: Map<Text, Int> = Map(),
  wrappings: Map<Text, Wrapping> = Map(),
  arrivals: Map<Text, List<Moment>> = Map(),
  limit: Limit? = none,
  counted: Map<Text, List<Moment>> = Map(),
  queue: Queue? = none,
}

// Each server allows this many requests in each period, and answers the rest with 429.
pub data Limit {
  requests: Int,
  period: Duration,
  is_sliding: Bool = false,  // The period is counted back from each request, and not by the clock.
  is_shared: Bool = false,   // The two servers pool their allowances.
  refusals: Refusals = :free,
  retry_after_s: Int? = none,
}

// What a refused request uses up.
pub type Refusals =
  | free
  | counted   // as much as any other request
  | lock_out  // the whole allowance

pub fn refusal(retry_after_s: Int?) -> FakeResponse {
  seconds = retry_after_s else return FakeResponse { status: 429 }
  FakeResponse { status: 429, headers: [("retry-after", "{seconds}")] }
}

// A failure that passes. A request outlasts any three of them.
pub table Hiccup | status: u16 {
  slow_request   | 408
  busy           | 429
  broken         | 500
  bad_gateway    | 502
  unavailable    | 503
  late           | 504
}

pub type Hiccups = List<Hiccup> where it.size <= 3

// These servers have one worker between them, who takes requests in order, even abandoned ones.
type Queue { peers: List<Text>, work_times: List<Duration>, taken: Int = 0, free_at: Moment }

// How a server sends its list: with which status, beside which fields, and how much of it.
pub data Wrapping { status: Int = 200, fields: List<Text> = [], max_items: Size? = none }

pub fn Servers.new() -> Servers { Servers {} }

pub Servers is Peers {
  fn respond(edit self, request: PeerRequest) -> FakeResponse {
    var response = @answer(request)
    response.delay_ms += @wait_in_queue(request).ms()
    response
  }
}

fn Servers.wait_in_queue(edit self, request: PeerRequest) -> Duration {
  edit queue = @queue else return 0s
  if not queue.peers.has(request.peer) { return 0s }

  work_time = queue.work_times[queue.taken % queue.work_times.size]
  queue.taken += 1
  queue.free_at = max(queue.free_at, request.at) + work_time
  queue.free_at - request.at
}

fn Servers.answer(edit self, request: PeerRequest) -> FakeResponse {
  @arrivals.get_or_insert(request.peer, []).push(request.at)
  if not @admit(request) { return refusal(@limit?.retry_after_s) }

  if @failures.get(request.peer) is some(responses) {
    address = "{request.route} {request.query}"
    attempt = @attempts.get(address) else 0
    @attempts[address] = attempt + 1
    if responses.get(attempt) is some(response) { return response }
  }

  wrapping = @wrappings.get(request.peer) else Wrapping {}
  match request.route {
    ["GET", "regions", "SA1", "prices", date] if request.peer == "market" => {
      expect request.header("authorization") is none
      listing("editions", @editions.get(date) else [], wrapping)
    }
    ["GET", "meters", "BAT1" | "BAT2", "readings"] if request.peer == "meter" => {
      if request.header("authorization") != "Bearer placeholder" {
        return FakeResponse { status: 401 }
      }

      from = time.parse(request.query["from"]) else panic("from is a timestamp")
      expect time.parse(request.query["to"]) == from + 24h
      expect "{time.time_of_day(from)}".starts_with("14:00")
      listing("readings", @readings.get("{time.date(from + 10h)}") else [], wrapping)
    }
    else => FakeResponse { status: 404 }
  }
}

fn Servers.admit(edit self, request: PeerRequest) -> Bool {
  limit = @limit else return true
  edit recent = @counted.get_or_insert(if limit.is_shared { "both" } else { request.peer }, [])
  if limit.is_sliding {
    recent.retain(at => request.at - at < limit.period)
  } else {
    recent.retain(at => at.ms() / limit.period.ms() == request.at.ms() / limit.period.ms())
  }

  allowance = limit.requests * (if limit.is_shared { 2 } else { 1 })
  has_room = recent.size < allowance
  if has_room or limit.refusals is :counted {
    recent.push(request.at)
  } else if limit.refusals is :lock_out {
    recent = List.filled(allowance, request.at)
  }

  has_room
}

fn listing(name: Str, items: [Text], wrapping: Wrapping) -> FakeResponse {
  sent = items.first_items(wrapping.max_items else items.size)
  fields: List<Text> = ["\"{name}\": [{sent.join(",")}]"] + wrapping.fields
  FakeResponse { status: wrapping.status, body: "\{{fields.join(",")}}" }
}

// What the clock shows this many minutes into a date, as YYYY-MM-DDTHH:MM:SS.
fn clock_face(date: Str, minutes: Int) -> Text {
  midnight = time.parse("{date}T00:00:00Z") else panic("that's a date")
  time.format(midnight + 1m * minutes)[..19]
}

// It has one more decimal than the program accepts, so that a test can send too many.
pub type Price = Decimal(6)

// Adds an edition, with one price for the five-minute intervals from `first` up to `end`.
pub fn Servers.publish(edit self, date: Str, status: Str, first: Int, end: Int, price: Price) {
  rows = List.filled_by(end - first, at => {
    label = clock_face(date, (first + at + 1) * 5).replace("-", "/").replace("T", " ")
    json.object().put("interval_end", label).put("price", price).finish()
  })

  edit editions = @editions.get_or_insert(date, [])
  number = editions.size + 1
  editions.push(
    json.object().put("edition", number).put("status", status).raw_list("prices", rows).finish()
  )
}

// Replaces a date's readings with these, each of which is a half hour's kWh out and in.
pub fn Servers.set_readings(edit self, date: Str, quality: Str, half_hours: [(Int, Int)]) {
  @readings[date] = []
  @add_readings(date, quality, 0, half_hours)
}

// Adds readings to a date's, from its half hour number `first` on.
pub fn Servers.add_readings(
  edit self,
  date: Str,
  quality: Str,
  first: Int,
  half_hours: [(Int, Int)],
) {
  for at, (out, into) in half_hours {
    @readings.get_or_insert(date, []).push(reading(date, quality, 30, first + at, out, into))
  }
}

fn reading(date: Str, quality: Str, minutes: Int, position: Int, out: Int, into: Int) -> Text {
  json.object()
    .put("start", "{clock_face(date, position * minutes + 30)}+10:30")
    .put("minutes", minutes)
    .put("export_kwh", out)
    .put("import_kwh", into)
    .put("quality", quality)
    .finish()
}

// Every five minutes has a final price of 100, and exports 1,000 kWh. So the day earns 28,800.00.
pub fn Servers.publish_steady_day(edit self, date: Str, first: Int = 0) {
  @publish(date, "final", first, 288, 100)
  @set_steady_readings(date, 1000, first)
}

// Replaces a date's readings with actual ones that export this many kWh every five minutes.
pub fn Servers.set_steady_readings(edit self, date: Str, out: Int, first: Int = 0) {
  @readings[date] =
    List.filled_by(288 - first, at => reading(date, "actual", 5, first + at, out, 0))
}

// Replaces a steady day's first readings with one that's this many minutes long.
pub fn Servers.replace_first_readings(
  edit self,
  date: Str,
  minutes: Int,
  out: Int,
  into: Int,
  quality: Str = "actual",
) {
  @readings[date].remove_range(0, minutes / 5)
  @readings[date].insert(0, reading(date, quality, minutes, 0, out, into))
}

// Both servers forget all that they had for a date.
pub fn Servers.withdraw(edit self, date: Str) {
  @editions[date] = []
  @readings[date] = []
}

pub fn Servers.replace_with(edit self, take other: Servers) { self = other }

// From now on, a server answers the first attempts at each address with these statuses.
pub fn Servers.fail_first(edit self, peer: Str, statuses: [u16]) {
  @answer_first(peer, statuses.map(status => FakeResponse { status }))
}

pub fn Servers.answer_first(edit self, peer: Str, responses: [FakeResponse]) {
  @failures[peer] = responses
  @attempts = Map()
}

pub fn Servers.wrap_replies(edit self, peer: Str, take wrapping: Wrapping) {
  @wrappings[peer] = wrapping
}

pub fn Servers.set_limit(edit self, limit: Limit) { @limit = limit }

// Each request takes the next of these times, which repeat.
pub fn Servers.answer_in_turn(edit self, peers: [Text], work_times: [Duration]) {
  @queue = Queue { peers, work_times, free_at: Moment.epoch() }
}

pub fn Servers.times_asked(self, peer: Str) -> List<Moment> { @arrivals.get(peer) else [] }
