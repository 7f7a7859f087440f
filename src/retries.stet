// Trying a request again. It's sent in rounds. A round gives a brief failure a few quick attempts,
// but stops at a 429, which is waited out before the next round.
import web
import ./backlog
import ./connections
import ./rate_limits { patience }

const max_attempts = 150
const attempts_per_round = 4
const max_rounds = max_attempts / attempts_per_round

// The most that a round's failures, such as 503s, may ask it to wait in all.
const max_asked_wait = 48s

// The longest pause between a round's attempts, unless the server asks for more.
const max_backoff = 2s

// A request, through all of its rounds. It has one spare attempt, so that a connection which the
// server had finished with doesn't cost it one of the others.
type Call {
  server: read web.Client,
  path: read Url,
  request: read web.Request,
  has_spare: Bool = true,
  timeout_place: backlog.Place? = none,  // held from a timeout until its round ends
}

pub fn send(server: web.Client, path: Url, request: web.Request) -> web.SendResult {
  claim web.Http.send.calls.size <= 150

  if not backlog.wait_until_empty() { return :canceled(none) }

  var call = Call { server, path, request }
  var sent = call.send_round()
  if not is_rate_limited(sent) { return sent }

  _place = backlog.join()
  deadline = Clock.monotonic() + patience
  var time_left = patience
  for refusals in 1..max_rounds {
    // Each refusal so far has ended one round.
    invariant web.Http.send.calls.size + Int(call.has_spare) <= refusals * attempts_per_round + 1

    if not rate_limits.wait_after(refusals, web.retry_wait(sent), time_left) { break }

    sent = call.send_round()
    if not is_rate_limited(sent) { break }

    time_left = deadline - Clock.monotonic()
  }

  sent
}

fn Call.send_round(edit self) -> web.SendResult {
  claim web.Http.send.calls.size + Int(@has_spare) <= attempts_per_round + Int(old @has_spare)

  retry = web.Retry {
    max_attempts: attempts_per_round,
    statuses: [408, 500, 502, 503, 504],
    max_delay: max_backoff,
    retry_truncated: true,
  }

  // The library has no setting for `max_asked_wait`. For each attempt, it allows `max_delay` plus
  // the timeout of the request that it's shown. The timeout that's really used is in `connections`.
  timeout = max_asked_wait / attempts_per_round - max_backoff
  sent = web.with_retries(web.Request { ..@request, timeout }, retry, () => @attempt())
  @timeout_place = none
  sent
}

// Sends the request once, and then once more if that calls for the spare.
fn Call.attempt(edit self) -> web.SendResult {
  claim web.Http.send.calls.size + Int(@has_spare) <= 1 + Int(old @has_spare)

  loop {
    invariant web.Http.send.calls.size + Int(@has_spare) <= Int(old @has_spare)

    outcome = connections.send(@server, @path, @request)

    // A TLS handshake gets 25 s at most, so after a timeout the next attempt needs a shorter queue.
    if outcome.has_timed_out() and @timeout_place is none { @timeout_place = backlog.join() }

    if not (outcome.may_be_stale and @has_spare) { return outcome.sent }
    @has_spare = false
  }
}

// A 429 that came without readable headers doesn't count, since its Retry-After can't be obeyed.
fn is_rate_limited(sent: web.SendResult) -> Bool {
  sent is :response(response) and response.status == 429
}
