// Trying a request again. A brief failure gets a few quick attempts, and a 429 is waited out.
import web
import ./backlog { Place }
import ./connections
import ./rate_limits { patience }

const max_attempts = 150

// A round of attempts goes on after a brief failure, but stops at a 429.
const attempts_per_round = 4
const max_rounds = max_attempts / attempts_per_round

pub fn send(server: web.Client, path: Url, request: web.Request) -> web.SendResult {
  claim web.Http.send.calls.size <= 150

  if not backlog.wait_until_empty() { return :canceled(none) }

  var has_spare = true
  var sent = send_round(server, path, request, edit has_spare)
  if not is_rate_limited(sent) { return sent }

  _place = backlog.join()
  deadline = Clock.monotonic() + patience
  var time_left = patience
  for refusals in 1..max_rounds {
    // Each refusal so far has ended one round.
    invariant web.Http.send.calls.size + Int(has_spare) <= refusals * attempts_per_round + 1

    if not rate_limits.wait_after(refusals, web.retry_wait(sent), time_left) { break }

    sent = send_round(server, path, request, edit has_spare)
    if not is_rate_limited(sent) { break }

    time_left = deadline - Clock.monotonic()
  }

  sent
}

// A request has one spare attempt, so that a reused connection doesn't cost it one of the others.
fn send_round(
  server: web.Client,
  path: Url,
  request: web.Request,
  edit has_spare: Bool,
) -> web.SendResult {
  claim web.Http.send.calls.size + Int(has_spare) <= attempts_per_round + Int(old has_spare)

  // On the Client, this would stretch the 48 s that a 503 may ask for, along with the timeout.
  retry = web.Retry {
    max_attempts: attempts_per_round,
    statuses: [408, 500, 502, 503, 504],
    retry_truncated: true,
  }

  var place: Place? = none
  web.with_retries(request, retry, () => {
    may_reuse = connections.may_reuse(server)
    sent = attempt(server, path, request, edit place)
    if not (has_spare and may_reuse and connections.looks_abandoned(sent)) { return sent }

    has_spare = false
    attempt(server, path, request, edit place)
  })
}

// A TLS handshake gets 25 s at most, so after a timeout the next attempt needs a shorter queue.
fn attempt(
  server: web.Client,
  path: Url,
  request: web.Request,
  edit place: Place?,
) -> web.SendResult {
  sent = connections.send(server, path, request)
  if place is none and sent is :timed_out | :not_sent(:timed_out) { place = backlog.join() }
  sent
}

// A 429 that came without readable headers doesn't count, since its Retry-After can't be obeyed.
fn is_rate_limited(sent: web.SendResult) -> Bool {
  sent is :response(response) and response.status == 429
}
