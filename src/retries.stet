// Trying a request again. A brief failure gets a few quick attempts, and a 429 is waited out.
import tasks
import web
import ./connections

// It's counted from a request's first 429, and outlasts limits by the second or the minute.
const patience = 2m

const max_attempts = 150

// A round of attempts goes on after a brief failure, but stops at a 429.
const attempts_per_round = 4
const max_rounds = max_attempts / attempts_per_round

// The short pauses suit a limit that spaces requests out, and together just outlast one by the
// second. The long ones make the rounds last for two minutes.
table usual_pause(refusals: Int) -> Duration {
  1..=5 => 210ms
  6     => 2s
  else  => 4s
}

// If refusals count toward a limit by the minute, asking again keeps it full. So when they've gone
// on for longer than a limit by the second explains, every request stays quiet for a whole minute.
const quiet_time = 61s
const quiet_after = 30s

// So few can't fill a limit of twenty, and the two minutes are better left for their Retry-After.
const harmless_refusals = 12

pub fn send(server: web.Client, path: Url, request: web.Request) -> web.SendResult {
  claim web.Http.send.calls.size <= 150

  if not backlog_shrank.wait_until(() => Backlog.is_empty()) { return :canceled(none) }

  var has_spare = true
  var sent = send_round(server, path, request, edit has_spare)
  if not is_rate_limited(sent) { return sent }

  _place = Backlog.join()
  deadline = Clock.monotonic() + patience
  var time_left = patience
  for refusals in 1..max_rounds {
    // Each refusal so far has ended one round.
    invariant web.Http.send.calls.size + Int(has_spare) <= refusals * attempts_per_round + 1

    asked = web.retry_wait(sent)
    Backlog.count_refusal(Clock.monotonic(), asked)
    pause = pause_after(refusals, asked, time_left) else break
    if tasks.sleep(pause) is not :woke or not wait_out_quiet() { break }

    sent = send_round(server, path, request, edit has_spare)
    if not is_rate_limited(sent) { break }

    time_left = deadline - Clock.monotonic()
  }

  sent
}

// A request has one spare attempt, so that a reused connection doesn't cost it one of the others.
fn send_round(
  server: web.Client,
  path: Url,
  request: web.Request,
  edit has_spare: Bool,
) -> web.SendResult {
  claim web.Http.send.calls.size + Int(has_spare) <= attempts_per_round + Int(old has_spare)

  // On the Client, this would stretch the 48 s that a 503 may ask for, along with the timeout.
  retry = web.Retry {
    max_attempts: attempts_per_round,
    statuses: [408, 500, 502, 503, 504],
    retry_truncated: true,
  }

  var place: Place? = none
  web.with_retries(request, retry, () => {
    may_reuse = connections.may_reuse(server)
    sent = attempt(server, path, request, edit place)
    if not (has_spare and may_reuse and connections.looks_abandoned(sent)) { return sent }

    has_spare = false
    attempt(server, path, request, edit place)
  })
}

// A TLS handshake gets 25 s at most, so after a timeout the next attempt needs a shorter queue.
fn attempt(
  server: web.Client,
  path: Url,
  request: web.Request,
  edit place: Place?,
) -> web.SendResult {
  sent = connections.send(server, path, request)
  if place is none and sent is :timed_out | :not_sent(:timed_out) { place = Backlog.join() }
  sent
}

// A 429 that came without readable headers doesn't count, since its Retry-After can't be obeyed.
fn is_rate_limited(sent: web.SendResult) -> Bool {
  sent is :response(response) and response.status == 429
}

// Returns none if it's time to give up. `asked` is the wait that the server's Retry-After asks for.
fn pause_after(refusals: Int, asked: Duration, time_left: Duration) -> Duration? {
  claim (result is none) == (time_left <= 0s or asked > time_left)
  claim if result is some(pause) { asked <= pause <= time_left }

  if time_left <= 0s or asked > time_left { return none }
  min(max(asked, usual_pause(refusals)), time_left)
}

// Returns false if the task is canceled. A refusal that was on its way can make the quiet longer.
fn wait_out_quiet() -> Bool {
  loop {
    time_left = Backlog.quiet_end() - Clock.monotonic()
    if time_left <= 0s { return true }
    if tasks.sleep(time_left) is not :woke { return false }
  }
}

// The requests that are waiting out a 429, or have timed out. New ones wait until it's empty, or
// they could keep taking an older one's allowance or its turn, until that runs out of time. It
// covers both servers, since they may share a limit or a queue.
shared port Backlog = Waiting { join, leave, is_empty, count_refusal, quiet_end }

default Backlog = Waiting {}

const backlog_shrank = tasks.Notify.new()

type Waiting {
  count: Int = 0,
  since: MonotonicTime = MonotonicTime.distant_past(),  // when the first of them was refused
  refusals: Int = 0,
  quiet_until: MonotonicTime = MonotonicTime.distant_past(),
}
  // The quiet never outlasts anyone's two minutes.
  claim @quiet_until - @since <= patience

unique type Place {} cleanup Backlog.leave()

fn Waiting.join(edit self) -> Place {
  if @count == 0 { @refusals = 0 }
  @count += 1
  Place {}
}

fn Waiting.leave(edit self) {
  @count -= 1
  backlog_shrank.wake_all()
}

fn Waiting.is_empty(self) -> Bool { @count == 0 }

fn Waiting.count_refusal(edit self, now: MonotonicTime, asked: Duration) {
  if @refusals == 0 { self = Waiting { count: @count, since: now } }
  @refusals += 1
  waited = now - @since

  // A server that asks for a minute may count it from its latest refusal of any request.
  needs_quiet = asked >= 1m or (waited >= quiet_after and @refusals > harmless_refusals)
  if needs_quiet and waited + quiet_time <= patience { @quiet_until = now + quiet_time }
}

fn Waiting.quiet_end(self) -> MonotonicTime { @quiet_until }
