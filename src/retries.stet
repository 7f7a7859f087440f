// Trying a request again. The HTTP client handles brief failures, and a 429 is waited out here.
import tasks
import web

// It's counted from a request's first 429, and outlasts limits by the second or the minute.
const patience = 2m

const max_attempts = 150

// A round is one call of the client, which goes on after a brief failure, but stops at a 429.
const attempts_per_round = 4
const max_rounds = max_attempts / attempts_per_round

// The short pauses suit a limit that spaces requests out, and together just outlast one by the
// second. The long ones make the rounds last for two minutes.
table usual_pause(refusals: Int) -> Duration {
  1..=5 => 210ms
  6     => 2s
  else  => 4s
}

pub fn send(server: web.Client, path: Url, request: web.Request) -> web.SendResult {
  claim web.Http.send.calls.size <= 150

  // A budget of retries would run out partway through a long report. The servers don't need its
  // protection, since few days are fetched at once and the first request to give up ends the run.
  retry = web.Retry {
    max_attempts: attempts_per_round,
    statuses: [408, 500, 502, 503, 504],
    budget: false,
  }

  client = web.Client { ..server, retry }

  if not backlog_shrank.wait_until(() => Backlog.is_empty()) { return :canceled(none) }

  var sent = client.send(path, request)
  if not is_rate_limited(sent) { return sent }

  _place = Backlog.join()
  deadline = Clock.monotonic() + patience
  var time_left = patience
  for refusals in 1..max_rounds {
    // Each refusal so far has ended one round.
    invariant web.Http.send.calls.size <= refusals * attempts_per_round

    pause = pause_after(refusals, web.retry_wait(sent), time_left) else break
    if tasks.sleep(pause) is not :woke { break }

    sent = client.send(path, request)
    if not is_rate_limited(sent) { break }

    time_left = deadline - Clock.monotonic()
  }

  sent
}

// A 429 that came without readable headers doesn't count, since its Retry-After can't be obeyed.
fn is_rate_limited(sent: web.SendResult) -> Bool {
  sent is :response(response) and response.status == 429
}

// Returns none if it's time to give up. `asked` is the wait that the server's Retry-After asks for.
fn pause_after(refusals: Int, asked: Duration, time_left: Duration) -> Duration? {
  claim (result is none) == (time_left <= 0s or asked > time_left)
  claim if result is some(pause) { asked <= pause <= time_left }

  if time_left <= 0s or asked > time_left { return none }
  min(max(asked, usual_pause(refusals)), time_left)
}

// The requests that are waiting out a 429. New ones wait until it's empty, or they could use up
// each period's allowance while an older one sleeps, until that runs out of time. It covers both
// servers, since they may share a limit.
shared port Backlog = Waiting { join, leave, is_empty }

default Backlog = Waiting {}

const backlog_shrank = tasks.Notify.new()

type Waiting { count: Int = 0 }
unique type Place {} cleanup Backlog.leave()

fn Waiting.join(edit self) -> Place {
  @count += 1
  Place {}
}

fn Waiting.leave(edit self) {
  @count -= 1
  backlog_shrank.wake_all()
}

fn Waiting.is_empty(self) -> Bool { @count == 0 }
