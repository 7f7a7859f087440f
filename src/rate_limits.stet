// How long a request waits after a 429: for its own pause, and then for any quiet minute.
import tasks

// It's counted from a request's first 429, and outlasts limits by the second or the minute.
pub const patience = 2m

// `refusals` counts this request's 429s, and `asked` is the latest one's Retry-After. Returns false
// if it's time to give up, or the task is canceled.
pub fn wait_after(refusals: Int, asked: Duration, time_left: Duration) -> Bool {
  Quiet.count_refusal(Clock.monotonic(), asked)
  pause = pause_after(refusals, asked, time_left) else return false
  tasks.sleep(pause) is :woke and wait_out_quiet()
}

// ## A request's own pause

// The short pauses suit a limit that spaces requests out, and together just outlast one by the
// second. The long ones make a request's attempts last for two minutes.
table usual_pause(refusals: Int) -> Duration {
  1..=5 => 210ms
  6     => 2s
  else  => 4s
}

// Returns none if it's time to give up.
fn pause_after(refusals: Int, asked: Duration, time_left: Duration) -> Duration? {
  claim (result is none) == (time_left <= 0s or asked > time_left)
  claim if result is some(pause) { asked <= pause <= time_left }

  if time_left <= 0s or asked > time_left { return none }
  min(max(asked, usual_pause(refusals)), time_left)
}

// ## The quiet minute

// If refusals count toward a limit by the minute, asking again keeps it full. So when they've gone
// on for longer than a limit by the second explains, every request stays quiet for a whole minute.
const quiet_time = 61s
const quiet_after = 30s

// So few can't fill a limit of twenty, and the two minutes are better left for their Retry-After.
const harmless_refusals = 12

pub fn forget_refusals() { Quiet.reset() }

// Returns false if the task is canceled. A refusal that was on its way can make the quiet longer.
fn wait_out_quiet() -> Bool {
  loop {
    time_left = Quiet.end() - Clock.monotonic()
    if time_left <= 0s { return true }
    if tasks.sleep(time_left) is not :woke { return false }
  }
}

shared port Quiet = QuietMinute { count_refusal, end, reset }

default Quiet = QuietMinute {}

// It counts every request's refusals, from both servers, since they may share a limit.
type QuietMinute {
  refusals: Size = 0,
  since: MonotonicTime = MonotonicTime.distant_past(),  // when the first of them came
  quiet_until: MonotonicTime = MonotonicTime.distant_past(),
}
  // The quiet never outlasts anyone's two minutes.
  claim @quiet_until - @since <= patience

  // There's none until a request has been refused.
  claim @refusals > 0 or @quiet_until == MonotonicTime.distant_past()

fn QuietMinute.count_refusal(edit self, now: MonotonicTime, asked: Duration) {
  if @refusals == 0 { @since = now }
  @refusals += 1
  waited = now - @since

  // A server that asks for a minute may count it from its latest refusal of any request.
  needs_quiet = asked >= 1m or (waited >= quiet_after and @refusals > harmless_refusals)
  if needs_quiet and waited + quiet_time <= patience { @quiet_until = now + quiet_time }
}

fn QuietMinute.end(self) -> MonotonicTime { @quiet_until }

fn QuietMinute.reset(edit self) { self = QuietMinute {} }
