// The requests that are waiting out a 429, or have timed out. New ones wait until there are none,
// or they could keep taking an older one's allowance or its turn, until that runs out of time. It
// covers both servers, since they may share a limit or a queue.
import tasks
import ./rate_limits

// A request is in the backlog until it drops this.
pub unique type Place {} cleanup leave()

pub fn join() -> Place { Backlog.add() }

// Returns false if the task is canceled.
pub fn wait_until_empty() -> Bool { backlog_shrank.wait_until(() => Backlog.is_empty()) }

fn leave() {
  Backlog.remove()

  // No refused request is left, so the next 429 has its own two minutes, and is counted afresh.
  if Backlog.is_empty() { rate_limits.forget_refusals() }
}

shared port Backlog = Places { add, remove, is_empty }

default Backlog = Places {}

const backlog_shrank = tasks.Notify.new()

type Places { count: Int = 0 }

fn Places.add(edit self) -> Place {
  @count += 1
  Place {}
}

fn Places.remove(edit self) {
  @count -= 1
  backlog_shrank.wake_all()
}

fn Places.is_empty(self) -> Bool { @count == 0 }
