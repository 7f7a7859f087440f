// Sending a request once. Connections are reused, until a server shows that it abandons them.
import web

// A request may be the last of eight, two for each day that's being fetched, at a server that takes
// five seconds over each in turn.
const attempt_time = 50s

// `may_be_stale` means that it failed, and a reused connection could be to blame.
pub data Outcome { sent: web.SendResult, may_be_stale: Bool }

pub fn Outcome.has_timed_out(self) -> Bool { @sent is :timed_out | :not_sent(:timed_out) }

pub fn send(server: web.Client, path: Url, request: web.Request) -> Outcome {
  claim web.Http.send.calls.size <= 1

  reputation = Reputations.of(server.site)
  reuse: web.Reuse = if reputation is :abandons { :never } else { :always }
  network = web.Network { connect_timeout: attempt_time, reuse }

  // With no `retry`, the client itself moves to a new connection if a reused one closes in time.
  sent = web.Client { ..server, timeout: attempt_time, retry: none, network }.send(path, request)
  has_moved = sent is :response(response) and response.maybe_duplicate
  if has_moved or looks_abandoned(sent) {
    Reputations.set(server.site, :abandons)
  } else if Reputations.of(server.site) is :unknown and sent is :response(_) {
    Reputations.set(server.site, :answers)
  }

  // There's no connection to reuse until the server has answered a request.
  Outcome { may_be_stale: reputation is :answers and looks_abandoned(sent), sent }
}

// Whether this could come of a connection that the server had finished with.
fn looks_abandoned(sent: web.SendResult) -> Bool {
  match sent {
    :response(response) => response.status == 408 and response.timing.reused_connection
    :lost(_) | :timed_out | :not_sent(:peer_closed | :timed_out) => true
    else => false
  }
}

type Reputation = unknown | answers | abandons

shared port Reputations = BySite { of, set }

default Reputations = BySite {}

type BySite { known: Map<Text?, Reputation> = Map() }

fn BySite.of(self, site: web.Site) -> Reputation { @known.get(site.address_of("/")) else :unknown }

fn BySite.set(edit self, site: web.Site, reputation: Reputation) {
  @known[site.address_of("/")] = reputation
}
