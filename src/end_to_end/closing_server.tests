// The fake servers at one address, on connections that only ever answer their first request. A
// scene's own peers can't do that, since they say that they'll close each one.
import net
import streams
import tasks
import server/scenarios { PeerRequest, Peers }

pub const variables = "MARKET_URL=http://127.0.0.1:9000 METER_URL=http://127.0.0.1:9000"

// When a connection is closed after its reply, and whether a 408 is written first.
pub data Closing { after: Duration, sends_408: Bool = false }

pub fn serve(closing: Closing) {
  listener = net.listen("127.0.0.1", 9000) catch _ { panic("the port is free") }
  tasks.workers(
    max_tasks: 1000,
    () => listener.next_client(),
    connection => answer_once(connection, closing) catch _ {},  // The client may hang up first.
  )
}

fn answer_once(connection: net.Conn, closing: Closing) {
  var lines = streams.LineReader.new(4096), head = List<Text>()
  while connection.next_line(edit lines) and not lines.line().is_empty() {
    head.push(lines.line().utf8_lossy())
  }

  response = Peers.respond(request_in(head) else return)
  start = "HTTP/1.1 {response.status} Status\r\ncontent-length: {response.body.size}"
  connection.add("{start}\r\n\r\n{response.body}")

  _ = tasks.sleep(closing.after)
  if closing.sends_408 {
    connection.add("HTTP/1.1 408 Timeout\r\ncontent-length: 0\r\n\r\n")
  }
}

fn request_in(head: [Text]) -> PeerRequest? {
  (path, query) = (try (try head.first()).words().get(1)).cut('?')
  var fields = Map<Text, Text>()
  for field in (query else "").split('&') {
    if field.cut('=') is (name, some(value)) { fields[name] = value.replace("%3A", ":") }
  }

  PeerRequest {
    peer: if path.starts_with("/meters/") { "meter" } else { "market" },
    route: "GET{path}".split('/').map(part => Text(part)),
    query: fields,
    header_text: head.join("\r\n"),
    body: "",
    at: Clock.now(),
  }
}
