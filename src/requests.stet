// What's common to asking either server for a day.
import error
import json { Json, RawJson }
import system
import web
import ./retries

const json_request = web.Request {
  headers: [("accept", "application/json")],
  decompress: true,
  allow_close_delimited: true,  // An object that was cut short doesn't parse.
  truncate_body: true,          // Otherwise a 429 whose body breaks off would lose its Retry-After.
}

// Whatever a reply leaves out reads as withdrawn, so one that says it's incomplete is refused.
pub fn get_whole<T: Json + Owned>(server: web.Client, path: Url) -> T {
  sent = retries.send(server, path, json_request)

  // The library's own message for this names an option that a user can't set.
  if sent.status() is some(status) and status is 301 | 302 | 303 | 307 | 308 {
    fail error.other("the reply is a redirect ({status}), which isn't followed")
  }

  response = sent.require_success(json_request)
  check_whole(response)
  response.parse_json<T>()
}

// The fields in which a reply can say that it's incomplete.
data Caveats is Json { error: RawJson?, next: RawJson? }

// The most of a server's own error that a message repeats.
const max_excerpt_bytes = 200

fn check_whole(response: web.Response) {
  if response.status != 200 {
    fail error.other("the reply's status is {response.status}, not 200")
  }

  if response.truncated { fail error.other("the response was too large") }

  caveats = response.parse_json<Caveats>()
  if caveats.error is some(problem) and problem.text() != "null" {
    excerpt = problem.text().first_bytes(max_excerpt_bytes)
    fail error.other(system.unquoted_line("the reply has an error: {excerpt}"))
  }

  if caveats.next is some(page) and page.text() != "null" {
    fail error.other("the reply is incomplete, since it has a next page")
  }
}
