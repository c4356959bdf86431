// What the calls to both servers have in common.
import backoff
import error
import json { Json }
import web

// `message` says what went wrong, and on which server.
pub data CallFailure { message: LogLine, is_missing: Bool = false }

// Every call is safe to repeat, since ids are ours and changes are conditional.
pub fn with_retries(api: web.Client) -> web.Client {
  statuses: List<u16> = [500, 502, 503, 504]
  retry = web.Retry {
    max_attempts: 5,
    statuses,
    first_delay: 1s,
    budget: false,  // Damaged messages would use it up, and leave other calls with one try.
    keep_last_response: true,
  }

  web.Client { ..api, timeout: 60s, retry }
}

const longest_rate_limit = 15m

// Repeats a call for as long as it gets a 429. That comes from a server that's working, so it's
// given far more time than an error is.
pub fn when_allowed<T: Owned>(call: fn() -> T fails error.Error) -> T {
  deadline = Clock.monotonic() + longest_rate_limit
  var delays = backoff.Backoff.new(max_attempts: Int.max_value(), first_delay: 1s, max_delay: 1m)
  loop {
    return call() catch e {
      is_worth_waiting = e.code == "429" and Clock.monotonic() + e.wait() < deadline
      if is_worth_waiting and delays.wait(at_least: e.wait()) { continue }
      fail e
    }
  }
}

// The time limit for sending or fetching a message, which allows for a line as slow as 10 KB/s.
pub fn transfer_time(bytes: Size) -> Duration { 60s + 1s * (bytes / 10_000) }

// `items` has no default, so that some other JSON can't pass for an empty mailbox.
data Page<T> { items: List<T>, next: Text? }

Page<T: Json> is Json

// Reads every page of a list.
pub fn list<T: Json + Owned>(api: web.Client, path: Url) -> List<T> {
  var items = List<T>(), cursors = Set<Text>(), address = path
  loop {
    Page { items: more, next } = when_allowed(() => api.get_json<Page<T>>(address))
    items.append(more)
    cursor = next else return items
    if not cursors.add(cursor) { fail error.other("the pages of a list go round in a circle") }
    address = "{path}?after={cursor}"
  }
}
