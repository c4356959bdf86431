// What the calls to both servers have in common.
import backoff
import error
import gzip
import json { Json }
import tasks
import web
import ./line

// `message` says what went wrong, and on which server.
pub data CallFailure { message: LogLine, is_missing: Bool = false }

// A server has asked for more of a wait than one call may have. This isn't a CallFailure, since
// nothing may handle it by making another call.
pub data LongWait { server: Text, asked: Duration }

LongWait is Shown {
  fn text(self) -> LogLine {
    wait: LogLine = "a call on the {@server} server asked for a wait of {@asked.seconds()} seconds"
    "{wait}, and would have waited 15 minutes or more in all, so run it again later"
  }
}

const longest_wait = 15m
const max_page_bytes = 16 << 20

// When each call that was told to wait may be made again. Another task or a later pass may make the
// same call, so they all share this.
shared port Waits = WaitList { add, left }

type WaitList { ends: Map<Text, MonotonicTime> = Map() }

default Waits = WaitList {}

fn WaitList.add(edit self, key: Text, end: MonotonicTime) {
  edit latest = @ends.get_or_insert(key, end)
  latest = max(latest, end)
}

fn WaitList.left(self, key: Text, now: MonotonicTime) -> Duration {
  (@ends.get(key) else now) - now
}

// `name` is "old" or "new". `api` is private, so that no call can get past the waits.
pub type Server { name: Text, api: web.Client }

pub fn Server.new(take name: Text, take api: web.Client) -> Server { Server { name, api } }

fn wait_asked_by(sent: web.SendResult) -> Duration? {
  :response(response) = sent else return none
  if response.status is not 429 | 503 { return none }
  response.retry_after(Clock.now(), limit: forever)
}

// Sends a call once any wait for it is up, and again for as long as it gets a 429. That comes from
// a server that's working, so it doesn't use up a try. `waited` is the call's total so far.
fn Server.when_allowed(
  self,
  key: Text,
  edit waited: Duration,
  send: fn() -> web.SendResult,
) -> web.SendResult {
  var delays = backoff.Backoff.new(first_delay: 1s, max_delay: 1m)
  loop {
    left = Waits.left(key, Clock.monotonic())
    if left > 0s {
      if tasks.sleep(left) is not :woke { return :canceled(none) }
      continue
    }

    sent = send()
    asked = wait_asked_by(sent)
    if asked is some(wait) {
      waited += wait
      if waited >= longest_wait { fail LongWait { server: @name, asked: wait } }
      Waits.add(key, Clock.monotonic() + wait)
    }

    // If with_retries saw a long Retry-After, it would give up.
    if sent.status() == 503 { return :response(web.Response { status: 503 }) }
    if sent.status() != 429 or waited >= longest_wait { return sent }

    delay = delays.next_delay()
    waited += max(delay - (asked else 0s), 0s)
    if tasks.sleep(delay) is not :woke { return :canceled(none) }
  }
}

// Every call is safe to repeat, since ids are ours and changes are conditional. `send` makes one
// attempt at `call`, which has to set `truncate_body`, or an error page could hide its Retry-After.
fn Server.with_retries(
  self,
  path: Url,
  call: web.Request,
  send: fn() -> web.SendResult,
) -> web.Response {
  require call.truncate_body

  // True copies are uploaded with different queries.
  (address, _) = (@api.site.address_of(path) else "").cut('?')
  key = "{call.method} {address}"
  retry = web.Retry {
    max_attempts: 5,
    statuses: [500, 502, 503, 504],
    first_delay: 1s,
    retry_truncated: true,
    keep_last_response: true,
  }

  // A Client's own retries won't do, since damaged messages would use up their budget.
  var waited = 0s, long_wait: LongWait? = none
  sent = web.with_retries(call, retry, () => @when_allowed(key, edit waited, send) catch e {
    long_wait = e
    :canceled(none)
  })

  if long_wait is some(e) { fail e }
  sent.require_success(call)
}

pub fn Server.write(self, path: Url, request: web.Request) {
  size = request.body.data().size
  call = web.Request { ..request, timeout: line.time_for(size), truncate_body: true }
  _ = @with_retries(path, call, () => {
    @api.send(path, web.Request { ..call, timeout: line.time_to_send(size) })
  })
}

// `size` is the size of the message at `path`, or none if it's JSON.
pub fn Server.get(self, path: Url, size: Size?) -> web.Response {
  claim never uses network except [web.Client.open, web.Call.next, web.Http.close]
  claim before web.Client.open(_, _, call, _) { call.method == "GET" }

  var call = web.Request { timeout: line.time_for(size else 0), truncate_body: true }
  if size is some(bytes) {
    call.max_body = bytes + 1
  } else {
    call.max_body = max_page_bytes
    call.headers = [("accept", "application/json"), ("accept-encoding", "gzip")]
    call.allow_close_delimited = true  // JSON that was cut off doesn't parse.
  }

  @with_retries(path, call, () => @receive(path, call, size else 0) catch failure { failure })
}

// Reads the body as it arrives, so as to tell a slow line from a stall.
fn Server.receive(self, path: Url, call: web.Request, size: Size) -> web.SendResult {
  var pace = line.Pace(size, Clock.monotonic())
  var opened = @api.open(path, call), body = List<u8>(), piece = List<u8>()
  while opened.next(edit piece, idle_timeout: pace.time_left(Clock.monotonic())) {
    body.extend(piece)
    pace.add(piece.size, Clock.monotonic())
  }

  :response(web.Response { ..opened.response, body })
}

pub fn Server.get_json<T: Json + Owned>(self, path: Url) -> T {
  var response = @get(path, none)

  // The client could do this, but it would drop the Retry-After of an error page with bad gzip.
  if response.body.starts_with([0x1f, 0x8b]) {
    response.body = gzip.decompress(response.body, max_output: max_page_bytes) catch e {
      fail error.other("its gzip can't be read: {e}")
    }
  }

  response.parse_json<T>()
}

// `items` has no default, so that some other JSON can't pass for an empty mailbox.
data Page<T> { items: List<T>, next: Text? }

Page<T: Json> is Json

// Reads every page of a list.
pub fn Server.list<T: Json + Owned>(self, path: Url) -> List<T> {
  var items = List<T>(), cursors = Set<Text>(), address = path
  loop {
    Page { items: more, next } = @get_json<Page<T>>(address)
    items.append(more)
    cursor = next else return items
    if not cursors.add(cursor) { fail error.other("the pages of a list go round in a circle") }
    address = "{path}?after={cursor}"
  }
}
