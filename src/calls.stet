// What the calls to both servers have in common.
import error
import gzip
import json { Json }
import web
import ./line
import ./retries

// `message` says what went wrong, and on which server.
pub data CallFailure { message: LogLine, is_missing: Bool = false }

const max_page_bytes = 16 << 20

// `name` is "old" or "new". `api` is private, so that no call can get past the waits.
pub type Server { name: Text, api: web.Client }

pub fn Server.new(take name: Text, take api: web.Client) -> Server { Server { name, api } }

// Every call is safe to repeat, since ids are ours and changes are conditional. A wait holds
// whatever the query, since true copies are uploaded with different ones.
fn Server.call(self, method: Str, path: Url) -> retries.Call {
  (address, _) = (@api.site.address_of(path) else "").cut('?')
  retries.Call(@name, "{method} {address}")
}

pub fn Server.write(self, path: Url, request: web.Request) {
  size = request.body.data().size
  untimed = web.Request { ..request, truncate_body: true }
  _ = @call(request.method, path).make(untimed, line.time_for(size), () => {
    // Each try gets its own limit, by the number of uploads that may share the line by then.
    @api.send(path, web.Request { ..untimed, timeout: line.time_to_send(size) })
  })
}

// What a GET is for. Only a message's size is known beforehand.
pub type Expected = message(size: Size) | json

pub fn Server.get(self, path: Url, expected: Expected) -> web.Response {
  claim never uses network except [web.Client.open, web.Call.next, web.Http.close]
  claim before web.Client.open(_, _, request, _) { request.method == "GET" }

  time_alone = match expected {
    :message(size) => line.time_for(size)
    :json => line.grace
  }

  var request = web.Request { timeout: time_alone, truncate_body: true }
  match expected {
    :message(size) => request.max_body = size + 1
    :json => {
      request.max_body = max_page_bytes
      request.headers = [("accept", "application/json"), ("accept-encoding", "gzip")]
      request.allow_close_delimited = true  // JSON that was cut off doesn't parse.
    }
  }

  @call("GET", path).make(request, time_alone, () => {
    @receive(path, request, time_alone) catch unsuccessful { unsuccessful }
  })
}

// Reads the body as it arrives, so as to tell a slow line from a stall.
fn Server.receive(self, path: Url, request: web.Request, time_alone: Duration) -> web.SendResult {
  var pace = line.Pace(time_alone, Clock.monotonic())
  var opened = @api.open(path, request), body = List<u8>(), piece = List<u8>()
  while opened.next(edit piece, idle_timeout: pace.time_left(Clock.monotonic())) {
    body.extend(piece)
    pace.add(piece.size, Clock.monotonic())
  }

  :response(web.Response { ..opened.response, body })
}

pub fn Server.get_json<T: Json + Owned>(self, path: Url) -> T {
  var response = @get(path, :json)

  // The client could do this, but it would drop the Retry-After of an error page with bad gzip.
  if response.body.starts_with([0x1f, 0x8b]) {
    response.body = gzip.decompress(response.body, max_output: max_page_bytes) catch e {
      fail error.other("its gzip can't be read: {e}")
    }
  }

  response.parse_json<T>()
}

// `items` has no default, so that some other JSON can't pass for an empty mailbox.
data Page<T> { items: List<T>, next: Text? }

Page<T: Json> is Json

// Reads every page of a list.
pub fn Server.list<T: Json + Owned>(self, path: Url) -> List<T> {
  var items = List<T>(), cursors = Set<Text>(), address = path
  loop {
    Page { items: more, next } = @get_json<Page<T>>(address)
    items.append(more)
    cursor = next else return items
    if not cursors.add(cursor) { fail error.other("the pages of a list go round in a circle") }
    address = "{path}?after={cursor}"
  }
}
