// The old server, as API.md describes it.
import json
import time
import server/scenarios { FakeResponse, PeerRequest }

pub data OldMessage { id: Text, contents: List<u8>, date: Moment, is_read: Bool, version: Int }

pub data OldFolder { path: List<Text>, messages: List<OldMessage> = [] }

// Dates are listed in the time zone that's `zone` minutes east of UTC. `history` has the different
// contents that there have been, by folder id, message id and size.
pub data FakeOld {
  mailbox_id: Text = "ann",
  folders: Map<Text, OldFolder> = Map(),
  history: Map<(Text, Text, Int), List<List<u8>>> = Map(),
  has_etags: Bool = true,
  zone: Int = 0,
  state: Int = 0,
}

pub fn day(number: Int) -> Moment { Moment.epoch() + 24h * number }

// Creates a folder, or renames it.
pub fn FakeOld.put_folder(edit self, id: Str, path: [Text]) {
  @folders.get_or_insert(id, OldFolder { path: [] }).path = copy path
  @state += 1
}

// A new message gets the lowest id that's free in its folder, so ids are shared and used again.
// ETags say even less than API.md asks: at each address they start at "1" for each size, and an
// earlier one comes back along with the earlier contents.
pub fn FakeOld.add(
  edit self,
  folder_id: Str,
  contents: [u8],
  date: Moment = day(1),
  is_read: Bool = false,
) {
  @state += 1
  edit folder = @folders[folder_id]
  var number = 1
  while folder.messages.any(message => message.id == "{number}") { number += 1 }

  edit history = @history.get_or_insert((folder_id, "{number}", contents.size), [])
  history.push_unique(copy contents)
  version = 1 + (history.find_where(earlier => earlier == contents) else panic("it was just added"))
  folder.messages.push(OldMessage {
    id: "{number}",
    contents: copy contents,
    date,
    is_read,
    version,
  })
}

pub fn FakeOld.copies_of(self, contents: [u8]) -> List<OldMessage> {
  @folders.values()
    .flat_map(folder => folder.messages.filter(message => message.contents == contents))
}

// What staff can do to the mailbox. An action on something that isn't there does nothing.
pub type Action =
  | put_folder(folder: Text, path: List<Text>)
  | delete_folder(folder: Text)
  | deliver(folder: Text, contents: Text, date: Moment)
  | mark(folder: Text, contents: Text, is_read: Bool)
  | move(from: Text, contents: Text, to: Text)
  | delete(folder: Text, contents: Text)

fn FakeOld.remove(edit self, folder_id: Str, contents: Str) -> OldMessage? {
  edit folder = @folders.get(folder_id) else return none
  folder.messages.remove(
    try folder.messages.find_where(message => message.contents == contents.bytes)
  )
}

pub fn FakeOld.apply(edit self, action: Action) {
  @state += 1
  match action {
    :put_folder(id, path) => @put_folder(id, path)
    :delete_folder(id) => if @folders.size > 1 { @folders.retain((other, _) => other != id) }
    :deliver(id, contents, date) => if @folders.has(id) { @add(id, contents, date) }
    :mark(id, contents, is_read) => if edit @folders.get(id) is some(folder) {
      for edit message in folder.messages {
        if message.contents == contents.bytes { message.is_read = is_read }
      }
    }
    :move(from, contents, to) => if @folders.has(to) and @remove(from, contents) is some(message) {
      @add(to, message.contents, message.date, message.is_read)
    }
    :delete(id, contents) => _ = @remove(id, contents)
  }
}

// Pages are tiny, so that most lists have several.
const page_size = 2

pub fn pages_for(items: Int) -> Int { max(items.ceil_div(page_size), 1) }

// Answers with one page of a list.
pub fn page(items: [Text], request: PeerRequest) -> FakeResponse {
  cursor = request.query.get("after") else "at 0"
  start = min(cursor.trim_prefix("at ").to_int() else panic("a cursor was changed"), items.size)
  end = min(start + page_size, items.size)
  next = if end < items.size { `,"next":` + json.quote("at {end}") } else { "" }
  FakeResponse { body: "\{\"items\":[{items[start..end].join(",")}]{next}}" }
}

fn OldMessage.etag(self) -> Text { "\"{@version}\"" }

fn local_date(date: Moment, zone: Int) -> Text {
  sign = if zone < 0 { "-" } else { "+" }
  offset = "{sign}{(zone.abs() / 60).zero_pad(2)}:{(zone.abs() % 60).zero_pad(2)}"
  time.format(date + 1m * zone).replace("Z", offset)
}

fn OldMessage.listed(self, has_etags: Bool, zone: Int) -> Text {
  json.object()
    .put("id", @id)
    .put("size", @contents.size)
    .put("date", local_date(@date, zone))
    .put("read", @is_read)
    .put(if has_etags { "etag" } else { "unknown" }, @etag())
    .finish()
}

pub fn FakeOld.respond(self, request: PeerRequest) -> FakeResponse {
  expect request.route[0] == "GET"  // The old server is never changed.
  if request.header("authorization") != "Bearer old-token" { return FakeResponse { status: 401 } }

  missing = FakeResponse { status: 404 }
  match request.route {
    ["GET", "mailbox"] => FakeResponse {
      body: json.object().put("id", @mailbox_id).put("state", "{@state}").finish(),
    }
    ["GET", "folders"] => page(
      @folders.map((id, folder) => json.object().put("id", id).put("path", folder.path).finish()),
      request,
    )
    ["GET", "folders", folder_id, "messages"] => {
      folder = @folders.get(folder_id) else return missing
      page(folder.messages.map(message => message.listed(@has_etags, @zone)), request)
    }
    ["GET", "folders", folder_id, "messages", id] => {
      folder = @folders.get(folder_id) else return missing
      message = folder.messages.first_where(message => message.id == id) else return missing
      FakeResponse { headers: [("etag", message.etag())], binary_body: message.contents }
    }
    else => missing
  }
}
