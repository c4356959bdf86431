// The new server, as API.md describes it. It refuses any message that says "huge" or "virus".
import json
import time
import unicode
import server/scenarios { FakeResponse, PeerRequest }
import ./fake_old { page }

// `date` is kept as it was written.
pub data NewMessage {
  contents: List<u8>,
  labels: List<Text>,
  date: Text,
  is_read: Bool,
  version: Int,
}

// Unlike time.parse, this takes a date that's outside the years 0 to 9999 by UTC.
fn parse_date(date: Str) -> Moment? {
  if date.ends_with("Z") { return time.parse(date) }
  offset = date.last_bytes(6)
  east = Moment.epoch() - try time.parse("1970-01-01T00:00:00{offset}")
  (try time.parse("{date.trim_suffix(offset)}Z")) - east
}

pub fn NewMessage.moment(self) -> Moment { parse_date(@date) else panic("it was checked") }

// `labels` has each label's name by its id, and `writes` counts the calls that changed something.
pub data FakeNew {
  labels: Map<Text, Text> = Map(),
  messages: Map<Text, NewMessage> = Map(),
  writes: Int = 0,
}

// A sorted line for each message.
pub fn FakeNew.summary(self) -> List<Text> {
  lines = @messages.map((_, message) => {
    days = (message.moment() - Moment.epoch()).seconds() / 86_400
    mark = if message.is_read { "read" } else { "unread" }
    names = message.labels.map(label => @labels[label]).sorted().join(" + ")
    "{message.contents.utf8_lossy()}: day {days}, {mark}, {names}"
  })

  lines.sorted()
}

// What someone else can do on the new server. An edit of mail that isn't there does nothing.
// - `star` gives a message a label of their own.
// - `write` adds a message, under the label that has this name if there is one.
pub type Edit =
  | star(contents: Text)
  | delete(contents: Text)
  | write(contents: Text, label_name: Text, date: Text)
  | delete_label(name: Text)

fn FakeNew.labels_named(self, name: Str) -> List<Text> {
  @labels.keys().filter(label => @labels[label] == name)
}

pub fn FakeNew.apply(edit self, action: Edit) {
  @writes += 1
  match action {
    :star(contents) => for id in @messages.keys() {
      edit message = @messages[id]
      if message.contents != contents.bytes { continue }
      @labels["starred"] = "Starred"
      message.labels.push_unique("starred")
      message.version = @writes
    }
    :delete(contents) => @messages.retain((_, message) => message.contents != contents.bytes)
    :write(contents, label_name, date) => @messages["written-{@writes}"] = NewMessage {
      contents: copy contents.bytes,
      labels: @labels_named(label_name),
      date,
      is_read: false,
      version: @writes,
    }
    :delete_label(name) => for label in @labels_named(name) { _ = @delete_label(label) }
  }
}

fn status(code: Int) -> FakeResponse { FakeResponse { status: code } }

fn NewMessage.etag(self) -> Text { "\"{@version}\"" }

fn NewMessage.listed(self, id: Str) -> Text {
  json.object()
    .put("id", id)
    .put("etag", @etag())
    .put("labels", @labels)
    .put("date", @date)
    .put("read", @is_read)
    .finish()
}

// What's left of a name without its case or the encoding of its accents. The program's own key is
// coarser, since it also drops a no-break space at either end.
fn spelling(name: Str) -> Text { unicode.nfc(unicode.fold_full(unicode.nfd(name))) }

fn FakeNew.put_label(edit self, id: Text, name: Text) -> FakeResponse {
  expect name.size <= 200 and not name.bytes.any(c => c < 32 or c == 127 or `\"*%^`.has(c))
  expect name.split('/').all(level => level != "" and level.trim() == level)
  if @labels.any((other, taken) => other != id and spelling(taken) == spelling(name)) {
    return status(409)
  }

  @labels[id] = name
  @writes += 1
  status(200)
}

fn FakeNew.put_message(edit self, id: Text, request: PeerRequest) -> FakeResponse {
  expect request.header("if-none-match") == "*"
  expect parse_date(request.query["date"]) is not none
  if @messages.has(id) { return status(412) }
  label = request.query["label"]
  if not @labels.has(label) { return status(409) }
  if request.body.contains("huge") { return status(413) }
  if request.body.contains("virus") { return status(422) }

  @writes += 1
  @messages[id] = NewMessage {
    contents: request.binary_body else copy request.body.bytes,
    labels: [label],
    date: request.query["date"],
    is_read: request.query["read"] == "true",
    version: @writes,
  }

  status(201)
}

data Patch is json.Json { labels: List<Text>, date: Text, read: Bool }

fn FakeNew.patch_message(edit self, id: Text, request: PeerRequest) -> FakeResponse {
  edit message = @messages.get(id) else return status(404)
  if request.header("if-match") != message.etag() { return status(412) }
  patch = json.try_decode<Patch>(request.body) else panic("not a patch")
  expect parse_date(patch.date) is not none
  if not patch.labels.all(label => @labels.has(label)) { return status(409) }

  @writes += 1
  message = NewMessage {
    ..message,
    labels: patch.labels,
    date: patch.date,
    is_read: patch.read,
    version: @writes,
  }

  status(200)
}

fn FakeNew.delete_message(edit self, id: Text, request: PeerRequest) -> FakeResponse {
  message = @messages.get(id) else return status(404)
  if request.header("if-match") != message.etag() { return status(412) }
  @messages.retain((other, _) => other != id)
  @writes += 1
  status(204)
}

fn FakeNew.delete_label(edit self, id: Text) -> FakeResponse {
  if @labels.swap_remove(id) is none { return status(404) }
  @writes += 1
  for message_id in @messages.keys() {
    edit message = @messages[message_id]
    if message.labels.has(id) { message.version = @writes }
    message.labels.retain(label => label != id)
  }

  status(204)
}

pub fn FakeNew.respond(edit self, request: PeerRequest) -> FakeResponse {
  if request.header("authorization") != "Bearer new-token" { return status(401) }
  match request.route {
    ["GET", "labels"] => page(
      @labels.map((id, name) => json.object().put("id", id).put("name", name).finish()),
      request,
    )
    ["PUT", "labels", id] => @put_label(id, request.text_at("name"))
    ["GET", "messages"] => page(@messages.map((id, message) => message.listed(id)), request)
    ["PUT", "messages", id] => @put_message(id, request)
    ["PATCH", "messages", id] => @patch_message(id, request)
    ["DELETE", "messages", id] => @delete_message(id, request)
    ["DELETE", "labels", id] => @delete_label(id)
    else => status(404)
  }
}
