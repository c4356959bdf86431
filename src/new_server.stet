// The server with labels (see API.md).
import error
import json { Json }
import web
import ./calls { CallFailure, Server }
import ./dates
import ./label_names { Name }
import ./mail { Filing, Found }

pub type NewServer { api: Server }

// The messages on the server at one time. The Maps are by message id.
pub type Listing {
  pub readonly filings: Map<Text, Filing>,
  etags: Map<Text, Text>,
  written_dates: Map<Text, Text>,
}

data Label is Json { id: Text, name: Text }
data LabelBody is Json { name: Text }

data Message { id: Text, etag: Text, labels: Set<Text>, date: dates.Written, is_read: Bool }
Message is Json { is_read as "read" }

data Patch { labels: Set<Text>, date: Text, is_read: Bool }
Patch is Json { is_read as "read" }

fn explain(action: LogLine, e: error.Error) -> CallFailure {
  CallFailure { message: "can't {action} on the new server: {e}" }
}

pub fn from_env() -> NewServer {
  NewServer { api: Server("new", web.from_env(url: "NEW_URL", bearer: "NEW_TOKEN")) }
}

// Returns each label's name, by its id.
pub fn NewServer.labels(self) -> Map<Text, Text> {
  labels = @api.list<Label>("/labels") catch error.Error(e) { fail explain("list the labels", e) }
  Map.of(labels, label => (label.id, label.name))
}

pub fn NewServer.put_label(self, id: Str, name: Name) {
  call = web.Request { method: "PUT", body: :json(json.encode(LabelBody { name })) }
  @api.write("/labels/{id}", call) catch error.Error(e) { fail explain("name a label {name}", e) }
}

pub fn NewServer.delete_label(self, id: Str) {
  @api.write("/labels/{id}", web.Request { method: "DELETE" }) catch error.Error(e) {
    if e.code == "404" { return }
    fail explain("delete label {id}", e)
  }
}

pub fn NewServer.messages(self) -> Listing {
  messages = @api.list<Message>("/messages") catch error.Error(e) {
    fail explain("list the messages", e)
  }

  var filings = Map<Text, Filing>(), etags = Map<Text, Text>(), written_dates = Map<Text, Text>()
  for Message { id, etag, labels, date, is_read } in take messages {
    filings[id] = Filing { labels, date: date.moment, is_read }
    etags[id] = etag
    written_dates[id] = date.text
  }

  Listing { filings, etags, written_dates }
}

// Fails unless the trouble is this one message's, which shouldn't hold up the rest.
fn NewServer.fail_if_unusable(self, action: LogLine, failure: error.Error) {
  is_busy_or_full = failure.code == "429" or failure.code == "507"
  if is_busy_or_full { fail explain(action, failure) }
  _ = @api.list<Label>("/labels") catch error.Error(_) { fail explain(action, failure) }
}

pub type Upload = stored | refused(LogLine)

// Stores a message as this copy is filed, unless it's there already.
pub fn NewServer.upload(self, found: Found, contents: [u8]) -> Upload {
  call = web.Request {
    method: "PUT",
    headers: [("if-none-match", "*")],
    body: :bytes("message/rfc822", contents),
  }

  date = dates.format(found.date)
  path: Url = "/messages/{found.message_id}?label={found.label}&date={date}&read={found.is_read}"
  @api.write(path, call) catch error.Error(e) {
    if e.code == "412" { return :stored }
    if e.code == "413" { return :refused("it's too large") }
    if e.code == "422" { return :refused("it doesn't accept the contents") }
    @fail_if_unusable("store a message", e)
    return :refused("{e}")
  }

  :stored
}

// Changes a message only if it's still as it was listed, so that a call that arrives late can't
// undo a newer one. If it isn't, that's no failure, since the next pass looks at the message again.
// Returns the problem if the server wouldn't make the change.
fn NewServer.change(self, listing: Listing, id: Str, method: Str, body: web.Body) -> LogLine? {
  headers: [(Str, Str)] = [("if-match", listing.etags[id])]
  call = web.Request { method, headers, body, effect: :repeatable }
  @api.write("/messages/{id}", call) catch error.Error(e) {
    if e.code == "404" or e.code == "412" { return none }
    action: LogLine = "change message {id}"
    @fail_if_unusable(action, e)
    return explain(action, e).message
  }

  none
}

pub fn NewServer.refile(self, listing: Listing, id: Str, filing: Filing) -> LogLine? {
  // A PATCH always replaces the date, so one that's to stay goes back just as it came.
  is_same_date = filing.date == listing.filings[id].date
  date = if is_same_date { listing.written_dates[id] } else { dates.format(filing.date) }
  patch = Patch { labels: filing.labels, date, is_read: filing.is_read }
  @change(listing, id, "PATCH", :json(json.encode(patch)))
}

pub fn NewServer.delete(self, listing: Listing, id: Str) -> LogLine? {
  @change(listing, id, "DELETE", :empty)
}
