// Both fake servers together. They check the rules that must always hold, at every call.
import codec
import server/scenarios { FakeResponse, PeerRequest, Peers }
import ./cues { Cue }
import ./fake_new { Edit, FakeNew, NewMessage }
import ./fake_old { Action, FakeOld, pages_for }
import ./map_model { Goal, MapRule }
import ./troubles { Trouble }

// A test sets these:
// - `script` has what staff do on the old server, and `edits` what others do on the new one.
// - The answer to `slow_call` takes 30 s to arrive.
// - `troubles` has the calls that fail. Those don't count toward a cue.
//
// `rules`, `max_size` and `allows_deletions` are the options of the latest run. The rest is for the
// checks:
// - `made_for` says which old mailbox each label and message was created for, by its id.
// - `deleted` counts the messages that have been deleted since a pass last listed the folders.
// - `waits` has the time when each call that was told to wait may come back.
pub shared data Servers {
  source: FakeOld = FakeOld {},
  target: FakeNew = FakeNew {},
  script: List<(Cue, Action)> = [],
  edits: List<(Cue, Edit)> = [],
  slow_call: Cue? = none,
  troubles: List<Trouble> = [],
  rules: List<MapRule> = [],
  max_size: Int? = none,
  allows_deletions: Bool = false,
  made_for: Map<Text, Text> = Map(),
  deleted: Int = 0,
  waits: Map<Text, Moment> = Map(),
}

// How the id of a folder's label ends, which ids.tests keeps from changing.
fn is_label_of(label: Str, folder_id: Str) -> Bool { label.ends_with("-{codec.hex(folder_id)}") }

pub fn Servers.goal_of(self, path: [Text]) -> Goal {
  var labels = @target.labels
  labels.retain((id, _) => not @made_for.has(id))
  map_model.goal_of(@rules, labels, path)
}

pub fn Servers.is_shared(self, label: Text) -> Bool {
  @source.folders.any((_, folder) => @goal_of(folder.path) == :shared(label))
}

// Whether this is the label that a folder's mail belongs under.
pub fn Servers.is_home_of(self, label: Text, folder_id: Str) -> Bool {
  match @goal_of(@source.folders[folder_id].path) {
    :own(_) => is_label_of(label, folder_id)
    :shared(id) => label == id
    :left_out | :stuck => false
  }
}

// The old server without the folders that the map leaves out.
pub fn Servers.kept(self) -> FakeOld {
  var kept = @source
  kept.folders.retain((_, folder) => @goal_of(folder.path) is not :left_out)
  kept
}

// How many calls a run's first pass would make to the old server, if nothing changed or failed. It
// reads the state twice, lists the folders and their messages, and fetches those within the limit.
pub fn Servers.calls_in_first_pass(self) -> Int {
  folders = @kept().folders.values()
  fetches = folders
    .flat_map(folder => folder.messages)
    .count(message => not (@max_size is some(most) and message.contents.size > most))
  lists = pages_for(@source.folders.size) + folders.sum(folder => pages_for(folder.messages.size))
  2 + lists + fetches
}

pub fn Servers.is_moved(self, id: Str) -> Bool { @made_for.get(id) == @source.mailbox_id }

pub fn Servers.is_left_behind(self, contents: [u8]) -> Bool {
  @max_size is some(most)
    and contents.size > most
    and not @target.messages.any((id, message) => @is_moved(id) and message.contents == contents)
}

pub fn Servers.should_refuse(self) -> Bool {
  goals = @source.folders.map((_, folder) => @goal_of(folder.path))
  goals.has(:stuck)
    or goals.all(goal => goal is :left_out)
    or goals.any(goal => goal is :shared(_) and goals.count(other => other == goal) > 1)
}

// Checks rules 4 and 5 of NOTES.md on every write, since the end state can't show mail that was
// deleted and copied again.
fn Servers.expect_no_harm_since(self, before: FakeNew) {
  for id, name in before.labels {
    if not @is_moved(id) {
      expect @target.labels.get(id) == name
    } else if not @target.labels.has(id) {
      expect not @source.folders.any((folder_id, _) => @is_home_of(id, folder_id))
    }
  }

  for id, was in before.messages {
    own_labels =
      was.labels.filter(label => not @is_moved(label) and not (@is_moved(id) and @is_shared(label)))
    if @target.messages.get(id) is some(now) {
      expect own_labels.all(label => now.labels.has(label))
      expect @is_moved(id) or (now.date == was.date and now.is_read == was.is_read)
      if @is_moved(id) { @expect_live_copies_kept(was, now) }
    } else {
      expect @is_moved(id) and own_labels.is_empty()
      expect @kept().copies_of(was.contents).is_empty()
    }
  }
}

// A message loses nothing that it has from a copy that's still in its folder.
fn Servers.expect_live_copies_kept(self, was: NewMessage, now: NewMessage) {
  for folder_id, folder in @source.folders {
    label = was.labels.first_where(label => @is_home_of(label, folder_id)) else continue
    for filed in folder.messages {
      if filed.contents != was.contents { continue }
      expect now.labels.has(label)
      if was.is_read and filed.is_read { expect now.is_read }
      if was.moment() <= filed.date { expect now.moment() <= filed.date }
    }
  }
}

// Checks rule 9 of NOTES.md on every deletion.
fn Servers.count_deletion(edit self) {
  @deleted += 1
  kept = @target.messages.count((id, _) => @is_moved(id))
  expect @allows_deletions or @deleted < 20 or @deleted <= kept
}

fn Servers.respond_as_new(edit self, request: PeerRequest) -> FakeResponse {
  if request.route[0] == "GET" { return @target.respond(request) }

  before = @target
  response = @target.respond(request)
  if request.route is ["PUT", _, id] and not before.labels.has(id) and not before.messages.has(id) {
    @made_for[id] = @source.mailbox_id
  }

  @expect_no_harm_since(before)
  if @target.messages.size < before.messages.size { @count_deletion() }
  response
}

fn Servers.respond_to(edit self, call: Str, request: PeerRequest) -> FakeResponse {
  for edit trouble in @troubles {
    if trouble.response(call, Clock.now()) is some(response) { return response }
  }

  for edit line in @script {
    if line.0.is_reached_by(call) { @source.apply(line.1) }
  }

  for edit line in @edits {
    if line.0.is_reached_by(call) { @target.apply(line.1) }
  }

  if request.route == ["GET", "folders"] { @deleted = 0 }
  var response = if request.peer == "new" {
    @respond_as_new(request)
  } else {
    @source.respond(request)
  }

  if edit @slow_call is some(cue) and cue.is_reached_by(call) { response.delay_ms = 30_000 }
  response
}

pub Servers is Peers {
  // Checks rules 8 and 10 of NOTES.md on every call.
  fn respond(edit self, request: PeerRequest) -> FakeResponse {
    call = "{request.peer} {request.route[0]} /{request.route[1..].join("/")}"
    now = Clock.now()
    if @waits.get(call) is some(allowed) { expect now >= allowed }
    if request.route is ["PUT", "messages", _] and @max_size is some(most) {
      expect (request.binary_body?.size else request.body.size) <= most
    }

    response = @respond_to(if request.query.has("after") { "{call}?after" } else { call }, request)
    if response.headers is [("retry-after", text)] and response.status is 429 | 503 {
      @waits[call] = now + 1s * (text.to_int() else panic("it's in seconds"))
    }

    response
  }
}
