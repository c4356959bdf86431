// What the new server should hold after a run, worked out from the two fakes with none of the
// program's code.
import server/scenarios { CommandResult, Peers }
import ./map_model
import ./servers { Servers }

// This only gives Peers its type. The helpers here see the fakes of the test that calls them.
with Peers = Servers {}

// Checks SPEC.md's promises.
pub fn expect_in_step() {
  var source = Peers.kept()
  for _, edit folder in source.folders {
    folder.messages.retain(message => not Peers.is_left_behind(message.contents))
  }

  labels = Peers.target.labels
  messages = Peers.target.messages.values()
  expect labels.count((id, _) => Peers.is_moved(id) or Peers.is_shared(id)) == source.folders.size

  for folder_id, folder in source.folders {
    [label] = labels.keys().filter(id => Peers.is_home_of(id, folder_id))
      else panic("{folder_id} should have one label")
    var in_label = copy Peers.target.messages
    in_label.retain((_, message) => message.labels.has(label))
    if Peers.goal_of(folder.path) is :own(path) {
      expect is_named_after(labels[label], path_from_ancestor(folder.path) else path)
    } else {
      in_label.retain((id, _) => Peers.is_moved(id))
    }

    expect Set.of(in_label.map((_, message) => message.contents))
      == Set.of(folder.messages.map(message => message.contents))
  }

  for id, message in Peers.target.messages {
    if not Peers.is_moved(id) { continue }
    copies = source.copies_of(message.contents)
    is_saved = message.labels.any(label => not Peers.is_moved(label) and not Peers.is_shared(label))
    if copies.is_empty() and is_saved { continue }
    expect messages.count(other => other.contents == message.contents) == 1
    expect copies.map(filed => filed.date).min() == message.moment()
    expect copies.any(filed => filed.is_read) == message.is_read
  }
}

// The run named just the copies that aren't on the new server, and all the others are in step.
pub fn expect_finished(run: CommandResult) {
  var notices = List<Text>()
  for _, folder in Peers.kept().folders {
    for filed in folder.messages {
      if not Peers.is_left_behind(filed.contents) { continue }
      line: LogLine = "message {filed.id} of {folder.path.join(" > ")}, dated {filed.date}"
      notices.push("mailmove: over the size limit: {line}, {filed.contents.size} bytes")
    }
  }

  expect notices_in(run.stderr) == notices
  expect run.exit_code == if notices.is_empty() { 0 } else { 4 }
  expect run.stdout.contains("Done") == notices.is_empty()
  expect_in_step()
}

pub fn notices_in(stderr: Str) -> List<Text> {
  stderr.lines().filter(line => line.contains("over the size limit")).map(line => copy line)
}

// The name of each folder's label, in the order that the folders are listed.
pub fn names_on_server() -> List<Text> {
  Peers.source.folders.keys().map(folder_id => {
    label = Peers.target.labels.keys().first_where(id => Peers.is_home_of(id, folder_id))
    label.map(id => Peers.target.labels[id]) else "(left out)"
  })
}

// The name that the label of the folder at `path` has to build on, and the levels that follow it.
fn path_from_ancestor(path: [Text]) -> List<Text>? {
  listed = Peers.source.folders.map((_, folder) => folder.path)
  at = try map_model.ancestor_of(Peers.rules, listed, path)
  [names_on_server()[at]] + copy path[listed[at].size..]
}

// Whether a label has this path's name, perhaps with a number. It only knows the paths used here.
fn is_named_after(name: Str, path: [Text]) -> Bool {
  plain = path.join("/").replace("%", "_").replace("*", "_")
  name == plain or [2, 3, 4, 5, 6, 7, 8, 9].any(number => name == "{plain} ({number})")
}
