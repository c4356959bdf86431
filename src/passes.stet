// One pass of a move: reads all of the old server, and brings the new one in step with it.
import tasks
import ./ids { Owner }
import ./label_names
import ./mail { Found }
import ./new_server { NewServer }
import ./old_server { Entry, Folder, OldServer }
import ./plan { Wanted }
import ./report { FolderCount }

const calls_at_once = 8

pub type Move { source: OldServer, target: NewServer }

pub fn Move.new(take source: OldServer, take target: NewServer) -> Move { Move { source, target } }

// What a pass found in one folder.
data FolderTally { folder: Folder, label: Text, copies: Size, distinct: Size }

// What a pass has found so far. `stored` has the ids of the messages on the new server.
pub type Pass {
  owner: Owner,
  stored: Set<Text>,
  copies: List<Found> = [],
  tallies: List<FolderTally> = [],
}

pub fn Move.run_pass(self) -> Pass {
  owner = Owner(@source.mailbox().id)
  folders = @source.folders()
  @name_labels(owner, folders)

  var pass = Pass { owner, stored: Set.of(@target.messages().filings.keys()) }
  for folder in folders { @copy_folder(edit pass, folder) }

  @change_messages(owner, Wanted { messages: mail.combine(pass.copies), is_complete: false })
  pass
}

fn Move.name_labels(self, owner: Owner, folders: [Folder]) {
  existing = @target.labels()
  paths = Map.of(folders, folder => (owner.label_id(folder.id), folder.path))
  for label, name in label_names.assign(paths, existing) {
    if existing.get(label) != name { @target.put_label(label, name) }
  }
}

fn Move.copy_folder(self, edit pass: Pass, folder: Folder) {
  label = pass.owner.label_id(folder.id)
  entries = @source.entries(folder)
  copies = tasks.map(entries, max_tasks: calls_at_once, entry => {
    @copy_message(pass, folder, label, entry)
  })

  message_ids = Set.of(copies.map(found => found.message_id))
  pass.tallies.push(FolderTally { folder, label, copies: entries.size, distinct: message_ids.size })
  pass.stored.add_all(message_ids)
  pass.copies.append(copies)
}

// A message is uploaded as soon as it's fetched, so that only a few are in memory at a time. The
// labels of its other copies are added once every folder has been read.
fn Move.copy_message(self, pass: Pass, folder: Folder, label: Text, entry: Entry) -> Found {
  contents = @source.download(folder, entry)
  message_id = pass.owner.message_id(contents)
  found = Found { message_id, label, date: entry.date, is_read: entry.is_read }
  if not pass.stored.has(message_id) { @target.upload(found, contents) }
  found
}

fn Move.change_messages(self, owner: Owner, wanted: Wanted) {
  listing = @target.messages()
  changes = plan.changes(owner, wanted, listing.filings)
  _ = tasks.map(changes.entry_list(), max_tasks: calls_at_once, change => {
    if change.value is :refile(filing) { @target.refile(listing, change.key, filing) }
  })
}

// Sets what a pass found in each folder beside what the new server now says that its label holds.
pub fn Move.count(self, pass: Pass) -> List<FolderCount> {
  names = @target.labels()
  var sizes = Map<Text, Int>()
  for _, filing in @target.messages().filings {
    for label in filing.labels { sizes.increment(label) }
  }

  pass.tallies.map(tally => FolderCount {
    folder: tally.folder.title(),
    label: names.get(tally.label),
    copies: tally.copies,
    distinct: tally.distinct,
    in_label: sizes.get(tally.label) else 0,
  })
}
