// One pass of a move: reads all of the old server, and brings the new one in step with it.
part passes/copying, passes/size_limit, passes/changes
part passes/preview, passes/final_count, passes/terms

import tasks
import web
import ./audit
import ./calls { CallFailure, Server }
import ./dates
import ./folder_map { FolderMap }
import ./ids { Owner }
import ./label_names { NamePath }
import ./layout { Layout }
import ./line { Copying, calls_at_once }
import ./mail { Found }
import ./new_server { Listing, NewServer }
import ./old_server { Entry, Folder, OldServer }
import ./plan { Wanted, Wipe }
import ./report { FolderCount, Row, Work }

// `fetched` has the message id of what earlier passes downloaded, which keeps later passes short.
// `noted` has the numbers of the rules that have been reported to cover no folder.
pub type Move {
  source: OldServer,
  target: NewServer,
  map: FolderMap,
  max_size: Int?,
  allows_deletions: Bool,
  fetched: Map<Version, Text> = Map(),
  noted: Set<Int> = Set(),
}

pub fn Move.new(
  take source: OldServer,
  take target: NewServer,
  take map: FolderMap,
  max_size: Int?,
  allows_deletions: Bool,
) -> Move {
  Move { source, target, map, max_size, allows_deletions }
}

// What a pass found in one folder. The label is none if the folder is left out, and the count is
// none if its messages weren't listed.
data FolderTally { folder: Folder, label: Text?, copies: Size? }

// What a pass has found and done so far.
// - `shared` has the labels that folders go into, though the move didn't create them.
// - `stored` has the ids of the messages on the new server.
// - `unread` says which folders and copies couldn't be read, and `refused` which messages
//   couldn't be stored or changed.
// - `read_in_full` has the labels of the folders in which nothing was unread.
// - `left_behind` has the copies that are over the size limit, unless they were found to have been
//   moved already.
// - `is_steady` is set once the old server is known not to have changed while it was read.
// - `held_back` is set if the pass deleted nothing because it would have deleted too much.
pub type Pass {
  owner: Owner,
  shared: Set<Text>,
  stored: Set<Text>,
  copies: List<Found> = [],
  tallies: List<FolderTally> = [],
  unread: List<LogLine> = [],
  refused: List<LogLine> = [],
  read_in_full: Set<Text> = Set(),
  pub readonly left_behind: Set<ListedCopy> = Set(),
  pub readonly work: Work = Work {},
  pub readonly is_steady: Bool = false,
  pub readonly held_back: Wipe? = none,
}

// A quiet pass found nothing to do, on an old server that stood still.
pub fn Pass.is_quiet(self) -> Bool { @is_steady and @work == Work {} and @held_back is none }

pub fn Pass.problems(self) -> List<LogLine> { @unread + @refused }

pub fn Move.run_pass(edit self) -> Pass {
  // The old server's state is noted before anything else is read from it.
  claim before OldServer.folders(_) { OldServer.mailbox returned _ }

  // Rule 4 of NOTES.md, in terms of what the old server answered.
  claim before NewServer.delete(_, _, _) { listed_every_folder(old @map) }
  claim before NewServer.delete(_, _, _) { looked_at_every_copy() }
  claim before NewServer.delete(_, _, _) { no_read_failed() }
  claim before NewServer.delete(_, _, _) { stood_still() }
  claim before NewServer.delete(_, _, id) { is_ours(id) }
  claim before NewServer.delete(_, _, id) { was_never_found(id) }
  claim before NewServer.delete_label(_, _) { saw_whole_mailbox(old @map, old @max_size) }
  claim before NewServer.delete_label(_, id) {
    is_ours(id) and not is_own_label_of_listed_folder(old @map, id)
  }

  // Rule 9: messages are deleted in one go, and labels only if that wasn't held back.
  claim Move.change_messages.calls.size <= 1
  claim if succeeds {
    last Move.change_messages returned unchanged and result.held_back == unchanged.held_back
  }

  claim before NewServer.delete_label(_, _) {
    last Move.change_messages returned unchanged and unchanged.held_back is none
  }

  // Rule 5: it never renames a label that isn't a folder's.
  claim before NewServer.put_label(_, id, _) { is_own_label_of_listed_folder(old @map, id) }

  // Nothing is written until the map has been accepted, and mail goes where it says.
  claim before NewServer.put_label(_, _, _) { layout.arrange returned _ }
  claim before Move.copy_folder(_, _, folder, label) {
    last layout.arrange returned places and places.labels.get(folder) == label
  }

  claim before Move.change_messages(_, _, _, wanted, _) {
    last layout.arrange returned places and identical(wanted.shared, places.shared)
  }

  claim if succeeds {
    last layout.arrange returned places and identical(result.shared, places.shared)
  }

  // A folder that's left out is never opened.
  claim before OldServer.entries(_, folder) { not (old @map).leaves_out(folder.path) }

  // Rule 2: the names that are sent were chosen together, beside every label that was listed.
  claim before NewServer.put_label(_, id, name) { was_assigned(id, name) }

  // The plan's claims are about this move and the latest listing.
  claim before Move.change_messages(_, _, mover, _, held) {
    (any OldServer.mailbox returned mailbox { mover == Owner(mailbox.id) })
      and (last NewServer.messages returned latest and identical(latest, held))
  }

  // Rule 3: a pass that may end the move has every copy that's on the old server, and no others.
  claim if succeeds and result.is_quiet() and result.problems().is_empty() {
    saw_whole_mailbox(old @map, old @max_size)
  }

  // Rule 8: it has every copy that was left behind, and none that's within the limit.
  claim if succeeds { has_all_left_behind(result.left_behind, old @max_size) }
  claim if succeeds {
    every left in result.left_behind { not fits(left.entry.size, old @max_size) }
  }

  claim if succeeds {
    any OldServer.mailbox returned mailbox { result.owner == Owner(mailbox.id) }
  }

  claim if succeeds { kept_every_copy(result.copies) }
  claim if succeeds {
    every found in result.copies { was_found(found) }
  }

  // Every folder is counted, even one that couldn't be listed.
  claim if succeeds {
    last OldServer.folders returned listed and result.tallies.map(tally => tally.folder) == listed
  }

  mailbox = @source.mailbox()
  owner = Owner(mailbox.id)
  folders = @source.folders()
  labels = @target.labels()
  places = @lay_out(owner, folders, labels)
  prove layout.places_each(places, old @map, folders)

  var pass = Pass {
    owner,
    shared: copy places.shared,
    stored: Set.of(@target.messages().filings.keys()),
  }

  @name_labels(edit pass.work, places.paths, labels)
  for at, folder in folders {
    invariant if pass.unread.is_empty() {
      no_read_failed() and every OldServer.mailbox returned a { a == mailbox }
    }

    invariant after OldServer.folders returned _ {
      every earlier in folders[..at] {
        (old @map).leaves_out(earlier.path) or OldServer.entries(_, earlier) called
      }
    }

    invariant looked_at_copies_within(old @max_size)
    invariant has_all_left_behind(pass.left_behind, old @max_size)
    invariant every left in pass.left_behind { not fits(left.entry.size, old @max_size) }
    invariant every Move.copy_message returned outcome { outcome is not :oversized(_) }
    invariant kept_every_copy(pass.copies)
    invariant every found in pass.copies { was_found(found) }
    invariant pass.tallies.map(tally => tally.folder) == folders[..at]

    label = places.labels.get(folder) else {
      prove (old @map).leaves_out(folder.path)
      pass.tallies.push(FolderTally { folder, label: none, copies: none })
      continue
    }

    copied_before = pass.work.copied
    @copy_folder(edit pass, folder, label)

    // A first pass can take hours, so it shows how far it has come.
    copied = pass.work.copied - copied_before
    if copied > 0 { Log.line("copied {copied} from {folder.title()}") }
  }

  // In the other order, mail that arrived after the check could be in the listing, if a second run
  // had copied it, and would look as if it had been deleted from the old server.
  listing = @target.messages()
  @recognize_oversized(edit pass, listing)

  // Rule 4 needs these facts below, but the prover only finds them before the next call.
  prove pass.owner == owner
  prove if not has_all_moved(owner, pass.copies, listing) { looked_at_every_copy() }
  prove kept_every_copy(pass.copies)
  prove every Move.copy_message returned outcome {
    if outcome is :oversized(found) { not listing.filings.has(found.message_id) }
  }

  pass.is_steady = @source.mailbox() == mailbox
  is_complete = pass.is_steady and pass.unread.is_empty()

  // If the old server changed, a copy may have slipped between two pages of any folder's list.
  read_in_full = if pass.is_steady { pass.read_in_full } else { Set() }
  wanted = Wanted {
    messages: mail.combine(pass.copies),
    read_in_full,
    is_complete,
    shared: pass.shared,
  }

  // This step keeps the proof of rule 4 quick.
  prove if is_complete { saw_whole_mailbox(old @map, old @max_size) }

  // Either no message is deleted, or even the copies over the limit were looked at.
  prove every found in pass.copies { wanted.messages.has(found.message_id) }
  prove if has_all_moved(owner, pass.copies, listing) {
    every id, _ in listing.filings { not owner.owns(id) or wanted.messages.has(id) }
  }

  prove if not has_all_moved(owner, pass.copies, listing) { looked_at_every_copy() }
  prove every id, _ in listing.filings { wanted.messages.has(id) or was_never_found(id) }
  unchanged = @change_messages(edit pass.work, owner, wanted, listing)
  pass.refused.append(unchanged.refused)
  pass.held_back = unchanged.held_back
  prove if is_complete { saw_whole_mailbox(old @map, old @max_size) }
  if is_complete and pass.held_back is none {
    @delete_labels(edit pass.work, owner, places.paths, labels)
  }

  pass
}

fn Move.lay_out(edit self, owner: Owner, folders: [Folder], labels: Map<Text, Text>) -> Layout {
  for rule in @map.idle_rules(folders.map(folder => folder.path)) {
    if @noted.add(rule.number) {
      Log.line("mailmove: rule {rule.number} covers no folder: {old_server.title_of(rule.folder)}")
    }
  }

  layout.arrange(@map, owner, folders, labels)
}
