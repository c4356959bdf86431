// One pass of a move: reads all of the old server, and brings the new one in step with it.
part pass_terms

import tasks
import web
import ./audit
import ./calls { CallFailure, Server }
import ./dates
import ./folder_map { FolderMap }
import ./ids { Owner }
import ./label_names { NamePath }
import ./layout { Layout }
import ./line { Copying, calls_at_once }
import ./mail { Found }
import ./new_server { Listing, NewServer }
import ./old_server { Entry, Folder, OldServer }
import ./plan { Wanted, Wipe }
import ./report { FolderCount, Row, Work }

// Only an ETag says that the bytes at an address are unchanged, since a message's id can be reused.
// Even that is believed only with the same size and date, in case a server reuses its ETags too.
data Version { folder_id: Text, entry_id: Text, etag: Text, size: Size, date: Moment }

fn version_of(folder: Folder, entry: Entry) -> Version? {
  etag = try entry.etag
  Version { folder_id: folder.id, entry_id: entry.id, etag, size: entry.size, date: entry.date }
}

// `fetched` has the message id of what earlier passes downloaded, which keeps later passes short.
// `noted` has the numbers of the rules that have been reported to cover no folder.
pub type Move {
  source: OldServer,
  target: NewServer,
  map: FolderMap,
  max_size: Int?,
  allows_deletions: Bool,
  fetched: Map<Version, Text> = Map(),
  noted: Set<Int> = Set(),
}

pub fn Move.new(
  take source: OldServer,
  take target: NewServer,
  take map: FolderMap,
  max_size: Int?,
  allows_deletions: Bool,
) -> Move {
  Move { source, target, map, max_size, allows_deletions }
}

fn Move.is_over_limit(self, entry: Entry) -> Bool { @max_size is some(most) and entry.size > most }

// A copy that's over the size limit, in the folder that `label` stands for.
pub data Oversized { folder: Folder, label: Text, entry: Entry }

pub fn Oversized.notice(self) -> LogLine {
  details: LogLine = "dated {dates.format(@entry.date)}, {@entry.size} bytes"
  "over the size limit: message {@entry.id} of {@folder.title()}, {details}"
}

// What a pass found in one folder. The label is none if the folder is left out, and the count is
// none if its messages weren't listed.
data FolderTally { folder: Folder, label: Text?, copies: Size? }

// What a pass has found and done so far.
// - `shared` has the labels that folders go into, though the move didn't create them.
// - `stored` has the ids of the messages on the new server.
// - `unread` says which folders and copies couldn't be read, and `refused` which messages
//   couldn't be stored or changed.
// - `read_in_full` has the labels of the folders in which nothing was unread.
// - `left_behind` has the copies that are over the size limit, unless they were found to have been
//   moved already.
// - `is_steady` is set once the old server is known not to have changed while it was read.
// - `held_back` is set if the pass deleted nothing because it would have deleted too much.
pub type Pass {
  owner: Owner,
  shared: Set<Text>,
  stored: Set<Text>,
  copies: List<Found> = [],
  tallies: List<FolderTally> = [],
  unread: List<LogLine> = [],
  refused: List<LogLine> = [],
  read_in_full: Set<Text> = Set(),
  pub readonly left_behind: Set<Oversized> = Set(),
  pub readonly work: Work = Work {},
  pub readonly is_steady: Bool = false,
  pub readonly held_back: Wipe? = none,
}

// A quiet pass found nothing to do, on an old server that stood still.
pub fn Pass.is_quiet(self) -> Bool { @is_steady and @work == Work {} and @held_back is none }

pub fn Pass.problems(self) -> List<LogLine> { @unread + @refused }

pub fn Move.run_pass(edit self) -> Pass {
  // The old server's state is noted before anything else is read from it.
  claim before OldServer.folders(_) { OldServer.mailbox returned _ }

  // Rule 4 of NOTES.md, in terms of what the old server answered.
  claim before NewServer.delete(_, _, _) { listed_every_folder(old @map) }
  claim before NewServer.delete(_, _, _) { looked_at_every_copy() }
  claim before NewServer.delete(_, _, _) { no_read_failed() }
  claim before NewServer.delete(_, _, _) { stood_still() }
  claim before NewServer.delete(_, _, id) { is_ours(id) }
  claim before NewServer.delete(_, _, id) { was_never_found(id) }
  claim before NewServer.delete_label(_, _) { saw_whole_mailbox(old @map, old @max_size) }
  claim before NewServer.delete_label(_, id) {
    is_ours(id) and not is_own_label_of_listed_folder(old @map, id)
  }

  // Rule 11: messages are deleted in one go, and labels only if that wasn't held back.
  claim Move.change_messages.calls.size <= 1
  claim if succeeds {
    last Move.change_messages returned (_, wipe) and result.held_back == wipe
  }

  claim before NewServer.delete_label(_, _) { last Move.change_messages returned (_, none) }

  // Rule 5: it never renames a label that isn't a folder's.
  claim before NewServer.put_label(_, id, _) { is_own_label_of_listed_folder(old @map, id) }

  // Nothing is written until the map has been accepted, and mail goes where it says.
  claim before NewServer.put_label(_, _, _) { layout.arrange returned _ }
  claim before Move.copy_folder(_, _, folder, label) {
    last layout.arrange returned places and places.labels.get(folder) == label
  }

  claim before Move.change_messages(_, _, _, wanted, _) {
    last layout.arrange returned places and identical(wanted.shared, places.shared)
  }

  claim if succeeds {
    last layout.arrange returned places and identical(result.shared, places.shared)
  }

  // A folder that's left out is never opened.
  claim before OldServer.entries(_, folder) { not (old @map).leaves_out(folder.path) }

  // Rule 2: the names that are sent were chosen together, beside every label that was listed.
  claim before NewServer.put_label(_, id, name) { was_assigned(id, name) }

  // The plan's claims are about this move and the latest listing.
  claim before Move.change_messages(_, _, mover, _, held) {
    (any OldServer.mailbox returned mailbox { mover == Owner(mailbox.id) })
      and (last NewServer.messages returned latest and identical(latest, held))
  }

  // Rule 3: a pass that may end the move has every copy that's on the old server, and no others.
  claim if succeeds and result.is_quiet() and result.problems().is_empty() {
    saw_whole_mailbox(old @map, old @max_size)
  }

  // Rule 10: it has every copy that was left behind, and none that's within the limit.
  claim if succeeds { has_all_left_behind(result.left_behind, old @max_size) }
  claim if succeeds {
    every left in result.left_behind { not fits(left.entry.size, old @max_size) }
  }

  claim if succeeds {
    any OldServer.mailbox returned mailbox { result.owner == Owner(mailbox.id) }
  }

  claim if succeeds { kept_every_copy(result.copies) }
  claim if succeeds {
    every found in result.copies { was_found(found) }
  }

  // Every folder is counted, even one that couldn't be listed.
  claim if succeeds {
    last OldServer.folders returned listed and result.tallies.map(tally => tally.folder) == listed
  }

  mailbox = @source.mailbox()
  owner = Owner(mailbox.id)
  folders = @source.folders()
  labels = @target.labels()
  places = @lay_out(owner, folders, labels)
  prove layout.places_each(places, old @map, folders)

  var pass = Pass {
    owner,
    shared: copy places.shared,
    stored: Set.of(@target.messages().filings.keys()),
  }

  @name_labels(edit pass.work, places.paths, labels)
  for at, folder in folders {
    invariant if pass.unread.is_empty() {
      no_read_failed() and every OldServer.mailbox returned a { a == mailbox }
    }

    invariant after OldServer.folders returned _ {
      every earlier in folders[..at] {
        (old @map).leaves_out(earlier.path) or OldServer.entries(_, earlier) called
      }
    }

    invariant looked_at_copies_within(old @max_size)
    invariant has_all_left_behind(pass.left_behind, old @max_size)
    invariant every left in pass.left_behind { not fits(left.entry.size, old @max_size) }
    invariant every Move.copy_message returned outcome { outcome is not :oversized(_) }
    invariant kept_every_copy(pass.copies)
    invariant every found in pass.copies { was_found(found) }
    invariant pass.tallies.map(tally => tally.folder) == folders[..at]

    label = places.labels.get(folder) else {
      prove (old @map).leaves_out(folder.path)
      pass.tallies.push(FolderTally { folder, label: none, copies: none })
      continue
    }

    copied_before = pass.work.copied
    @copy_folder(edit pass, folder, label)

    // A first pass can take hours, so it shows how far it has come.
    copied = pass.work.copied - copied_before
    if copied > 0 { Log.line("copied {copied} from {folder.title()}") }
  }

  // In the other order, mail that arrived after the check could be in the listing, if a second run
  // had copied it, and would look as if it had been deleted from the old server.
  listing = @target.messages()
  @recognize_oversized(edit pass, listing)

  // Rule 4 needs these facts below, but the prover only finds them before the next call.
  prove pass.owner == owner
  prove if not has_all_moved(owner, pass.copies, listing) { looked_at_every_copy() }
  prove kept_every_copy(pass.copies)
  prove every Move.copy_message returned outcome {
    if outcome is :oversized(found) { not listing.filings.has(found.message_id) }
  }

  pass.is_steady = @source.mailbox() == mailbox
  is_complete = pass.is_steady and pass.unread.is_empty()

  // If the old server changed, a copy may have slipped between two pages of any folder's list.
  read_in_full = if pass.is_steady { pass.read_in_full } else { Set() }
  wanted = Wanted {
    messages: mail.combine(pass.copies),
    read_in_full,
    is_complete,
    shared: pass.shared,
  }

  // This step keeps the proof of rule 4 quick.
  prove if is_complete { saw_whole_mailbox(old @map, old @max_size) }

  // Either no message is deleted, or even the copies over the limit were looked at.
  prove every found in pass.copies { wanted.messages.has(found.message_id) }
  prove if has_all_moved(owner, pass.copies, listing) {
    every id, _ in listing.filings { not owner.owns(id) or wanted.messages.has(id) }
  }

  prove if not has_all_moved(owner, pass.copies, listing) { looked_at_every_copy() }
  prove every id, _ in listing.filings { wanted.messages.has(id) or was_never_found(id) }
  (refusals, held_back) = @change_messages(edit pass.work, owner, wanted, listing)
  pass.refused.append(refusals)
  pass.held_back = held_back
  prove if is_complete { saw_whole_mailbox(old @map, old @max_size) }
  if is_complete and held_back is none {
    @delete_labels(edit pass.work, owner, places.paths, labels)
  }

  pass
}

// Returns each folder's title, and the name that a first pass would give its label. That's none if
// the folder is left out.
pub fn Move.preview(edit self) -> List<(Text, Text?)> {
  // Rule 8 of NOTES.md. The first only sends a GET, and the second ends one.
  claim never uses network except [Server.get, web.Http.close]
  claim OldServer.entries never called and NewServer.messages never called

  owner = Owner(@source.mailbox().id)
  folders = @source.folders()
  labels = @target.labels()
  places = @lay_out(owner, folders, labels)

  var names = copy labels
  for label, name in label_names.assign(places.paths, labels) { names[label] = name }
  folders.map(folder => (folder.title(), places.labels.get(folder).map(label => names[label])))
}

fn Move.lay_out(edit self, owner: Owner, folders: [Folder], labels: Map<Text, Text>) -> Layout {
  for rule in @map.idle_rules(folders.map(folder => folder.path)) {
    if @noted.add(rule.number) {
      Log.line("mailmove: rule {rule.number} covers no folder: {old_server.title_of(rule.folder)}")
    }
  }

  layout.arrange(@map, owner, folders, labels)
}

// `paths` has what each label is to be named after, and `labels` each existing label's name, both
// by id.
fn Move.name_labels(self, edit work: Work, paths: Map<Text, NamePath>, labels: Map<Text, Text>) {
  claim before NewServer.put_label(_, id, _) { paths.has(id) }

  for label, name in label_names.assign(paths, labels) {
    if labels.get(label) == name { continue }
    @target.put_label(label, name)
    work.labels_changed += 1
  }
}

fn Move.delete_labels(
  self,
  edit work: Work,
  owner: Owner,
  paths: Map<Text, NamePath>,
  labels: Map<Text, Text>,
) {
  claim before NewServer.delete_label(_, id) { owner.owns(id) and not paths.has(id) }

  for label, _ in labels {
    if not owner.owns(label) or paths.has(label) { continue }
    @target.delete_label(label)
    work.labels_changed += 1
  }
}

fn Move.copy_folder(edit self, edit pass: Pass, folder: Folder, label: Text) {
  claim if succeeds and pass.unread.is_empty() {
    (old pass.unread).is_empty() and no_read_failed() and OldServer.mailbox never called
  }

  claim if succeeds {
    every whole in pass.read_in_full {
      (old pass.read_in_full).has(whole) or (whole == label and no_read_failed())
    }
  }

  claim before Move.copy_message(_, _, from, to, _) { from == folder and to == label }

  claim OldServer.entries(_, folder) called
  claim if succeeds {
    looked_at_copies_within(@max_size) and kept_every_copy(pass.copies)
  }

  claim if succeeds { has_all_left_behind(pass.left_behind, @max_size) }
  claim every left in old pass.left_behind { pass.left_behind.has(left) }
  claim every left in pass.left_behind {
    (old pass.left_behind).has(left) or not fits(left.entry.size, @max_size)
  }

  claim every Move.copy_message returned outcome { outcome is not :oversized(_) }
  claim every found in old pass.copies { pass.copies.has(found) }
  claim if succeeds {
    every found in pass.copies { (old pass.copies).has(found) or was_found(found) }
  }

  claim if succeeds {
    pass.tallies.map(tally => tally.folder)
      == (old pass.tallies).map(tally => tally.folder) + [folder]
  }

  listed = @source.entries(folder) catch CallFailure(e) {
    @fail_if_server_is_down(e)
    pass.unread.push(e.message)
    pass.tallies.push(FolderTally { folder, label, copies: none })
    return
  }

  pass.tallies.push(FolderTally { folder, label, copies: listed.size })
  for entry in listed {
    if @is_over_limit(entry) {
      pass.left_behind.add(Oversized { folder: copy folder, label, entry })
    }
  }

  prove every entry in listed {
    fits(entry.size, @max_size) or pass.left_behind.has(Oversized { folder, label, entry })
  }

  entries = listed.filter(entry => not @is_over_limit(entry))
  Copying.start(entries.size)
  outcomes = tasks.map(entries, max_tasks: calls_at_once, entry => {
    outcome = @copy_message(pass, folder, label, entry)
    Copying.finish_one()
    outcome
  })

  prove every Move.copy_message returned outcome { outcomes.has(outcome) }

  // This step keeps the proof that no copy is made up quick.
  prove every outcome in outcomes {
    if outcome is :stored(found) | :refused(found, _) { was_found(found) }
  }

  prove every entry in entries { Move.copy_message(folder: folder, entry: entry) returned _ }
  prove if outcomes.all(outcome => outcome is not :unread(_)) { OldServer.download never failed }
  prove if outcomes.all(outcome => outcome is not :unread(_)) { OldServer.mailbox never called }

  for i, outcome in outcomes { @remember(folder, entries[i], outcome) }
  pass.record(outcomes)
  if not outcomes.any(outcome => outcome is :unread(_)) { pass.read_in_full.add(label) }
}

// A run with a higher limit may have moved some of the copies that are over this one. Only their
// contents can tell that mail from mail that's gone from the old server, so they're fetched
// unless the other copies account for all of the moved mail.
fn Move.recognize_oversized(edit self, edit pass: Pass, listing: Listing) {
  claim if succeeds and pass.unread.is_empty() {
    (old pass.unread).is_empty() and no_read_failed() and OldServer.mailbox never called
  }

  claim OldServer.entries never called
  claim if succeeds { kept_every_copy(pass.copies) }
  claim every found in old pass.copies { pass.copies.has(found) }
  claim if succeeds {
    every found in pass.copies { (old pass.copies).has(found) or was_found(found) }
  }

  // It looks at every copy if there's any message that might be deleted.
  claim if succeeds and not has_all_moved(pass.owner, pass.copies, listing) {
    every left in old pass.left_behind {
      Move.copy_message(folder: left.folder, entry: left.entry) returned _
    }
  }

  claim every Move.copy_message returned outcome {
    if outcome is :oversized(found) { not listing.filings.has(found.message_id) }
  }

  claim every left in pass.left_behind { (old pass.left_behind).has(left) }
  claim if succeeds {
    every left in old pass.left_behind {
      pass.left_behind.has(left)
        or Move.copy_message(folder: left.folder, entry: left.entry) returned :stored(_)
    }
  }

  if pass.left_behind.is_empty() or pass.accounts_for(listing) { return }

  // The plan is made from this listing, so it has to count even what another run has just stored.
  pass.stored = Set.of(listing.filings.keys())
  candidates = pass.left_behind.keys()
  outcomes = tasks.map(candidates, max_tasks: calls_at_once, oversized => {
    @copy_message(pass, oversized.folder, oversized.label, oversized.entry)
  })

  prove every Move.copy_message returned outcome { outcomes.has(outcome) }
  prove every outcome in outcomes {
    if outcome is :stored(found) | :refused(found, _) { was_found(found) }
  }

  prove if outcomes.all(outcome => outcome is not :unread(_)) { OldServer.download never failed }
  prove if outcomes.all(outcome => outcome is not :unread(_)) { OldServer.mailbox never called }
  prove every i, left in candidates {
    if outcomes[i] is :stored(_) {
      Move.copy_message(folder: left.folder, entry: left.entry) returned :stored(_)
    }
  }

  pass.left_behind = Set()
  for i, oversized in candidates {
    invariant every at in 0..i {
      outcomes[at] is :stored(_) or pass.left_behind.has(candidates[at])
    }

    @remember(oversized.folder, oversized.entry, outcomes[i])
    if outcomes[i] is not :stored(_) { pass.left_behind.add(oversized) }
    if outcomes[i] is :unread(_) { pass.read_in_full.swap_remove(oversized.label) }
  }

  pass.record(outcomes)
}

// Whether the pass has found a copy of every moved message that's listed.
fn Pass.accounts_for(self, listing: Listing) -> Bool {
  claim result == has_all_moved(@owner, @copies, listing)

  messages = mail.combine(@copies)
  listing.filings.all((id, _) => not @owner.owns(id) or messages.has(id))
}

fn Move.remember(edit self, folder: Folder, entry: Entry, outcome: CopyOutcome) {
  if outcome is :stored(found) | :oversized(found) and version_of(folder, entry) is some(version) {
    @fetched[version] = found.message_id
  }
}

// One damaged folder or message shouldn't hold up the rest, but there's no going on without the
// server.
fn Move.fail_if_server_is_down(self, failed_read: CallFailure) {
  if not failed_read.is_missing { _ = @source.mailbox() }
}

fn Pass.record(edit self, outcomes: [CopyOutcome]) {
  claim if @unread.is_empty() {
    (old @unread).is_empty() and every outcome in outcomes { outcome is not :unread(_) }
  }

  claim every found in old @copies { @copies.has(found) }
  claim every found in @copies {
    (old @copies).has(found) or any outcome in outcomes {
      outcome is :stored(same) | :refused(same, _) and same == found
    }
  }

  claim every outcome in outcomes {
    if outcome is :stored(found) | :refused(found, _) { @copies.has(found) }
  }

  for outcome in outcomes {
    match outcome {
      :stored(found) => if @stored.add(found.message_id) { @work.copied += 1 }
      :refused(_, problem) => @refused.push(problem)
      :oversized(_) => {}
      :unread(problem) => @unread.push(problem)
    }

    if outcome is :stored(found) | :refused(found, _) { @copies.push(found) }
  }
}

type CopyOutcome = stored(Found) | refused(Found, LogLine) | oversized(Found) | unread(LogLine)

// A message is uploaded as soon as it's fetched, so that only a few are in memory at a time. The
// labels of its other copies are added once every folder has been read.
fn Move.copy_message(self, pass: Pass, folder: Folder, label: Text, entry: Entry) -> CopyOutcome {
  // Rule 1 of NOTES.md. A copy is known by the contents that came from its own address, now or
  // under the same ETag in an earlier pass.
  claim if succeeds and result is :stored(found) | :refused(found, _) | :oversized(found) {
    found.label == label
      and found.date == entry.date
      and found.is_read == entry.is_read
      and (was_fetched_as(pass.owner, folder, entry, found.message_id)
        or @remembers(folder, entry, found.message_id))
  }

  claim before NewServer.upload(_, found, contents) {
    found.message_id == pass.owner.message_id(contents)
      and any OldServer.download returned fetched { fetched == contents }
  }

  // Rule 9, by the bytes that are sent. A copy is held back only if it's over the limit.
  claim before NewServer.upload(_, _, contents) { fits(contents.size, @max_size) }
  claim if succeeds and result is :oversized(found) {
    not fits(entry.size, @max_size) and not pass.stored.has(found.message_id)
  }

  // It's only called stored if the new server has listed it or taken it.
  claim if succeeds and result is :stored(found) {
    pass.stored.has(found.message_id) or NewServer.upload(_, found) returned :stored
  }

  claim if succeeds and result is not :unread(_) {
    OldServer.download never failed and OldServer.mailbox never called
  }

  if version_of(folder, entry) is some(version) and @fetched.get(version) is some(known) {
    found = Found { message_id: known, label, date: entry.date, is_read: entry.is_read }
    if pass.stored.has(known) { return :stored(found) }
    if @is_over_limit(entry) { return :oversized(found) }
  }

  contents = @source.download(folder, entry) catch CallFailure(e) {
    @fail_if_server_is_down(e)
    return :unread(e.message)
  }

  message_id = pass.owner.message_id(contents)
  found = Found { message_id, label, date: entry.date, is_read: entry.is_read }
  if pass.stored.has(message_id) { return :stored(found) }
  if @is_over_limit(entry) { return :oversized(found) }
  match @target.upload(found, contents) {
    :stored => :stored(found)
    :refused(why) =>
      :refused(found, "the new server won't take message {entry.id} of {folder.title()}: {why}")
  }
}

// Returns a line for each change that the new server wouldn't make. Those don't count as work, so
// that they don't call for another pass. Also returns any wipe that it held back from.
fn Move.change_messages(
  self,
  edit work: Work,
  owner: Owner,
  wanted: Wanted,
  listing: Listing,
) -> (List<LogLine>, Wipe?) {
  claim before NewServer.delete(_, _, id) {
    owner.owns(id)
      and wanted.is_complete
      and not wanted.messages.has(id)
      and listing.filings.has(id)
  }

  // Rule 11. All that it deletes is in one plan, which spares most of the moved mail.
  claim plan.changes.calls.size <= 1
  claim before NewServer.delete(_, _, id) {
    any plan.changes returned planned {
      planned.get(id) is some(:delete)
        and (@allows_deletions or not plan.deletes_most(planned, owner, listing.filings))
    }
  }

  claim if succeeds {
    any plan.changes returned planned {
      (result.1 is not none)
        == (not @allows_deletions and plan.deletes_most(planned, owner, listing.filings))
    }
  }

  // It reads no more mail, so what rule 4 needs still holds at each deletion.
  claim OldServer.entries never called and Move.copy_message never called

  // What's sent is what the plan's claims are about.
  claim before NewServer.refile(_, _, id, filing) {
    listing.filings.get(id) is some(held)
      and plan.is_harmless(owner, wanted, id, held, :refile(filing))
      and plan.spares_unread_copies(owner, wanted, id, held, :refile(filing))
  }

  claim before NewServer.delete(_, _, id) {
    listing.filings.get(id) is some(held) and plan.is_harmless(owner, wanted, id, held, :delete)
  }

  changes = plan.changes(owner, wanted, listing.filings)
  held_back = if @allows_deletions { none } else { plan.wipe_in(changes, owner, listing.filings) }
  ids = changes.keys().filter(id => held_back is none or changes[id] is not :delete)
  problems = tasks.map(ids, max_tasks: calls_at_once, id => match changes[id] {
    :refile(filing) => @target.refile(listing, id, filing)
    :delete => @target.delete(listing, id)
  })

  var refusals = List<LogLine>()
  for i, id in ids {
    if problems[i] is some(problem) {
      refusals.push(problem)
    } else if changes[id] is :delete {
      work.deleted += 1
    } else {
      work.updated += 1
    }
  }

  (refusals, held_back)
}

// `is_exact` says whether each label holds just the messages that were found in its folder.
pub data Comparison { rows: List<Row>, is_exact: Bool }

// Sets what a pass found in each folder beside what the new server now says that its label holds.
pub fn Move.compare(self, pass: Pass) -> Comparison {
  claim if succeeds and result.is_exact {
    last NewServer.messages returned listing
      and audit.holds_exactly(pass.owner, pass.shared, pass.copies, listing.filings)
  }

  claim if succeeds {
    result.rows.map(row => row.folder) == pass.tallies.map(tally => tally.folder.title())
  }

  names = @target.labels()
  held = @target.messages().filings
  var sizes = Map<Text, Int>()
  for id, filing in held {
    for label in filing.labels {
      if not pass.shared.has(label) or pass.owner.owns(id) { sizes.increment(label) }
    }
  }

  var distinct = Map<Text, Size>()
  for _, filing in mail.combine(pass.copies) {
    for label in filing.labels { distinct.get_or_insert(label, 0) += 1 }
  }

  rows = pass.tallies.map(tally => Row {
    folder: tally.folder.title(),
    count: tally.label.map(label => FolderCount {
      label: names.get(label),
      copies: tally.copies,
      distinct: tally.copies.map(_ => distinct.get(label) else 0),
      in_label: sizes.get(label) else 0,
    }),
  })

  Comparison { rows, is_exact: audit.is_exact(pass.owner, pass.shared, pass.copies, held) }
}
