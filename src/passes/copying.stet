// Fetches a folder's copies from the old server, and uploads those that the new one lacks.
part of passes

// A copy as it was listed, in the folder that `label` stands for.
pub data ListedCopy { folder: Folder, label: Text, entry: Entry }

fn Move.copy_folder(edit self, edit pass: Pass, folder: Folder, label: Text) {
  claim if succeeds and pass.unread.is_empty() {
    (old pass.unread).is_empty() and no_read_failed() and OldServer.mailbox never called
  }

  claim if succeeds {
    every whole in pass.read_in_full {
      (old pass.read_in_full).has(whole) or (whole == label and no_read_failed())
    }
  }

  claim before Move.copy_message(_, _, from, to, _) { from == folder and to == label }

  claim OldServer.entries(_, folder) called
  claim if succeeds {
    looked_at_copies_within(@max_size) and kept_every_copy(pass.copies)
  }

  claim if succeeds { has_all_left_behind(pass.left_behind, @max_size) }
  claim every left in old pass.left_behind { pass.left_behind.has(left) }
  claim every left in pass.left_behind {
    (old pass.left_behind).has(left) or not fits(left.entry.size, @max_size)
  }

  // The copies that are over the limit are only noted here.
  claim before Move.copy_message(_, _, _, _, entry) { fits(entry.size, old @max_size) }
  claim if succeeds {
    every Move.copy_message returned outcome { outcome is not :oversized(_) }
  }

  claim every found in old pass.copies { pass.copies.has(found) }
  claim if succeeds {
    every found in pass.copies { (old pass.copies).has(found) or was_found(found) }
  }

  claim if succeeds {
    pass.tallies.map(tally => tally.folder)
      == (old pass.tallies).map(tally => tally.folder) + [folder]
  }

  listed = @source.entries(folder) catch CallFailure(e) {
    @fail_if_server_is_down(e)
    pass.unread.push(e.message)
    pass.tallies.push(FolderTally { folder, label, copies: none })
    return
  }

  pass.tallies.push(FolderTally { folder, label, copies: listed.size })
  var batch = List<ListedCopy>()
  for at, entry in listed {
    invariant every within in batch {
      within.folder == folder and within.label == label and fits(within.entry.size, @max_size)
    }

    invariant every earlier in listed[..at] {
      if fits(earlier.size, @max_size) {
        batch.has(ListedCopy { folder, label, entry: earlier })
      } else {
        pass.left_behind.has(ListedCopy { folder, label, entry: earlier })
      }
    }

    one = ListedCopy { folder, label, entry }
    if @is_over_limit(entry) { pass.left_behind.add(one) } else { batch.push(one) }
  }

  outcomes = @copy_batch(edit pass, batch)
  if not outcomes.any(outcome => outcome is :unread(_)) { pass.read_in_full.add(label) }
}

// Copies several at a time, and records what it finds. Returns each copy's outcome, in order.
fn Move.copy_batch(edit self, edit pass: Pass, batch: [ListedCopy]) -> List<CopyOutcome> {
  claim if succeeds {
    every listed in batch {
      Move.copy_message(folder: listed.folder, entry: listed.entry) returned _
    }
  }

  // The unfinished copies share the line, so their number decides each upload's time limit (see
  // line.time_to_send).
  Copying.start(batch.size)
  outcomes = tasks.map(batch, max_tasks: calls_at_once, listed => {
    outcome = @copy_message(pass, listed.folder, listed.label, listed.entry)
    Copying.finish_one()
    outcome
  })

  prove every Move.copy_message returned outcome { outcomes.has(outcome) }

  // This step keeps the proof that no copy is made up quick.
  prove every outcome in outcomes {
    if outcome is :stored(found) | :refused(found, _) { was_found(found) }
  }

  prove if outcomes.all(outcome => outcome is not :unread(_)) { OldServer.download never failed }
  prove if outcomes.all(outcome => outcome is not :unread(_)) { OldServer.mailbox never called }

  for i, listed in batch { @remember(listed.folder, listed.entry, outcomes[i]) }
  pass.record(outcomes)
  outcomes
}

type CopyOutcome = stored(Found) | refused(Found, LogLine) | oversized(Found) | unread(LogLine)

// A message is uploaded as soon as it's fetched, so that only a few are in memory at a time. The
// labels of its other copies are added once every folder has been read.
fn Move.copy_message(self, pass: Pass, folder: Folder, label: Text, entry: Entry) -> CopyOutcome {
  // Rule 1 of NOTES.md. A copy is known by the contents that came from its own address, now or
  // under the same ETag in an earlier pass.
  claim if succeeds and result is :stored(found) | :refused(found, _) | :oversized(found) {
    found.label == label
      and found.date == entry.date
      and found.is_read == entry.is_read
      and (was_fetched_as(pass.owner, folder, entry, found.message_id)
        or @remembers(folder, entry, found.message_id))
  }

  claim before NewServer.upload(_, found, contents) {
    found.message_id == pass.owner.message_id(contents)
      and any OldServer.download returned fetched { fetched == contents }
  }

  // Rule 8, by the bytes that are sent. A copy is left behind only if it's over the limit.
  claim before NewServer.upload(_, _, contents) { fits(contents.size, @max_size) }
  claim if succeeds and result is :oversized(found) {
    not fits(entry.size, @max_size) and not pass.stored.has(found.message_id)
  }

  // It's only called stored if the new server has listed it or taken it.
  claim if succeeds and result is :stored(found) {
    pass.stored.has(found.message_id) or NewServer.upload(_, found) returned :stored
  }

  claim if succeeds and result is not :unread(_) {
    OldServer.download never failed and OldServer.mailbox never called
  }

  if version_of(folder, entry) is some(version) and @fetched.get(version) is some(known) {
    found = Found { message_id: known, label, date: entry.date, is_read: entry.is_read }
    if pass.stored.has(known) { return :stored(found) }
    if @is_over_limit(entry) { return :oversized(found) }
  }

  contents = @source.download(folder, entry) catch CallFailure(e) {
    @fail_if_server_is_down(e)
    return :unread(e.message)
  }

  message_id = pass.owner.message_id(contents)
  found = Found { message_id, label, date: entry.date, is_read: entry.is_read }
  if pass.stored.has(message_id) { return :stored(found) }
  if @is_over_limit(entry) { return :oversized(found) }
  match @target.upload(found, contents) {
    :stored => :stored(found)
    :refused(why) =>
      :refused(found, "the new server won't take message {entry.id} of {folder.title()}: {why}")
  }
}

// One damaged folder or message shouldn't hold up the rest, but there's no going on without the
// server.
fn Move.fail_if_server_is_down(self, failed_read: CallFailure) {
  if not failed_read.is_missing { _ = @source.mailbox() }
}

fn Pass.record(edit self, outcomes: [CopyOutcome]) {
  claim if @unread.is_empty() {
    (old @unread).is_empty() and every outcome in outcomes { outcome is not :unread(_) }
  }

  claim every found in old @copies { @copies.has(found) }
  claim every found in @copies {
    (old @copies).has(found) or any outcome in outcomes {
      outcome is :stored(same) | :refused(same, _) and same == found
    }
  }

  claim every outcome in outcomes {
    if outcome is :stored(found) | :refused(found, _) { @copies.has(found) }
  }

  for outcome in outcomes {
    match outcome {
      :stored(found) => if @stored.add(found.message_id) { @work.copied += 1 }
      :refused(_, problem) => @refused.push(problem)
      :oversized(_) => {}
      :unread(problem) => @unread.push(problem)
    }

    if outcome is :stored(found) | :refused(found, _) { @copies.push(found) }
  }
}

// Only an ETag says that the bytes at an address are unchanged, since a message's id can be reused.
// Even that is believed only with the same size and date, in case a server reuses its ETags too.
data Version { folder_id: Text, entry_id: Text, etag: Text, size: Size, date: Moment }

fn version_of(folder: Folder, entry: Entry) -> Version? {
  etag = try entry.etag
  Version { folder_id: folder.id, entry_id: entry.id, etag, size: entry.size, date: entry.date }
}

fn Move.remember(edit self, folder: Folder, entry: Entry, outcome: CopyOutcome) {
  if outcome is :stored(found) | :oversized(found) and version_of(folder, entry) is some(version) {
    @fetched[version] = found.message_id
  }
}
