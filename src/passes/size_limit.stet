// The copies that are over --max-size, and which of them are left behind.
part of passes

fn Move.is_over_limit(self, entry: Entry) -> Bool { @max_size is some(most) and entry.size > most }

pub fn ListedCopy.size_notice(self) -> LogLine {
  details: LogLine = "dated {dates.format(@entry.date)}, {@entry.size} bytes"
  "over the size limit: message {@entry.id} of {@folder.title()}, {details}"
}

// A run with a higher limit may have moved some of the copies that are over this one. Only their
// contents can tell that mail from mail that's gone from the old server, so they're fetched
// unless the other copies account for all of the moved mail.
fn Move.recognize_oversized(edit self, edit pass: Pass, listing: Listing) {
  claim if succeeds and pass.unread.is_empty() {
    (old pass.unread).is_empty() and no_read_failed() and OldServer.mailbox never called
  }

  claim OldServer.entries never called
  claim if succeeds { kept_every_copy(pass.copies) }
  claim every found in old pass.copies { pass.copies.has(found) }
  claim if succeeds {
    every found in pass.copies { (old pass.copies).has(found) or was_found(found) }
  }

  // It looks at every copy if there's any message that might be deleted.
  claim if succeeds and not has_all_moved(pass.owner, pass.copies, listing) {
    every left in old pass.left_behind {
      Move.copy_message(folder: left.folder, entry: left.entry) returned _
    }
  }

  claim every Move.copy_message returned outcome {
    if outcome is :oversized(found) { not listing.filings.has(found.message_id) }
  }

  claim every left in pass.left_behind { (old pass.left_behind).has(left) }
  claim if succeeds {
    every left in old pass.left_behind {
      pass.left_behind.has(left)
        or Move.copy_message(folder: left.folder, entry: left.entry) returned :stored(_)
    }
  }

  if pass.left_behind.is_empty() or pass.accounts_for_moved_mail(listing) { return }

  // The plan is made from this listing, so it has to count even what another run has just stored.
  pass.stored = Set.of(listing.filings.keys())
  candidates = pass.left_behind.keys()
  outcomes = @copy_batch(edit pass, candidates)
  prove every i, left in candidates {
    if outcomes[i] is :stored(_) {
      Move.copy_message(folder: left.folder, entry: left.entry) returned :stored(_)
    }
  }

  pass.left_behind = Set()
  for i, oversized in candidates {
    invariant every at in 0..i {
      outcomes[at] is :stored(_) or pass.left_behind.has(candidates[at])
    }

    if outcomes[i] is not :stored(_) { pass.left_behind.add(oversized) }
    if outcomes[i] is :unread(_) { pass.read_in_full.swap_remove(oversized.label) }
  }
}

// Whether the pass has found a copy of every moved message that's listed.
fn Pass.accounts_for_moved_mail(self, listing: Listing) -> Bool {
  claim result == has_all_moved(@owner, @copies, listing)

  messages = mail.combine(@copies)
  listing.filings.all((id, _) => not @owner.owns(id) or messages.has(id))
}
