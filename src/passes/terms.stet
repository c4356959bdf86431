// Terms for the claims about a pass. Most are about the calls that a function has made so far.
part of passes

// All that the map doesn't leave out was listed, all of it that's within the size limit was read,
// and nothing on the old server changed meanwhile.
spec fn saw_whole_mailbox(map: FolderMap, max_size: Int?) -> Bool {
  listed_every_folder(map)
    and looked_at_copies_within(max_size)
    and no_read_failed()
    and stood_still()
}

// The code has its own test, so that a slip there can't change the claims too.
spec fn fits(size: Int, max_size: Int?) -> Bool {
  if max_size is some(most) { size <= most } else { true }
}

spec fn listed_every_folder(map: FolderMap) -> Bool {
  OldServer.folders returned _
    and after OldServer.folders returned listed {
      every folder in listed {
        map.leaves_out(folder.path) or OldServer.entries(_, folder) called
      }
    }
}

spec fn looked_at_every_copy() -> Bool {
  after OldServer.entries(_, folder) returned entries {
    every entry in entries { Move.copy_message(folder: folder, entry: entry) returned _ }
  }
}

spec fn looked_at_copies_within(max_size: Int?) -> Bool {
  after OldServer.entries(_, folder) returned entries {
    every entry in entries {
      if fits(entry.size, max_size) { Move.copy_message(folder: folder, entry: entry) returned _ }
    }
  }
}

// Each listed copy that's over the limit is one of these, or was found to be on the new server.
spec fn has_all_left_behind(copies: Set<ListedCopy>, max_size: Int?) -> Bool {
  after OldServer.entries(_, folder) returned entries {
    every entry in entries {
      fits(entry.size, max_size)
        or (any left in copies { left.folder == folder and left.entry == entry })
        or Move.copy_message(folder: folder, entry: entry) returned :stored(_)
    }
  }
}

spec fn has_all_moved(owner: Owner, copies: [Found], listing: Listing) -> Bool {
  every id, _ in listing.filings {
    if owner.owns(id) {
      any found in copies { found.message_id == id }
    }
  }
}

spec fn no_read_failed() -> Bool {
  OldServer.entries never failed and OldServer.download never failed
}

// The old server always gave the same state, and was asked again after all else had been read from
// either server.
spec fn stood_still() -> Bool {
  (every OldServer.mailbox returned a {
    every OldServer.mailbox returned b { a == b }
  })
    and (after OldServer.folders returned _ { OldServer.mailbox returned _ })
    and (after OldServer.entries returned _ { OldServer.mailbox returned _ })
    and (after Move.copy_folder returned _ { OldServer.mailbox returned _ })
    and (after Move.recognize_oversized returned _ { OldServer.mailbox returned _ })
    and (after NewServer.labels returned _ { OldServer.mailbox returned _ })
    and after NewServer.messages returned _ { OldServer.mailbox returned _ }
}

spec fn kept_every_copy(copies: [Found]) -> Bool {
  every Move.copy_message returned outcome {
    if outcome is :stored(found) | :refused(found, _) { copies.has(found) }
  }
}

spec fn was_found(found: Found) -> Bool {
  any Move.copy_message returned outcome {
    outcome is :stored(same) | :refused(same, _) and same == found
  }
}

spec fn was_never_found(id: Str) -> Bool {
  every Move.copy_message returned outcome {
    if outcome is :stored(found) | :refused(found, _) | :oversized(found) { found.message_id != id }
  }
}

spec fn was_fetched_as(owner: Owner, folder: Folder, entry: Entry, id: Text) -> Bool {
  any OldServer.download(_, from, listed) returned contents {
    from == folder and listed == entry and id == owner.message_id(contents)
  }
}

// This leaves version_of out on purpose, so that a slip there can't change the claim too.
spec fn Move.remembers(self, folder: Folder, entry: Entry, id: Text) -> Bool {
  Entry { id: entry_id, size, date, .. } = entry
  entry.etag is some(etag)
    and @fetched.get(Version { folder_id: folder.id, entry_id, etag, size, date }) == id
}

// Whether this is an id of the move of the mailbox that's being read.
spec fn is_ours(id: Str) -> Bool {
  any OldServer.mailbox returned mailbox { Owner(mailbox.id).owns(id) }
}

spec fn is_own_label_of_listed_folder(map: FolderMap, id: Str) -> Bool {
  any OldServer.mailbox returned mailbox {
    any OldServer.folders returned listed {
      any folder in listed {
        layout.has_own_label(map, folder) and id == Owner(mailbox.id).label_id(folder.id)
      }
    }
  }
}

spec fn was_assigned(id: Str, name: Text) -> Bool {
  label_names.assign.calls.size == 1
    and last NewServer.labels returned listed
    and last label_names.assign(_, listed) returned names
    and names.get(id) == name
}
