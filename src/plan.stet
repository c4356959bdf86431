// Decides how the messages that are already on the new server have to change.
import ./ids { Owner }
import ./mail { Filing }

// What a pass saw on the old server. It `is_complete` if all of it was read and nothing changed
// meanwhile. Otherwise a message that isn't here may only have moved to a folder that had been
// read. `read_in_full` has the label of each folder whose copies were all listed and fetched, while
// nothing changed. `shared` has the labels that folders go into, though the move didn't create
// them.
pub data Wanted {
  messages: Map<Text, Filing>,
  read_in_full: Set<Text>,
  is_complete: Bool,
  shared: Set<Text> = Set(),
}

pub type Change = refile(Filing) | delete

// Whether `label` stands for a folder on the message with this id. A shared label only does on the
// move's own mail.
fn is_folder_label(owner: Owner, wanted: Wanted, id: Text, label: Text) -> Bool {
  owner.owns(label) or (wanted.shared.has(label) and owner.owns(id))
}

fn other_labels(owner: Owner, wanted: Wanted, id: Text, filing: Filing) -> Set<Text> {
  claim every label: Text {
    result.has(label) == (filing.labels.has(label) and not is_managed(owner, wanted, id, label))
  }

  var labels = filing.labels
  labels.retain(label => not is_folder_label(owner, wanted, id, label))
  labels
}

// The labels of the folders where a message may still have a copy that the pass didn't see.
fn labels_in_doubt(owner: Owner, wanted: Wanted, id: Text, held: Filing) -> Set<Text> {
  claim every label: Text {
    result.has(label) == (held.labels.has(label) and is_in_doubt(owner, wanted, id, label))
  }

  if wanted.is_complete { return Set() }
  var labels = held.labels
  labels.retain(
    label => is_folder_label(owner, wanted, id, label) and not wanted.read_in_full.has(label)
  )
  labels
}

// Returns none if the message, which is filed as `held`, should stay as it is.
fn change_for(owner: Owner, wanted: Wanted, id: Text, held: Filing) -> Change? {
  claim if result is some(change) { is_harmless(owner, wanted, id, held, change) }
  claim if result is some(change) { spares_unread_copies(owner, wanted, id, held, change) }
  claim if result is none and wanted.is_complete { is_up_to_date(owner, wanted, id, held) }
  claim if result is some(:refile(filing)) {
    filing != held
      and if has_copy_in_doubt(owner, wanted, id, held) {
        adds_only_what_was_found(owner, wanted, id, held, filing)
      } else {
        is_up_to_date(owner, wanted, id, filing)
      }
  }

  var target = Filing { ..held, labels: other_labels(owner, wanted, id, held) }
  if owner.owns(id) {
    if wanted.messages.get(id) is some(filing) {
      target = Filing { ..filing, labels: target.labels.union(filing.labels) }

      // The earlier date and the read mark may have come from a copy that couldn't be read.
      in_doubt = labels_in_doubt(owner, wanted, id, held)
      if not in_doubt.is_empty() {
        target.labels.add_all(in_doubt)
        if held.date < target.date { target.date = held.date }
        if held.is_read { target.is_read = true }
      }
    } else if not wanted.is_complete {
      return none
    } else if target.labels.is_empty() {
      return :delete
    }
  }

  if target == held { none } else { :refile(target) }
}

// Returns the changes to make, by message id. `held` has every message on the new server.
pub fn changes(owner: Owner, wanted: Wanted, held: Map<Text, Filing>) -> Map<Text, Change> {
  claim every id, change in result {
    held.get(id) is some(filing) and is_harmless(owner, wanted, id, filing, change)
  }

  claim every id, change in result {
    held.get(id) is some(filing) and spares_unread_copies(owner, wanted, id, filing, change)
  }

  claim if result.is_empty() and wanted.is_complete {
    every id, filing in held { is_up_to_date(owner, wanted, id, filing) }
  }

  var planned = Map<Text, Change>()
  for id, filing in held {
    if change_for(owner, wanted, id, filing) is some(change) { planned[id] = change }
  }

  planned
}

// How many messages a pass would delete, out of all of this mailbox's moved mail.
pub data Wipe { deletions: Int, moved: Int }

// Returns none unless these changes delete so much that the old server may have lost it by mistake.
pub fn wipe_in(changes: Map<Text, Change>, owner: Owner, held: Map<Text, Filing>) -> Wipe? {
  deletions = changes.count((_, change) => change is :delete)
  moved = held.count((id, _) => owner.owns(id))
  if deletions >= 20 and deletions > moved - deletions { Wipe { deletions, moved } } else { none }
}

// At least 20 messages go, and they're more than half of this mailbox's moved mail.
pub spec fn deletes_most(
  changes: Map<Text, Change>,
  owner: Owner,
  held: Map<Text, Filing>,
) -> Bool {
  deleted = changes.count((_, change) => change is :delete)
  not (deleted < 20 or 2 * deleted <= held.count((id, _) => owner.owns(id)))
}

// The labels that the move may put on this message and take off it: those that it created, and on
// mail that it brought, the shared ones too.
pub spec fn is_managed(owner: Owner, wanted: Wanted, id: Text, label: Text) -> Bool {
  if owner.owns(id) { owner.owns(label) or wanted.shared.has(label) } else { owner.owns(label) }
}

// A message has the labels of exactly the folders that it's in, and its date and read mark. A moved
// one that's in no folder is only still there if someone has labeled it.
pub spec fn is_up_to_date(owner: Owner, wanted: Wanted, id: Text, held: Filing) -> Bool {
  if owner.owns(id) and wanted.messages.get(id) is some(filing) {
    held.date == filing.date and held.is_read == filing.is_read and every label: Text {
      if is_managed(owner, wanted, id, label) { held.labels.has(label) == filing.labels.has(label) }
    }
  } else {
    (every label in held.labels { not is_managed(owner, wanted, id, label) })
      and not (owner.owns(id) and held.labels.is_empty())
  }
}

// Only moved mail that's known to be gone is deleted, and only if nobody has labeled it. No message
// loses a label that the move doesn't manage, or gains one that it wasn't found under, and other
// mail keeps its date and read mark.
pub spec fn is_harmless(
  owner: Owner,
  wanted: Wanted,
  id: Text,
  held: Filing,
  change: Change,
) -> Bool {
  match change {
    :delete => owner.owns(id)
      and wanted.is_complete
      and not wanted.messages.has(id)
      and every label in held.labels { is_managed(owner, wanted, id, label) }
    :refile(filing) => (every label in held.labels {
      is_managed(owner, wanted, id, label) or filing.labels.has(label)
    })
      and (every label in filing.labels {
        held.labels.has(label)
          or (wanted.messages.get(id) is some(found) and found.labels.has(label))
      })
      and (owner.owns(id) or (filing.date == held.date and filing.is_read == held.is_read))
  }
}

// Whether this is the label of a folder that may have copies that the pass didn't see.
pub spec fn is_in_doubt(owner: Owner, wanted: Wanted, id: Text, label: Text) -> Bool {
  is_managed(owner, wanted, id, label)
    and not wanted.is_complete
    and not wanted.read_in_full.has(label)
}

pub spec fn has_copy_in_doubt(owner: Owner, wanted: Wanted, id: Text, held: Filing) -> Bool {
  owner.owns(id) and any label in held.labels { is_in_doubt(owner, wanted, id, label) }
}

// A moved message loses nothing that it may have from a folder that wasn't read in full.
pub spec fn spares_unread_copies(
  owner: Owner,
  wanted: Wanted,
  id: Text,
  held: Filing,
  change: Change,
) -> Bool {
  not has_copy_in_doubt(owner, wanted, id, held)
    or (change is :refile(filing)
      and filing.date <= held.date
      and (filing.is_read or not held.is_read)
      and every label in held.labels {
        filing.labels.has(label) or not is_in_doubt(owner, wanted, id, label)
      })
}

// Apart from what it's spared, a message is filed as it was found.
spec fn adds_only_what_was_found(
  owner: Owner,
  wanted: Wanted,
  id: Text,
  held: Filing,
  filing: Filing,
) -> Bool {
  wanted.messages.get(id) is some(found)
    and filing.date == (if held.date < found.date { held.date } else { found.date })
    and filing.is_read == (held.is_read or found.is_read)
    and every label: Text {
      if is_managed(owner, wanted, id, label) {
        filing.labels.has(label)
          == (found.labels.has(label)
            or (held.labels.has(label) and is_in_doubt(owner, wanted, id, label)))
      }
    }
}
