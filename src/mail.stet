// Combines the old server's copies into the messages that the new server should hold.

// All that the new server knows about a message, apart from its contents. `labels` has label ids.
pub data Filing { labels: Set<Text>, date: Moment, is_read: Bool }

// One copy of a message, in the folder that `label` stands for.
pub data Found { message_id: Text, label: Text, date: Moment, is_read: Bool }

// Whether one of the copies is of this message, and in this label's folder.
pub spec fn is_in_folder(copies: [Found], id: Text, label: Text) -> Bool {
  any found in copies { found.message_id == id and found.label == label }
}

// Whether this copy's message has its label, is no later than it, and is read if it is.
pub spec fn includes_copy(messages: Map<Text, Filing>, found: Found) -> Bool {
  messages.get(found.message_id) is some(filing)
    and filing.labels.has(found.label)
    and filing.date <= found.date
    and (filing.is_read or not found.is_read)
}

// Whether the date and the read mark each come from a copy of this message.
pub spec fn has_marks_of_copies(copies: [Found], id: Text, filing: Filing) -> Bool {
  (any found in copies { found.message_id == id and found.date == filing.date })
    and any found in copies { found.message_id == id and found.is_read == filing.is_read }
}

// Returns each distinct message's filing, by its id.
pub fn combine(copies: [Found]) -> Map<Text, Filing> {
  // No copy is lost.
  claim every found in copies { includes_copy(result, found) }

  // Nothing is made up: each label, date and read mark comes from a copy of that same message.
  claim every id, filing in result {
    (every label in filing.labels { is_in_folder(copies, id, label) })
      and has_marks_of_copies(copies, id, filing)
  }

  var messages = Map<Text, Filing>()
  for at, found in copies {
    invariant every earlier in copies[..at] { includes_copy(messages, earlier) }

    first = Filing { labels: Set(), date: found.date, is_read: found.is_read }
    edit filing = messages.get_or_insert(found.message_id, first)
    filing.labels.add(found.label)
    if found.date < filing.date { filing.date = found.date }
    if found.is_read { filing.is_read = true }
  }

  messages
}
