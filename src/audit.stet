// The last look at the new server, before a move is called done. It doesn't use the plan, so that a
// mistake there can't pass for a match.
import ./ids { Owner }
import ./mail { Filing, Found }

// Whether `held`, which has every message on the new server by its id, is what these copies make.
// `shared` has the labels that folders go into, though the move didn't create them.
pub fn is_exact(owner: Owner, shared: Set<Text>, copies: [Found], held: Map<Text, Filing>) -> Bool {
  claim result == holds_exactly(owner, shared, copies, held)

  messages = mail.combine(copies)
  has_all = messages.all(
    (id, wanted) => held.get(id) is some(filing)
      and filing.labels.has_all(wanted.labels)
      and filing.date == wanted.date
      and filing.is_read == wanted.is_read
  )

  has_all and held.all((id, filing) => filing.labels.all(label => {
    is_counted = owner.owns(label) or (shared.has(label) and owner.owns(id))
    not is_counted or (messages.get(id) is some(wanted) and wanted.labels.has(label))
  }))
}

// Rule 3 of NOTES.md. Each copy's message is under its folder's label, with the earliest date of
// its copies, and is read only if one of them is. A folder's own label holds nothing else, and a
// shared one holds no other mail of this move's.
pub spec fn holds_exactly(
  owner: Owner,
  shared: Set<Text>,
  copies: [Found],
  held: Map<Text, Filing>,
) -> Bool {
  (every found in copies {
    mail.includes_copy(held, found)
      and mail.has_marks_of_copies(copies, found.message_id, held[found.message_id])
  })
    and every id, filing in held {
      every label in filing.labels {
        if owner.owns(label) or (owner.owns(id) and shared.has(label)) {
          mail.is_in_folder(copies, id, label)
        }
      }
    }
}
