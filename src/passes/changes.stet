// Brings the new server's labels, and the messages that it already has, in step with a pass.
part of passes

// `paths` has what each label is to be named after, and `labels` each existing label's name, both
// by id.
fn Move.name_labels(self, edit work: Work, paths: Map<Text, NamePath>, labels: Map<Text, Text>) {
  claim before NewServer.put_label(_, id, _) { paths.has(id) }

  for label, name in label_names.assign(paths, labels) {
    if labels.get(label) == name { continue }
    @target.put_label(label, name)
    work.labels_changed += 1
  }
}

// What was left undone of a plan. `refused` has a line for each change that the new server wouldn't
// make. Those don't count as work, so that they don't call for another pass. `held_back` is set if
// no message was deleted because too many would have been.
data Unchanged { refused: List<LogLine>, held_back: Wipe? }

fn Move.change_messages(
  self,
  edit work: Work,
  owner: Owner,
  wanted: Wanted,
  listing: Listing,
) -> Unchanged {
  claim before NewServer.delete(_, _, id) {
    owner.owns(id)
      and wanted.is_complete
      and not wanted.messages.has(id)
      and listing.filings.has(id)
  }

  // Rule 9. All that it deletes is in one plan, which spares most of the moved mail.
  claim plan.changes.calls.size <= 1
  claim before NewServer.delete(_, _, id) {
    any plan.changes returned planned {
      planned.get(id) is some(:delete)
        and (@allows_deletions or not plan.deletes_most(planned, owner, listing.filings))
    }
  }

  claim if succeeds {
    any plan.changes returned planned {
      (result.held_back is not none)
        == (not @allows_deletions and plan.deletes_most(planned, owner, listing.filings))
    }
  }

  // It reads no more mail, so what rule 4 needs still holds at each deletion.
  claim OldServer.entries never called and Move.copy_message never called

  // What's sent is what the plan's claims are about.
  claim before NewServer.refile(_, _, id, filing) {
    listing.filings.get(id) is some(held)
      and plan.is_harmless(owner, wanted, id, held, :refile(filing))
      and plan.spares_unread_copies(owner, wanted, id, held, :refile(filing))
  }

  claim before NewServer.delete(_, _, id) {
    listing.filings.get(id) is some(held) and plan.is_harmless(owner, wanted, id, held, :delete)
  }

  changes = plan.changes(owner, wanted, listing.filings)
  held_back = if @allows_deletions { none } else { plan.wipe_in(changes, owner, listing.filings) }
  ids = changes.keys().filter(id => held_back is none or changes[id] is not :delete)
  problems = tasks.map(ids, max_tasks: calls_at_once, id => match changes[id] {
    :refile(filing) => @target.refile(listing, id, filing)
    :delete => @target.delete(listing, id)
  })

  var refused = List<LogLine>()
  for i, id in ids {
    if problems[i] is some(problem) {
      refused.push(problem)
    } else if changes[id] is :delete {
      work.deleted += 1
    } else {
      work.updated += 1
    }
  }

  Unchanged { refused, held_back }
}

fn Move.delete_labels(
  self,
  edit work: Work,
  owner: Owner,
  paths: Map<Text, NamePath>,
  labels: Map<Text, Text>,
) {
  claim before NewServer.delete_label(_, id) { owner.owns(id) and not paths.has(id) }

  for label, _ in labels {
    if not owner.owns(label) or paths.has(label) { continue }
    @target.delete_label(label)
    work.labels_changed += 1
  }
}
