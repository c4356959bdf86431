import ./testing/filings { ann, archive, filed, inbox }

const moved = ann.message_id("hello")

fn seen(filing: Filing) -> Wanted {
  Wanted { messages: Map.of_pairs([(moved, filing)]), read_in_full: Set(), is_complete: true }
}

fn nothing(is_complete: Bool) -> Wanted {
  Wanted { messages: Map(), read_in_full: Set(), is_complete }
}

test "a message that's in step is left alone" {
  expect change_for(ann, seen(filed([inbox])), moved, filed(["starred", inbox])) is none
}

test "a move and a read mark are carried over, beside someone's own label" {
  expect change_for(ann, seen(filed([archive], true)), moved, filed([inbox, "starred"]))
    == :refile(filed([archive, "starred"], true))
}

test "a message is deleted only after a complete look at the old server" {
  held = Map.of_pairs([(moved, filed([inbox]))])
  expect changes(ann, nothing(true), held) == Map.of_pairs([(moved, Change.delete)])
  expect changes(ann, nothing(false), held).is_empty()
}

test "a message loses a label and a read mark only if that folder was read in full" {
  held = filed([inbox, archive], true)
  var wanted = Wanted { ..seen(filed([inbox])), read_in_full: Set.of([inbox]), is_complete: false }
  expect change_for(ann, wanted, moved, held) is none
  wanted.read_in_full.add(archive)
  expect change_for(ann, wanted, moved, held) == :refile(filed([inbox]))
}

test "a deleted message that someone has labeled only leaves its folders" {
  expect change_for(ann, nothing(true), moved, filed([inbox, "keep"])) == :refile(filed(["keep"]))
}

test "other mail is never deleted, but can't stay under a folder's label" {
  expect change_for(ann, nothing(true), "native", filed([])) is none
  expect change_for(ann, nothing(true), "native", filed([inbox], true)) == :refile(filed([], true))
}

fn sharing(wanted: Wanted) -> Wanted { Wanted { ..wanted, shared: Set.of(["INBOX"]) } }

test "on moved mail, a shared label comes and goes as a folder's does" {
  expect change_for(ann, sharing(seen(filed(["INBOX"]))), moved, filed([inbox]))
    == :refile(filed(["INBOX"]))
  expect change_for(ann, sharing(seen(filed([archive]))), moved, filed(["INBOX", archive]))
    == :refile(filed([archive]))
  expect change_for(ann, sharing(nothing(true)), moved, filed(["INBOX"])) == :delete

  in_doubt = Wanted { ..sharing(seen(filed([archive]))), is_complete: false }
  expect change_for(ann, in_doubt, moved, filed(["INBOX", archive], true)) is none
}

test "other mail keeps a shared label, even if another mailbox's move brought it" {
  id: Text = each("native", Owner("bo").message_id("hello"))
  expect change_for(ann, sharing(nothing(true)), id, filed(["INBOX"])) is none
  expect change_for(ann, sharing(nothing(true)), id, filed(["INBOX", archive]))
    == :refile(filed(["INBOX"]))
}
