# Notes

## Rules that must always hold
1. Two messages become one only if their contents match exactly, whatever their identifiers say.
   Messages that do match are stored once.
2. Whatever the map says, two different folders never end up as one label, and every label has a
   legal name.
3. When the command says that it's done, each label holds exactly the distinct messages of its
   folder, with their dates and read marks. Only a shared label, which is one that the map puts a
   folder `into`, may hold other mail too. "Finished" says the same of all but the copies that it
   names as left behind.
4. No mail is lost. The old server is only read, and a moved message is deleted from the new one
   only when it's known to be gone from every old folder that the map doesn't leave out.
5. Mail and labels that this move didn't create, shared labels included, are never deleted or
   renamed. That mail keeps its date, its read mark and any shared label.
6. A run that fails or is killed can simply be run again, and nothing is stored twice.
7. A preview changes nothing on either server.
8. No message over the size limit is ever uploaded. Every copy that's left behind for its size is
   named along with the counts, and the run then never says "Done".
9. Without `--allow-deletions`, no pass deletes most of the moved mail, unless that's under 20
   messages.
10. No call that got a 429 or a 503 is repeated before its Retry-After is up.

## Other rules
These are the ones that SPEC.md and README.md don't give.

### Copies and changes
- All of a message's bytes are compared, so even a different line ending or `Received` header makes a
  different message.
- Within one run, a copy that's listed again with the same address, ETag, size and date isn't fetched
  again. If a server reused all four for other contents, the run would take one message for the
  other, and only the next run would put that right.
- A message that a pass finds gets the labels of the folders that it was found in. It loses a
  folder's label only in a pass that read all of that folder while nothing on the old server changed.
  Until then it also keeps its read mark and an earlier date, since they may come from a copy that
  wasn't seen. So while staff are busy, a message that they've moved is under both labels.
- The move isn't done if the new server no longer matches at the final count, even where the numbers
  agree: a label may be missing, or hold a different message, date or read mark.
- A write that timed out is taken not to land much later. If one does, after the run has said "Done",
  it can bring back a deleted message or a label's old name, and only the next run notices.

### Other people's mail and labels
- Mail that reached the new server some other way, even by another mailbox's move, isn't combined with
  moved mail. If it's filed under a folder's own label, it loses that label and keeps its others.
- A message that's deleted from the old server is kept on the new one if someone has given it a
  label of their own there. It only loses its folders' labels, even in a pass that holds back. It
  counts as moved mail there, but not as mail that would be deleted.

### Names
- Of folders whose names clash, the first that's listed gets the plain one. But if a name is cut
  back to its ancestor's, the ancestor comes first. A `label` rule's name is cleaned, cut and numbered
  like any other, and has no first claim on it.
- A label keeps its number until the plain name is free, which is a pass after another label gave that
  up. So a run may drop a number that its preview showed.
- Of two folders with one path, the first that's listed is the ancestor of those below. A folder with
  an empty path is no folder's ancestor. Levels that aren't listed as folders get no number, so if ACME
  isn't listed, ACME > Bills gets "ACME/Bills" even beside a label Acme.

### Failures
- A message that can't be fetched, stored, changed or deleted doesn't stop the others, as long as
  the server still answers other calls. It's named at the end, and the move isn't done. The same goes
  for a folder whose messages can't be listed, whose row has `?` for its own counts.
- The run stops if the new server is full (507), or won't create, rename or delete a label. If the old
  server lists no folders at all, it stops and changes nothing.
- A run that stops with 2 or 3 prints no counts, and no list of the copies that were left behind.
- A call that times out or gets a 500, 502, 503 or 504 is tried up to five times, however others have
  fared. A 503 uses up a try even with a Retry-After, but a 429 doesn't.
- The Retry-After of a 429 or a 503 holds for that method and address, whatever the query, for the rest
  of the run. Other calls go on meanwhile. It counts toward the call's 15 minutes even after its last
  try, and a run that stops for it drops the calls that are under way.
- The Retry-After of a 500, 502, 504 or 507 is only waited for between one call's tries. The call fails
  if those waits would be longer in all than about five tries' time.
- A 429 with no Retry-After is tried again for 15 minutes, and then the call fails. That stops the
  run, unless it was fetching a message or listing one folder.
- A try has 60 s, and one more for each 10,000 bytes of its message. A fetch or a list then goes on
  while it keeps up 1,250 bytes a second, which is an eighth of the slowest line, and is never silent
  for 60 s. An upload gets its time per byte once for each unfinished copy of its folder, up to eight.

### With a map
- A map file is refused before any setting is looked at, with the number of each faulty rule. A null,
  a repeated field and `"skip": false` are faults. An empty list is a map that does nothing.
- Each pass checks the map against the servers before its first write, so a run may be refused after
  earlier passes wrote.
- A rule that covers no folder is noted once in a run, by the first pass that finds it so. One that
  only loses to deeper rules isn't noted.
- An `into` label is found without regard to case or to how accents are encoded. Folders below take
  the name as the new server spells it, so they need that label even if the rule's own folder is gone.
- A folder that's left out is never listed, and gives no date or read mark.
- The own label of a folder that's newly left out or shared goes as a deleted folder's does: it waits
  as other deletions do, but not for a message that the new server won't change.

### With a size limit
- A pass fetches the copies that are over the limit just when the new server has moved mail that no
  other copy accounts for, as it does before any message is deleted.
- If such a fetch fails, rule 4 comes first: deletions wait and the run exits with 1, as for any copy
  that can't be read. The failure is reported, and the copy is also in the list of those left behind.
