# Notes

## Rules that must always hold
1. Two messages become one only if their contents match exactly, whatever their identifiers say.
   Messages that do match are stored once.
2. Whatever the map says, two different folders never end up as one label, and every label has a
   legal name.
3. When the command says that it's done, each label holds exactly the distinct messages of its
   folder, with their dates and read marks. Only a shared label, which is one that the map puts a
   folder `into`, may hold other mail too. "Finished" says the same of all but the copies that it
   names as left behind.
4. No mail is lost. The old server is only read, and a moved message is deleted from the new one
   only when it's known to be gone from every old folder that the map doesn't leave out.
5. Mail and labels that this move didn't create are never deleted or renamed, and that mail keeps
   its date and read mark.
6. A run that fails or is killed can simply be run again, and nothing is stored twice.
7. A shared label is never renamed or deleted, and mail that this move didn't bring never loses it.
8. A preview changes nothing on either server.
9. No message over the size limit is ever uploaded.
10. Every copy that's left behind for its size is named, and the run then never says "Done".
11. Without `--allow-deletions`, no pass deletes most of the moved mail, unless that's under 20
    messages.
12. No call that got a 429 or a 503 is repeated before its Retry-After is up.

## Other rules
- API.md defines both servers, and what makes a label name legal. Real providers will need
  src/old_server.stet and src/new_server.stet adapted.
- Staff stay on the old server until the move ends, so it wins: a pass puts back the date, read mark
  and labels of moved mail, and copies again what was deleted only on the new server.
- Other mail that's filed under a folder's label loses that label, unless it's shared. The message
  itself stays, with its other labels.
- If true copies disagree, the message is read if any copy is, and has the earliest date.
- Within one run, a copy that's listed again with the same address, ETag, size and date isn't fetched
  again. If a server reused all four for other contents, the run would take one message for the
  other, and only the next run would put that right.
- A write that timed out is taken not to land much later. If one does, after the run has said "Done",
  it can bring back a deleted message or a label's old name, and only the next run notices. So run
  the command once more just before staff switch.
- Contents are compared by the SHA-256 of all their bytes, so even a different line ending or
  `Received` header makes a different message.
- Deletions wait for a pass that read every folder that isn't left out, while nothing on the old
  server changed. Until then, a message that seems gone may only have been moved.
- A message that a pass finds gets the labels of the folders that it was found in. It loses a
  folder's label only in a pass that read all of that folder while nothing on the old server changed.
  Until then it also keeps its read mark and an earlier date, since they may come from a copy that
  wasn't seen. So while staff are busy, a message that they've moved is under both labels.
- The move isn't done if the new server no longer matches at the final count, even where the numbers
  agree: a label may be missing, or hold a different message, date or read mark.
- Of folders whose names clash, the first that's listed gets the plain one. But if a name is cut
  back to its ancestor's, the ancestor comes first.
- Of two folders with one path, the first that's listed is the ancestor of those below. A folder with
  an empty path is no folder's ancestor. Levels that aren't listed as folders get no number, so if ACME
  isn't listed, ACME > Bills gets "ACME/Bills" even beside a label Acme.
- A folder that's renamed keeps its label, which is renamed too. A deleted folder's label is deleted.
- A message that can't be fetched, stored, changed or deleted doesn't stop the others, as long as
  the server still answers other calls. It's named at the end, and the move isn't done.
- Nor does a folder whose messages can't be listed. Its row has `?` for its own counts.
- The run stops if the new server is full (507), or won't create, rename or delete a label.
- A call that times out or gets a 500, 502, 503 or 504 is tried up to five times, however others have
  fared. A 429 doesn't use up a try, but a 503 does, even with a Retry-After.
- A Retry-After holds for that method and address, whatever the query, for the rest of the run. Other
  calls go on meanwhile. A later run doesn't know of it.
- Each wait that a 429 or a 503 asks for is added to the call's total, even after its last try. At 15
  minutes the run stops with 3, and drops the calls that are under way.
- A 429 with no Retry-After is tried again for 15 minutes, and then the call fails. That stops the
  run, unless it was fetching a message or listing one folder.
- A try has 60 s, and one more for each 10,000 bytes of its message. A fetch or a list then goes on
  while it keeps up 1,250 bytes a second, which is an eighth of the slowest line, and is never silent
  for 60 s. An upload gets its time per byte once for each unfinished copy of its folder, up to eight.
- If the old server lists no folders at all, the run fails and changes nothing.
- Mail that reached the new server some other way isn't combined with moved mail. Nor is mail that
  was moved there from another old mailbox.
- A message that's deleted from the old server is kept on the new one if someone has given it a
  label of their own there. It only loses its folders' labels, even in a pass that holds back. It
  counts as moved mail there, but not as mail that would be deleted.

### With a map
- A rule covers the folder with exactly its path, and all below it. The deepest rule wins.
- A rule that covers no folder is noted once in a run, by the first pass that finds it so. One that
  only loses to deeper rules isn't noted.
- A `label` rule's name is cleaned, cut and numbered like any other, and has no first claim on it.
- An `into` label is found without regard to case or to how accents are encoded. Folders below take
  the name as the new server spells it, so they need that label even if the rule's own folder is gone.
- On this mailbox's moved mail, a shared label comes and goes as a folder's label does, and doesn't
  save a deleted message. Only that mail is counted. Once no folder goes into the label, it's someone
  else's again.
- A folder that's left out is never listed, and gives no date or read mark. Mail that's only in such
  folders counts as gone.
- The own label of a folder that's newly left out or shared goes as a deleted folder's does: it waits
  as other deletions do, but not for a message that the new server won't change.
- A map file is refused before any setting is looked at, with the number of each faulty rule. A null,
  a repeated field and `"skip": false` are faults. An empty list is a map that does nothing.
- Each pass refuses, before its first write, if two folders would go into one label, if a folder's
  `into` label is missing or was created by any mailbox's move, or if every folder is left out. That
  exits with 2 and prints no counts, even if earlier passes wrote.
- A preview gives a run's notes and refusals, and the names that its first pass would choose. A later
  pass may drop a number, once the label that had the plain name has given it up.

### With a size limit
- A copy that's over the limit isn't left behind if its message is on the new server already, from a
  run with a higher limit or none. It's counted, refiled and deleted like any other, and isn't named.
- Only its contents can show that. So a pass fetches the copies that are over the limit if the new
  server has moved mail that no other copy accounts for, as it does before any message is deleted.
  Otherwise they aren't fetched.
- If such a fetch fails, rule 4 comes first: deletions wait and the run exits with 1, as for any copy
  that can't be read. The failure is reported, and the copy is also in the list of those left behind.
- That list comes with the counts, so a run that stops with 2 or 3 prints neither.
