# Notes

## Open questions
1. **What do the two servers' APIs look like?** SPEC.md doesn't say, so API.md defines both, along
   with what makes a label name legal. Real providers will need src/old_server.stet and
   src/new_server.stet adapted.
2. **Do staff work on the new server before the move ends?** We assume that they stay on the old
   one, which therefore wins: a pass puts back the date, read mark and labels of moved mail, and
   copies again what was deleted only on the new server.
3. **What if other mail is filed under a folder's label on the new server?** The counts have to
   match, so a pass takes that label off. The message itself stays, with its other labels.
4. **What if true copies disagree?** The message is read if any copy is, and has the earliest date.
5. **Can the old server's ETags be trusted?** Within one run, a copy that's listed again with the same
   address, ETag, size and date isn't fetched again. If a server reused all four for other contents,
   the run would take one message for the other, and only the next run would put that right. The
   alternative is to fetch everything in every pass, for which staff would have to stay out of the
   mailbox far longer.
6. **Can a write that timed out take effect much later?** We assume not. If one does, after the run
   has said "Done", it can bring back a deleted message or a label's old name, and only the next run
   notices. Ruling that out needs a way to cancel a call on the new server. Until there's one, run
   the command once more just before staff switch.
7. **Should the old Inbox go into the new server's own?** Today it gets a label of its own, such as
   "Inbox (2)", so that its count can match. Sharing would mean either taking new mail out of the
   inbox, or giving up that count.

## Rules that must always hold
1. Two messages become one only if their contents match exactly, whatever their identifiers say.
   Messages that do match are stored once.
2. Two different folders never end up as one label, and every label has a legal name.
3. When the command says that it's done, each label holds exactly the distinct messages of its
   folder, with their dates and read marks.
4. No mail is lost. The old server is only read, and a moved message is deleted from the new one
   only when it's known to be gone from the old one.
5. Mail and labels that this move didn't create are never deleted or renamed, and that mail keeps
   its date and read mark.
6. A run that fails or is killed can simply be run again, and nothing is stored twice.

## Other rules
- Contents are compared by the SHA-256 of all their bytes, so even a different line ending or
  `Received` header makes a different message.
- Deletions wait for a pass that read all of the old server while nothing on it changed. Until then,
  a message that seems gone may only have been moved.
- A message that a pass finds gets the labels of the folders that it was found in. It loses a
  folder's label only in a pass that read all of that folder while nothing on the old server changed.
  Until then it also keeps its read mark and an earlier date, since they may come from a copy that
  wasn't seen. So while staff are busy, a message that they've moved is under both labels.
- The move isn't done if the new server no longer matches at the final count, even where the numbers
  agree: a label may be missing, or hold a different message, date or read mark.
- A folder that's renamed keeps its label, which is renamed too. A deleted folder's label is deleted.
- A message that can't be fetched, stored, changed or deleted doesn't stop the others, as long as
  the server still answers other calls. It's named at the end, and the move isn't done.
- Nor does a folder whose messages can't be listed. Its row has `?` for its own counts.
- The run stops if the new server is full (507), or won't create, rename or delete a label.
- A call that gets a 429 waits, for as long as any Retry-After asks, and is tried again for 15 minutes.
  One that times out or gets a 500, 502, 503 or 504 is tried up to five times.
- If the old server lists no folders at all, the run fails and changes nothing.
- Mail that reached the new server some other way isn't combined with moved mail. Nor is mail that
  was moved there from another old mailbox.
- A message that's deleted from the old server is kept on the new one if someone has given it a
  label of their own there. It only loses its folders' labels.
