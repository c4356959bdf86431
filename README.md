# mailmove
Moves a mailbox from a server with nested folders to one with labels, while staff keep using it.
Copies with the same contents become one message with several labels, and dates and read marks are
carried over. It repeats passes, picking up moves and deletions, until one is quiet: the old server
stood still and there was nothing left to do. API.md says what the two servers have to offer, and
NOTES.md what was decided where SPEC.md is silent.

## Running it
Build it, and try it against two stand-in servers:

    stet build
    python3 test/servers.py tmp/main

It prints:

    Pass 1: 3 copied, 1 updated, 0 deleted, 4 labels changed.
    Pass 2: 0 copied, 0 updated, 0 deleted, 0 labels changed.

    Folder          Label             Copies  Distinct  In label
    Inbox           Inbox                  2         2         2
    Clients > Acme  Clients/Acme           2         1         1
    Clients > ACME  Clients/ACME (2)       1         1         1
    100% done       100_ done              0         0         0

    Done. Every label matches its folder.

For a real move, set `OLD_URL`, `OLD_TOKEN`, `NEW_URL` and `NEW_TOKEN`, and run it once for each
mailbox. A URL has to be https, unless it's on the same machine. `--passes N` sets the most passes,
which is otherwise 10. Progress and problems go to standard error.

| Exit code | Meaning |
|-|-|
| 0 | Done, or a preview was printed |
| 1 | Not finished: the mailbox kept changing, some mail couldn't be moved, or a pass held back from deleting. The counts are printed |
| 2 | A wrong option or setting, or a map that's refused |
| 3 | A server is down, full, refuses the token or would keep a call waiting for 15 minutes, or another call that the run can't do without failed |
| 4 | Finished, apart from copies over the size limit, which are named |

It's safe to stop it and run it again. It keeps no files, so each run reads all of the old mail once,
but only uploads what's missing. **Stop running it once staff have switched to the new server,**
since it makes moved mail match the old one again.

A steady line of 10,000 bytes a second in all is enough. Up to eight calls share it, and are taken
to get about even shares.

A call that gets a 429 or a 503 isn't repeated until its Retry-After is up. If that would keep it
waiting for 15 minutes or more in all, the run stops, and names the server and the wait that it asked
for. Wait that long before you run it again.

In a label's name, what the new server forbids becomes `_`, and a long name is cut. If the name is
taken, even by one of the server's own labels such as Inbox, it gets a number. A subfolder's name
builds on the one that its nearest listed ancestor really got, as in "ACME (2)/Bills", unless a rule
below that ancestor covers it. A label that has some other name is renamed.

## When most of the mail is gone
An old mailbox that suddenly looks empty may be a closed account's. So a pass *holds back* if it
would delete at least 20 messages, and more than half of this mailbox's moved mail, counting what it
has just copied. Mail that a `skip` rule would delete counts too. The pass then deletes no message or
label, and leaves those messages as they are. It does its other work, and the run prints the counts
and exits with 1:

    mailmove: not finished: 250 of the 251 moved messages would be deleted, so the last pass deleted nothing. If they should go, run it with --allow-deletions

`--allow-deletions` lifts this rule, and no other.

**Smaller losses are still followed:** up to 19 messages, or up to half of the moved mail, in each
pass.

**A mailbox is known only by its id.** Another old server's mailbox with the same id is taken for the
same one, so the first one's mail counts as gone. If a mailbox's id changes, its mail is stored again.

## Leaving large messages behind
With `--max-size BYTES`, a copy that the old server lists as larger than that isn't uploaded. It
counts under Copies but not under Distinct, and the rest of the move goes on. The run ends with a list
on standard error of what to save by hand:

    mailmove: over the size limit: message 41 of Scans, dated 2026-11-05T08:30:00.000Z, 31457280 bytes

If nothing else is wrong, it then exits with 4, and in place of "Done" it says:

    Finished, apart from 1 copy over the size limit.

A large message that an earlier run has already moved stays, and is kept in step like any other. To
tell it from deleted mail, a run sometimes has to download the copies that are over the limit.

## Saying where folders go
`--map FILE` takes a JSON list of rules, which can serve the whole firm:

    [{"folder": ["INBOX"], "into": "inbox"},
     {"folder": ["Sent Items"], "into": "Sent"},
     {"folder": ["Clients"], "label": "Customers"},
     {"folder": ["Junk"], "skip": true}]

A rule covers the folder with exactly that path, case included, and all below it. The deepest rule
wins. One that covers no folder is noted on standard error, and does nothing.

| Rule | The folder | Folders below it |
|-|-|-|
| `label` | Its label gets this name | "Customers/Acme" |
| `into` | Its mail goes under a label that the new server already has, beside any other mail there | Labels of their own: "Inbox/Receipts" |
| `skip` | It's left out. **Mail that's only in such folders counts as gone, so an earlier run's copy is deleted** | Left out too |

A label that a folder goes `into` is *shared*. "In label" and "Done" count only this mailbox's moved
mail there, and on that mail it comes and goes as a folder's label does.

**A shared label isn't remembered.** Once no folder goes into it, because the map has changed or the
folder was renamed or deleted, it's someone else's label again. It stays on the moved mail that has
it, and keeps that mail from being deleted. So give every run the map.

Changing the map never uploads a message that's already there. A run exits with 2 if the file is
faulty, if two folders would go into one label, if an `into` label is missing or was created by a
move, or if every folder is left out.

`--preview`, with or without a map, prints each folder and the label that a first pass would give it.
It gives the same notes and refusals as a run, reads no mail and changes nothing.

## Known limits
- Folders are copied one after another, so one stalled fetch holds up the later folders until it's
  given up. For a message of 25 MB, that's about 43 minutes a try.
- A repeated option replaces the first, so of two `--map` files only the second is used.
- If the new server puts a label of its own on all mail, such as "All Mail", mail that staff delete
  on the old server is kept on the new one.
- Two names that only the new server takes for one, as it may with Turkish "IŞIK" and "Işık", stop the
  run until a `label` rule renames one of the folders.
- A few odd ids, such as `..;x`, can't be used in an address, so that folder or message can't be read.

## What's proved
The proofs start from the options, the map and the servers' answers, once those have been read and
handed to the move. They stop at the calls that it makes and the exit code that it chooses. They say
what a run never does, and what "Done" means, but not that a run gets there.

"Moved mail" is what this mailbox's move brought to the new server, and "other mail" is the rest. A
folder's "own label" is the one that the move created for it.

**Recognizing copies**
- Two copies get the same id on the new server exactly when their contents have the same SHA-256.
- A message is uploaded with just the bytes that were fetched, under the id of those bytes. A fetch
  is accepted only with the listed size and ETag.
- A copy that isn't fetched again gets the id that's remembered for its folder, id, ETag, size and
  date. Remembering the right id is only tested.
- Combining copies loses none, and makes up no label, date or read mark. A message has its copies'
  earliest date, and is read if any of them is.
- A message or a label counts as this move's exactly when its id starts with `moved-`, 64 bits of the
  SHA-256 of the old mailbox's id, and a dash. Two mailboxes' moves share no id unless those bits match.

**Folders and labels**
- A folder is left out exactly when the deepest rule that covers it says `skip`. Its messages are
  then never listed.
- A folder with an `into` rule of its own goes to a shared label, and any other to its own label.
  Finding the shared label by its name is only tested.
- Whatever the map says, two folders never get the same label.
- An own label's name differs in more than case from every other label's that was listed or named in
  that pass. Case goes by Unicode's default rules, so Turkish "IŞIK" and "Işık" count as different.
  That the names are those that the map asks for, and build on their ancestors', is only tested.
- Only listed folders' own labels are created or renamed. A shared label is never renamed or deleted.

**Deleting**
- Nothing is deleted except in a *complete* pass. That's one that listed every folder that isn't left
  out, and fetched each copy or recognized it by its ETag, while none of those calls failed and the
  old server's state stayed the same. It may pass over copies that are over the size limit, but then
  it deletes no message.
- A message is deleted only if it's moved mail, and the pass found no copy of it.
- A label is deleted only if this move created it, and its folder is gone, is left out or goes into a
  shared label.
- Without `--allow-deletions`, a pass holds back exactly when its plan would delete at least 20
  messages, and more than half of the moved mail in the new server's last listing. It then deletes no
  message or label, and the run makes no further pass and doesn't choose 0 or 4. That its other work
  goes ahead is only tested.

**Changing messages**

These rules are about the plan of changes, which is made from what a pass found and from the new
server's last listing. Handing the plan the right labels, dates and read marks, and the right list of
folders that were read in full, is only tested. So is dropping a write if the message has changed
since the listing.
- A message never loses someone else's label, and isn't deleted while it has one. A shared label
  counts as someone else's, except on moved mail.
- A message only gains the labels of folders that it was found in. Other mail keeps its date and read
  mark.
- Unless the pass is complete, moved mail keeps the label of a folder that wasn't read in full. While
  it has such a label, it also keeps its read mark and an earlier date.
- If a complete pass plans no change, moved mail has just its folders' labels, besides other people's,
  and its combined date and read mark. Other mail has no folder's own label. Moved mail that wasn't
  found is still there only if it has someone else's label.

**The size limit**
- No upload has more bytes than the limit.
- Each copy over the limit is on its pass's list of those left behind, unless its contents were found
  on the new server. No copy within the limit is on that list.
- A run that ends with 0, 1 or 4 reports every copy on its last pass's list.
- Two things are only tested for a large message that an earlier run moved: that it's kept off the
  list, and that it's filed under the right folders' labels. The final check wouldn't notice a wrong
  label there.

**Finishing**
- A run chooses exit code 0 or 4 only if its last pass was complete, and the final check of the
  messages, below, passed against just the copies that this pass found and didn't leave behind.
- It chooses 0 only if no copy was left behind, and 4 only if some were.
- The final count has a row for each folder that the last pass listed, even one whose messages
  couldn't be listed.

**Writing to the servers**
- Every call is a GET, apart from the five writes in src/new_server.stet. That those go to the new
  server is only tested.
- A preview makes none of those writes, and lists no messages.

## What's checked on every run
- Each label name is legal before it's sent.
- Before it says "Done" or "Finished", it lists the new server again, and checks that every folder's
  label is there and holds exactly the messages that were found in it and not left behind, with their
  dates and read marks. A shared label may hold other mail too. The check of the messages is proved to
  pass a listing exactly when it matches. Noticing that an empty folder's label is missing is only
  tested.

## What's only tested
- Everything to do with HTTP: addresses, paging, reading bodies, parsing, writing dates, retries, time
  limits and conditional writes. That includes waiting out a Retry-After, and stopping for one that's
  too long.
- That every planned change is sent, that a move finishes once the mailbox stands still, and that
  one that failed or was killed can be run again.
- Reading the map's file, noting rules that cover nothing, and that a map is refused just when it
  should be.
- Handing the options and the map to the move.
- That the program exits with the code that the run chose, or with 2 or 3 if the run stops, and that
  it prints "Done" only with 0.
- The numbers and the text that are printed, including a preview's and the list of copies left behind.

Whole runs are tested against fake servers, with staff acting at random on either one, random maps,
folder trees, size limits, failed and late calls, rate limits, slow lines, and two runs at once. The
fakes check after every write that no live mail was deleted or lost its folder's label, that the pass
isn't deleting most of the moved mail, and that nothing of anyone else's was harmed. They check at
every call that its Retry-After is up. slow/slow_line.py runs the built program over a slow line.
A script kills and resumes it on 10,000 copies, and then brings in a map.
Another moves 4,000 with a limit of 25 MB, and then lowers it. By hand, 100,000 copies in 600
folders, one of them 50 MB, took one to three minutes against the stand-ins, and 120 MB of memory.
Bringing in the map took four. A run with a limit that most of 140,000 copies were over took two and
a half, and 220 MB. Up to eight messages are in memory at a time.

It hasn't met a real provider. NOTES.md says what it takes on trust.
