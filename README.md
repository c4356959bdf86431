# mailmove
Moves a mailbox from a server with nested folders to one with labels, while staff keep using it.
Copies with the same contents become one message with several labels, and dates and read marks are
carried over. It repeats passes, picking up moves and deletions, until one is quiet: the old server
stood still and there was nothing left to do. API.md says what the two servers have to offer, and
NOTES.md what was decided where SPEC.md is silent.

## Running it
Build it, and try it against two stand-in servers:

    stet build
    python3 test/servers.py tmp/main

It prints:

    Pass 1: 3 copied, 1 updated, 0 deleted, 4 labels changed.
    Pass 2: 0 copied, 0 updated, 0 deleted, 0 labels changed.

    Folder          Label             Copies  Distinct  In label
    Inbox           Inbox                  2         2         2
    Clients > Acme  Clients/Acme           2         1         1
    Clients > ACME  Clients/ACME (2)       1         1         1
    100% done       100_ done              0         0         0

    Done. Every label matches its folder.

For a real move, set `OLD_URL`, `OLD_TOKEN`, `NEW_URL` and `NEW_TOKEN`, and run it once for each
mailbox. A URL has to be https, unless it's on the same machine. `--passes N` sets the most passes,
which is otherwise 10. Progress and problems go to standard error.

| Exit code | Meaning |
|-|-|
| 0 | Done, or a preview was printed |
| 1 | Not finished: the mailbox kept changing, or some mail couldn't be moved. The counts are printed |
| 2 | A wrong option or setting, or a map that's refused |
| 3 | A server is down, full or refuses the token, or another call that the run can't do without failed |
| 4 | Finished, apart from copies over the size limit, which are named |

It's safe to stop it and run it again. It keeps no files, so each run reads all of the old mail once,
but only uploads what's missing. **Stop running it once staff have switched to the new server,**
since it makes moved mail match the old one again.

In a label's name, what the new server forbids becomes `_`, and a long name is cut. If the name is
taken, even by one of the server's own labels such as Inbox, it gets a number.

## Leaving large messages behind
With `--max-size BYTES`, a copy that the old server lists as larger than that isn't uploaded. It
counts under Copies but not under Distinct, and the rest of the move goes on. The run ends with a list
on standard error of what to save by hand:

    mailmove: over the size limit: message 41 of Scans, dated 2026-11-05T08:30:00.000Z, 31457280 bytes

If nothing else is wrong, it then exits with 4, and in place of "Done" it says:

    Finished, apart from 1 copy over the size limit.

A large message that an earlier run has already moved stays, and is kept in step like any other. To
tell it from deleted mail, a run sometimes has to download the copies that are over the limit.

## Saying where folders go
`--map FILE` takes a JSON list of rules, which can serve the whole firm:

    [{"folder": ["INBOX"], "into": "inbox"},
     {"folder": ["Sent Items"], "into": "Sent"},
     {"folder": ["Clients"], "label": "Customers"},
     {"folder": ["Junk"], "skip": true}]

A rule covers the folder with exactly that path, case included, and all below it. The deepest rule
wins. One that covers no folder is noted on standard error, and does nothing.

| Rule | The folder | Folders below it |
|-|-|-|
| `label` | Its label gets this name | "Customers/Acme" |
| `into` | Its mail goes under a label that the new server already has, beside any other mail there | Labels of their own: "Inbox/Receipts" |
| `skip` | It's left out. **Mail that's only in such folders counts as gone, so an earlier run's copy is deleted** | Left out too |

A label that a folder goes `into` is *shared*. "In label" and "Done" count only this mailbox's moved
mail there, and on that mail it comes and goes as a folder's label does.

**A shared label isn't remembered.** Once no folder goes into it, because the map has changed or the
folder was renamed or deleted, it's someone else's label again. It stays on the moved mail that has
it, and keeps that mail from being deleted. So give every run the map.

Changing the map never uploads a message that's already there. A run exits with 2 if the file is
faulty, if two folders would go into one label, if an `into` label is missing or was created by a
move, or if every folder is left out.

`--preview`, with or without a map, prints each folder and the label that a first pass would give it.
It gives the same notes and refusals as a run, reads no mail and changes nothing.

## What's proved
The proofs start from what the servers answered, once it has been parsed, and stop at the calls that
are made. They say what a run never does, and what "Done" means, but not that a run gets there.

- Two copies get the same id on the new server exactly when their contents have the same SHA-256.
- A message is uploaded with just the bytes that were fetched, under the id of those bytes. A fetch
  is accepted only with the listed size and ETag. A copy that isn't fetched again gets the id that's
  remembered for its own folder, id, ETag, size and date. Remembering the right one there is only
  tested.
- Combining copies loses none, and makes up no label, date or read mark. A message has its copies'
  earliest date, and is read if any of them is.
- In a pass that accepts the map, a folder is left out exactly when the deepest rule that covers it
  says `skip`, and its messages are then never listed. A folder with an `into` rule of its own goes to
  a shared label, and any other to its own. Finding the shared label by its name is only tested.
- Whatever the map says, folders with different ids get different label ids. Their own labels get
  names that differ in more than case, from each other and from every other label that was listed on
  the new server. That those are the names that the map asks for is only tested.
- Nothing is deleted unless, in that same pass, every listed folder that isn't left out was listed in
  turn, every copy in it was fetched or recognized by its ETag, none of those calls failed, and the
  old server gave the same state before and after. For a message, that includes the copies over the
  size limit, and for a label it doesn't. Even then, a message is deleted only if its id is this
  move's and no copy had that id, and a label only if it's this move's and its folder wasn't listed,
  is left out or goes into a shared label.
- No upload has more bytes than the size limit. Each copy that a pass lists as over the limit is on
  its list of those left behind, unless its contents were found on the new server, and no copy within
  the limit is. A run that ends with 0, 1 or 4 reports each one on its last pass's list. Handing the
  option to the move, the words of the report, and that mail which was already moved is kept off the
  list, are only tested.
- An id counts as this move's exactly when it starts with `moved-`, 64 bits of the SHA-256 of the
  old mailbox's id, and a dash. Two mailboxes' moves share no id unless those bits are the same.
- Only listed folders' own labels are created or renamed. A shared label's id is never one that a move
  makes, so it's never renamed or deleted.
- Every call is a GET, apart from the five writes in src/new_server.stet. That those go to the new
  server is only tested. A preview makes none of them, and lists no messages.
- No change that's sent deletes a message that has someone else's label, takes such a label off,
  adds a label that the message wasn't found under, or alters the date or read mark of other mail.
  A shared label counts as someone else's, except on this mailbox's moved mail. That's by the new
  server's last listing. That a write is dropped if the message has changed since is only tested.
- No change that's sent takes from a moved message the label of a folder that wasn't read in full,
  or, while it has such a label, its read mark or an earlier date. Handing the plan the right list
  of such folders is only tested.
- If a complete pass plans no change, each message listed on the new server has the labels of just
  the folders that it was found in, apart from shared labels on other mail, and a moved one has its
  combined date and read mark. A moved one that wasn't found is still there only if it has someone
  else's label.
- Unless it's a preview, it exits with 0 or 4 only if its last pass listed all that isn't left out of
  an unchanged old server and read all of it that's within the size limit, and the check of the
  messages, below, passed against just the copies that this pass found and didn't leave behind. It's
  0 only if none was left behind, and 4 only if some were. That "Done" is printed only with 0 is only
  tested.
- The final count has a row for each folder that the last pass listed, even one whose messages
  couldn't be listed. The numbers in it, and printing it, are only tested.

## What's checked on every run
- Each label name is legal before it's sent.
- Before it says "Done" or "Finished", it lists the new server again, and checks that every folder's
  label is there and holds exactly the messages that were found in it and not left behind, with their
  dates and read marks. A shared label may hold other mail too. The check of the messages is proved to
  pass a listing exactly when it matches. Noticing that an empty folder's label is missing is only
  tested.

## What's only tested
- Everything to do with HTTP: addresses, paging, parsing, writing dates, retries, rate limits and
  conditional writes.
- That every planned change is sent, that a move finishes once the mailbox stands still, and that
  one that failed or was killed can be run again.
- Reading the map's file, noting rules that cover nothing, and that a map is refused just when it
  should be.
- The numbers and the text that are printed, including a preview's.

Whole runs are tested against fake servers, with staff acting at random on either one, random maps,
size limits, failed and late calls, rate limits, and two runs at once. The fakes check after every
write that no live mail was deleted or lost its folder's label, and that nothing of anyone else's
was harmed. A script kills and resumes the built program on 10,000 copies, and then brings in a map.
Another moves 4,000 with a limit of 25 MB, and then lowers it. By hand, 100,000 copies in 600
folders, one of them 50 MB, took one to three minutes against the stand-ins, and 120 MB of memory.
Bringing in the map took four. A run with a limit that most of 140,000 copies were over took two and
a half, and 220 MB. Up to eight messages are in memory at a time.

It hasn't met a real provider. NOTES.md says what it takes on trust.
