# mailmove
mailmove is for a firm that's changing mail providers. It moves one mailbox from a server with nested
folders to a server with labels, while staff keep reading their mail on the old one, which it never
changes.

The old server keeps a separate *copy* of a message in each folder. The new one stores the message
once, with a label for each folder. Copies become one message only if their contents match exactly.
That message has the earliest of their dates, and is read if any of them is.

A run works in *passes*. Each pass reads the old mailbox and brings the new one in step, so it picks
up what staff have moved or deleted meanwhile. The run ends when a pass is *quiet*, which means that
the old mailbox didn't change and there was nothing left to do. It then prints a count for every
folder.

API.md says what the two servers have to offer. The program hasn't met a real provider yet, and one
whose calls differ will need src/old_server.stet and src/new_server.stet adapted. NOTES.md has the
finer rules, and AGENTS.md is a map of the code.

## Try it
From the top of this project, build the program and run it against two stand-in servers that hold a
small sample mailbox:

    stet build
    python3 test/servers.py tmp/main

The second command prints this. Its first two lines are progress, which goes to standard error, as
problems do.

    copied 2 from Inbox
    copied 1 from "Clients > ACME"
    Pass 1: 3 copied, 1 updated, 0 deleted, 4 labels changed.
    Pass 2: 0 copied, 0 updated, 0 deleted, 0 labels changed.

    Folder          Label             Copies  Distinct  In label
    Inbox           Inbox                  2         2         2
    Clients > Acme  Clients/Acme           2         1         1
    Clients > ACME  Clients/ACME (2)       1         1         1
    100% done       100_ done              0         0         0

    Done. Every label matches its folder.

"Copies" counts what the folder lists, "Distinct" the different messages among those, and "In label"
what the new server holds under the folder's label. The last two agree when the move is done.

## A real move
Take these steps for each mailbox.

1. **Say where the mailbox is.** A URL has to be https, unless it's on the same machine.

       export OLD_URL=https://old.example/ann OLD_TOKEN=...
       export NEW_URL=https://new.example/ann NEW_TOKEN=...

2. **Preview the labels.** This prints each folder and the label that a first pass would give it. It
   reads no mail and changes nothing.

       tmp/main --preview

3. **If some folders should go elsewhere, write a map** (see "Saying where folders go"), and preview
   that. A preview gives the same notes and refusals as a run. Leave `--map` out below if you have none.

       tmp/main --map firm.json --preview

4. **Move the mail,** while staff keep working. If the new provider refuses large messages, add
   `--max-size` (see "Leaving large messages behind").

       tmp/main --map firm.json

5. **Run it again, with the same options, as often as you like.** It's safe to stop a run at any point.
   The program keeps no files, so each run reads all of the old mail again. It doesn't upload a message
   that was on the new server when the pass began, but identical copies of a new message in one folder
   are each uploaded, though only one is stored.

6. **Run it a last time just before staff switch,** once they've stopped using the old server. Check
   that it says "Done", or that it says "Finished" and you've saved the large messages that it names.

7. **Don't run it after the switch.** It would undo staff's work on the moved mail, by putting back
   the old labels, dates and read marks, and copying again what they had deleted.

A run makes at most 10 passes, or as many as `--passes N` says. Its exit code says how it ended:

| Exit code | Meaning |
|-|-|
| 0 | The move is done, or a preview was printed. |
| 1 | The move isn't finished, because the mailbox kept changing, some mail couldn't be moved, a label didn't match its folder, or a pass held back from deleting. The counts are printed. |
| 2 | An option or a setting is wrong, or the map was refused. |
| 3 | A server is down, is full, refuses the token or asks for too long a wait, or another call that the run can't do without failed. |
| 4 | The move is finished, apart from copies over the size limit, which are named. |

## How labels are named
A label is named after its folder's path. What the new server forbids in a name becomes `_`, and a
long name is cut. If the name is taken, even by one of the server's own labels such as Inbox, it gets
a number. A subfolder's name builds on the one that its nearest listed ancestor really got, as in
"ACME (2)/Bills", unless a map's rule below that ancestor covers it. A label is renamed when its name
should change, as when its folder is renamed, and is deleted with its folder.

## Saying where folders go
`--map FILE` takes a JSON list of rules, which can serve the whole firm:

    [{"folder": ["INBOX"], "into": "inbox"},
     {"folder": ["Sent Items"], "into": "Sent"},
     {"folder": ["Clients"], "label": "Customers"},
     {"folder": ["Junk"], "skip": true}]

A rule covers the folder with exactly that path, case included, and all below it. The deepest rule
wins. One that covers no folder is noted on standard error, and does nothing.

| Rule | The folder | Folders below it |
|-|-|-|
| `label` | Its label gets this name. | They get names such as "Customers/Acme". |
| `into` | Its mail goes under a label that the new server already has, beside any other mail there. | They get labels of their own, such as "Inbox/Receipts". |
| `skip` | It's left out. **Mail that's only in such folders counts as gone, so an earlier run's copy is deleted.** | They're left out too. |

A label that a folder goes `into` is *shared*. "In label" and "Done" count only this mailbox's moved
mail there, and on that mail it comes and goes as a folder's label does.

**A shared label isn't remembered.** Once no folder goes into it, because the map has changed or the
folder was renamed or deleted, it's someone else's label again. It stays on the moved mail that has
it, and keeps that mail from being deleted. So give every run the map.

Changing the map never uploads a message that's already there. A run exits with 2 if the file is
faulty, if two folders would go into one label, if an `into` label is missing or was created by any
mailbox's move, or if every folder is left out.

## Leaving large messages behind
With `--max-size BYTES`, a copy that the old server lists as larger than that isn't uploaded. It
counts under Copies but not under Distinct, and the rest of the move goes on. The run ends with a list
on standard error of what to save by hand:

    mailmove: over the size limit: message 41 of Scans, dated 2026-11-05T08:30:00.000Z, 31457280 bytes

If nothing else is wrong, it then exits with 4, and in place of "Done" it says:

    Finished, apart from 1 copy over the size limit.

A large message that an earlier run has already moved stays, and is counted and kept in step like any
other. To tell it from deleted mail, a run sometimes has to download the copies that are over the
limit.

## When most of the mail is gone
An old mailbox that suddenly looks empty may be a closed account's. So a pass *holds back* if it
would delete at least 20 messages, and more than half of this mailbox's moved mail, counting what it
has just copied. Mail that a `skip` rule would delete counts too. The pass then deletes no message or
label, and leaves those messages as they are. It does its other work, and the run prints the counts
and exits with 1:

    mailmove: not finished: 250 of the 251 moved messages would be deleted, so the last pass deleted nothing. If they should go, run it with --allow-deletions

`--allow-deletions` lifts this rule, and no other. **Smaller losses are followed without it:** a pass
deletes up to 19 messages, or up to half of the moved mail.

## Slow lines and busy servers
A steady line of 10,000 bytes a second in all is enough. Up to eight calls share it, and are taken to
get about even shares. Against the stand-ins, 100,000 copies take one to three minutes and about
120 MB of memory. Up to eight messages are in memory at a time.

A busy server may answer with 429 or 503, and ask for a wait with Retry-After. The program waits that
long before it repeats the call. If one call's waits would come to 15 minutes or more, the run stops,
and names the server and the wait that it asked for. Wait that long yourself before you run it again,
since a later run doesn't know of it.

## Known limits
- A mailbox is known only by its id. Another old server's mailbox with the same id is taken for the
  same one, so the first one's mail counts as gone. If a mailbox's id changes, its mail is stored again.
- Folders are copied one after another, so one stalled fetch holds up the later folders until it's
  given up. For a message of 25 MB, that's about 43 minutes a try.
- A repeated option replaces the first, so of two `--map` files only the second is used.
- If the new server puts a label of its own on all mail, such as "All Mail", mail that staff delete
  on the old server is kept on the new one.
- Two names that only the new server takes for one, as it may with Turkish "IŞIK" and "Işık", stop the
  run until a `label` rule renames one of the folders.
- A few odd ids, such as `..;x`, can't be used in an address, so that folder or message can't be read.

## What's proved, and what's only tested
The program is written in Stet, whose compiler can prove a rule for every possible input. These
proofs cover what the program decides to do with the answers that it has read from the servers. They
say what a run never does, but not that it finishes. `stet prove --list-claims` has their exact words.

**These rules are proved:**
- Two fetched copies count as one message exactly when their contents have the same SHA-256 hash, and
  an upload has just the bytes that were fetched.
- Two folders never get the same label, whatever the map says.
- Nothing is deleted unless the pass listed every folder that isn't left out, none of its lists or
  fetches failed, and the old mailbox didn't change meanwhile.
- A message is deleted only if this move brought it and the pass found no copy of it. A label is
  renamed or deleted only if this move created it.
- The changes that a pass plans never take someone else's label off a message, or change the date or
  read mark of mail that this move didn't bring. On moved mail, a shared label counts as a folder's.
- Without `--allow-deletions`, a pass deletes nothing if it would delete at least 20 messages and more
  than half of the moved mail.
- No upload is over the size limit, and a run that prints its counts names each copy that it left
  behind.
- A run chooses exit code 0 or 4 only after a quiet pass with no problems, and only if each folder's
  label then holds exactly the messages that this pass found in it and didn't leave behind, with their
  dates and read marks. A shared label may hold other mail too.
- A preview writes to neither server.

**One rule is checked on every run:** each label's name is legal before it's sent.

**Everything else is only tested.** That includes:
- All that has to do with HTTP, such as addresses, pages, dates, retries, waits and time limits, and
  that only the new server is written to.
- Reading the options and the map, refusing a map, and giving each label the name that it should have.
- Recognizing a copy from an earlier pass without fetching it again, and filing a large message that an
  earlier run moved under the right labels.
- That a pass plans its changes from the right labels, dates and read marks, and sends them all.
- That a move finishes once the mailbox stands still, even after a run failed or was killed.
- What's printed, and that the program exits with the code that the run chose.

The tests run the whole program against fake servers, with staff acting at random, failing calls and
two runs at once. `stet test --scripts` runs them, and also moves large mailboxes over real sockets.
