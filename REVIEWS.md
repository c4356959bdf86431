# Reviews

## 2027-01-07, of 11ca4d1
Two bugs, both in waiting out a rate limit. I found no lost mail and no false "Done".

I ran the built program against stand-ins that enforce API.md's rules for labels. I tried:
- the ticket's cases 5 to 7, and odd values of `--max-size`;
- 400 random mailboxes, each moved in four rounds with staff at work during a run and with changing
  maps and limits. A second run in each round matched a separate model, and no upload was too large;
- odd ids, cursors, dates, folder names and unknown JSON fields, and URLs with a path;
- 403, 404, 429, 503, 507, and a 413 that comes before the upload ends;
- a page of 16 MiB, 15,000 folders (28 s), and eight copies of 300 MB over the limit.

### Bugs
**1. A Retry-After of 15 minutes or more is ignored, and the calls go on at full speed.**
- Input: one folder with 200 messages, and no options. The old server answers each
  `GET /folders/F/messages/M` with 429 and `Retry-After: 900`, as a download quota would, and answers
  its other calls as usual. 3600 does the same.
- Right answer: no more fetches until that time is up. NOTES.md says that a call that gets a 429
  "waits, for as long as any Retry-After asks". If that's too long, the run could stop with 3, as it
  does when an upload or `GET /mailbox` gets the same answer.
- What it did: sent 400 fetches in 0.2 s, each message once in each of two passes. It named all 200
  as "can't fetch", and exited with 1. With `Retry-After: 899` it sends eight and waits.

**2. A Retry-After is ignored if the 429's body is larger than the message that's being fetched.**
- Input: one message of 2,000 bytes. For 60 s, the old server answers its fetch with 429, an error
  page of 8,000 bytes, and a Retry-After of the seconds that are left.
- Right answer: one more fetch, after 60 s, by the same rule of NOTES.md. That's what it does with a
  body of 100 or 2,001 bytes, and with a 503 of any of these sizes.
- What it did: fetched again after 0.9, 2, 5, 11, 20, 51 and 89 s, so six times too early, and logged
  "its body is over the call's max_body". The move then finished. 2,002 bytes is enough to show it.

### For the owner to decide
README.md or NOTES.md names the first five, and they look deliberate. I saw each one.
1. **A copy over the limit can hold up deletions,** though the ticket says that such copies "hold
   nothing else up". After case 5, delete C, and have the old server answer 403 to a fetch of D. Every
   run then keeps C under Clients and exits with 1, where the ticket has C deleted and 4.
2. **One deletion downloads all the copies over the limit.** With eight of 300 MB, deleting a message
   of one byte took 1.5 GB of memory. If someone has starred the deleted message on the new server, so
   that it's kept, every later run downloads them again.
3. **A run that stops with 3 names no copy,** even one that it had passed over for its size, though
   the ticket says that every copy that's left behind is named.
4. **Deleted mail can stay in the new Inbox.** Move INBOX `into` Inbox, delete the folder and run it
   again. Its mail stays under Inbox, and the run says "Done", with a note that the rule is idle.
5. **A later run can take mail away, and only counts it.** A new `skip` rule deletes that folder's
   moved mail. Mail that staff filed under a moved label on the new server loses it, and may be left
   with no label at all.
6. **Turkish names can stop a whole move.** The program takes "IŞIK" and "Işık" for different names.
   Against a server that takes them for one, every run gets a 409 and exits with 3 before it copies
   anything. API.md doesn't say whose rules for case apply.
7. **A few ids that API.md allows can't be used,** such as `..;x`, `%2e%2e` and `a\..\b`. The folder is
   named as unreadable, and the run exits with 1. I doubt that a real server has them.

## 2027-01-07, of 5cfd344, a second look
Three more bugs. Again I found no lost mail, and no false "Done" outside the gaps that NOTES.md names.
The code is the same as in the review above, so its two bugs are still open.

I ran the built program against stand-ins, and tried what that review didn't:
- gzip, chunks, bodies with no length, 204, redirects, dropped connections and a Retry-After date;
- one failure followed by another kind, early answers to a 20 MB upload, and flaky or slow servers;
- signals and a second run, output that's full, closed or slowly read, and odd tokens;
- map files that are cut short, doubled, in other encodings, or behind a link or a pipe;
- 5,476 names that clash by case or accent across Unicode, and 3,000 random ones, many too long;
- 80,000 copies in one folder, 200,000 other messages on the new server, one message in 8,000
  folders, and one of 1.1 GB. None took over 16 s of the program's own time.

### Bugs
**1. Beside some damaged messages, a single 503 isn't tried again, and stops the whole run.**
- Input: a folder of 200 messages whose fetches always get 500, and after it an Inbox of 10 good ones.
  The 100th `GET /mailbox` gets a 503, with no Retry-After. Every other call works.
- Right answer: that call is tried again, Inbox is moved, the 200 are named, and the run exits with 1,
  as it does without the 503. NOTES.md says that a 503 is "tried up to five times", and that a message
  that can't be fetched "doesn't stop the others, as long as the server still answers other calls".
- What it did: logged "not retried, because a site keeps failing and its retry budget is used up", and
  exited with 3 after 35 s, in three runs of three. It moved nothing, named no message and printed no
  counts. With 40 damaged messages and a 503 on the 50th call, it moved Inbox and then exited with 3.

**2. On a slow line that works, a folder of larger messages isn't moved.**
- Input: one folder with eight messages of 400,000 bytes. The old server sends 25,000 bytes a second
  in all, shared evenly among the fetches, and never stalls or fails.
- Right answer: "Done" in a little over two minutes. The same eight, each in a folder of its own,
  took 129 s on that line. src/calls.stet says that it "allows for a line as slow as 10 KB/s".
- What it did: all eight fetches timed out, five times each, and pass 1 copied nothing. Pass 2 began
  the same way. I stopped it after 570 s and 48 fetches, with no message stored.

**3. True copies in one folder are each uploaded in full.** This only wastes time and traffic.
- Input: one folder with 500 messages and then the same 500 again, as after importing them twice.
- Right answer: 500 uploads, as when the second 500 are in another folder. README.md says that a run
  "only uploads what's missing".
- What it did: sent 1,000, half of them long after their message was stored. With 200 copies of one
  message of 1 MB, it sent 200 MB. What's stored, and the counts, were right.

### For the owner to decide
I saw each of these. README.md or NOTES.md names the last four.
1. **An old mailbox that looks empty wipes the moved mail.** If the folders are listed but hold nothing,
   as a closed account's might, a run deletes all of it and says "Done". Only a list with no folders
   is refused. Should a run ask before it deletes most of a mailbox?
2. **A mailbox is known by its `id` alone,** and API.md doesn't say that it's unique or lasting. Moving
   another old server's mailbox with the same id deleted the first one's mail from the new server. If
   the id changes, even from `ann` to `Ann`, everything is stored twice. Both runs said "Done".
3. **A 503 with a long Retry-After isn't waited for,** much as in the first review's bug 1, though
   NOTES.md only promises that for a 429. With 600 s on fetches, or 3,600 s on uploads, 200 messages
   made 400 such calls in under 2 s, and exit 1. It did wait for 120 s and 300 s, respectively.
4. **One stalled fetch holds up all later folders.** For a message of 3 MB that was six minutes. By the
   same rule it would be 43 minutes for 25 MB.
5. **A subfolder doesn't follow its parent's number.** With folders Acme and ACME, ACME gets "ACME (2)",
   but ACME > Bills gets "ACME/Bills", which is below the other folder's label.
6. **A second `--map` silently replaces the first,** so a folder that the first one skips is moved.
7. **A run after the switch undoes staff's work.** It made read mail unread, brought back deleted mail
   and undid a label's new name, and said "Done".
8. **"Done" can be wrong until the next run,** if an upload that got a 504 lands late, or if the old
   server reuses an address, ETag, size and date. The next run mended both.
9. **One message that can never be fetched holds up every deletion,** in all folders. Only skipping its
   whole folder, or removing it from the old server, gets past it.
10. **If the new server labels all mail itself,** as with "All Mail", deleted mail is kept there, and
    the run says "Done" with no note of it.
