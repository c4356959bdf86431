# Reviews

## 2027-01-07, of 11ca4d1
Two bugs, both in waiting out a rate limit. I found no lost mail and no false "Done".

I ran the built program against stand-ins that enforce API.md's rules for labels. I tried:
- the ticket's cases 5 to 7, and odd values of `--max-size`;
- 400 random mailboxes, each moved in four rounds with staff at work during a run and with changing
  maps and limits. A second run in each round matched a separate model, and no upload was too large;
- odd ids, cursors, dates, folder names and unknown JSON fields, and URLs with a path;
- 403, 404, 429, 503, 507, and a 413 that comes before the upload ends;
- a page of 16 MiB, 15,000 folders (28 s), and eight copies of 300 MB over the limit.

### Bugs
**1. A Retry-After of 15 minutes or more is ignored, and the calls go on at full speed.**
- Input: one folder with 200 messages, and no options. The old server answers each
  `GET /folders/F/messages/M` with 429 and `Retry-After: 900`, as a download quota would, and answers
  its other calls as usual. 3600 does the same.
- Right answer: no more fetches until that time is up. NOTES.md says that a call that gets a 429
  "waits, for as long as any Retry-After asks". If that's too long, the run could stop with 3, as it
  does when an upload or `GET /mailbox` gets the same answer.
- What it did: sent 400 fetches in 0.2 s, each message once in each of two passes. It named all 200
  as "can't fetch", and exited with 1. With `Retry-After: 899` it sends eight and waits.

**2. A Retry-After is ignored if the 429's body is larger than the message that's being fetched.**
- Input: one message of 2,000 bytes. For 60 s, the old server answers its fetch with 429, an error
  page of 8,000 bytes, and a Retry-After of the seconds that are left.
- Right answer: one more fetch, after 60 s, by the same rule of NOTES.md. That's what it does with a
  body of 100 or 2,001 bytes, and with a 503 of any of these sizes.
- What it did: fetched again after 0.9, 2, 5, 11, 20, 51 and 89 s, so six times too early, and logged
  "its body is over the call's max_body". The move then finished. 2,002 bytes is enough to show it.

### For the owner to decide
README.md or NOTES.md names the first five, and they look deliberate. I saw each one.
1. **A copy over the limit can hold up deletions,** though the ticket says that such copies "hold
   nothing else up". After case 5, delete C, and have the old server answer 403 to a fetch of D. Every
   run then keeps C under Clients and exits with 1, where the ticket has C deleted and 4.
2. **One deletion downloads all the copies over the limit.** With eight of 300 MB, deleting a message
   of one byte took 1.5 GB of memory. If someone has starred the deleted message on the new server, so
   that it's kept, every later run downloads them again.
3. **A run that stops with 3 names no copy,** even one that it had passed over for its size, though
   the ticket says that every copy that's left behind is named.
4. **Deleted mail can stay in the new Inbox.** Move INBOX `into` Inbox, delete the folder and run it
   again. Its mail stays under Inbox, and the run says "Done", with a note that the rule is idle.
5. **A later run can take mail away, and only counts it.** A new `skip` rule deletes that folder's
   moved mail. Mail that staff filed under a moved label on the new server loses it, and may be left
   with no label at all.
6. **Turkish names can stop a whole move.** The program takes "IŞIK" and "Işık" for different names.
   Against a server that takes them for one, every run gets a 409 and exits with 3 before it copies
   anything. API.md doesn't say whose rules for case apply.
7. **A few ids that API.md allows can't be used,** such as `..;x`, `%2e%2e` and `a\..\b`. The folder is
   named as unreadable, and the run exits with 1. I doubt that a real server has them.
