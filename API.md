# What the command expects of the two servers
Each URL stands for one mailbox, and each call carries `Authorization: Bearer TOKEN`. Dates are
RFC 3339, and are carried over to the microsecond. Unknown JSON fields are ignored.

A list comes in pages, as `{"items": […], "next": "CURSOR"}`. The next page is at the same path with
`?after=CURSOR`, and the last page has no `next`. A page has at most 16 MiB.

## The old server, which has folders
| Call | Answer |
|-|-|
| `GET /mailbox` | `{"id": "ann@firm.example", "state": "812"}` |
| `GET /folders` | A list of `{"id": "f7", "path": ["Clients", "Acme"]}`, at every depth. There's at least one |
| `GET /folders/F/messages` | A list of `{"id": "41", "size": 2210, "date": "…", "read": true, "etag": "\"x9\""}` |
| `GET /folders/F/messages/M` | The message's `size` bytes, with its `ETag` header |

- `state` takes a value that it never had before whenever anything in the mailbox changes.
- A folder or a message that's gone is a 404.
- A folder's `id` is its own, and stays the same when it's renamed. No id is empty, and none has `.`
  or `..` as a whole part between slashes.
- A message's `id` only says where to fetch it. It may be used in other folders, or used again.
- `etag` is optional. If it's given, it's the strong ETag of that address, so it changes whenever
  the bytes there do.

## The new server, which has labels
The caller chooses the id of what it creates.

| Call | What it does |
|-|-|
| `GET /labels` | Lists `{"id": "…", "name": "Clients/Acme"}`, including the server's own labels |
| `PUT /labels/L` with `{"name": "…"}` | Creates or renames a label. 409 if another has the name |
| `DELETE /labels/L` | Deletes a label, and takes it off its messages. 404 if it's gone |
| `GET /messages` | Lists `{"id": "…", "etag": "\"3\"", "labels": ["L"], "date": "…", "read": true}` |
| `PUT /messages/M?label=L&date=…&read=true` with `If-None-Match: *` | Stores the body unchanged. 412 if M exists, and 413 or 422 if the server won't take this message |
| `PATCH /messages/M` with `If-Match` and `{"labels": […], "date": "…", "read": true}` | Replaces those three |
| `DELETE /messages/M` with `If-Match` | Deletes a message |

- A message's `etag` takes a value that it never had before whenever the message changes. A call
  whose `If-Match` is out of date gets 412, and one for a message that's gone gets 404.
- A call that would give a message a label that doesn't exist gets 409.

### Legal label names
- A name has at most 200 bytes of UTF-8, and `/` separates its levels.
- No level is empty, or begins or ends with a space.
- It has no ASCII control character, and none of `\ " * % ^`.
- No two labels have names that differ only in case, or in how an accent is encoded.
