import ./testing/filings { ann, archive, filed, inbox }

// Whether these messages match a mailbox that has "m" in both folders. It's read in one of them.
fn matches(held: [(Text, Filing)]) -> Bool {
  copies = [
    Found { message_id: "m", label: inbox, date: Moment.from_seconds(1), is_read: true },
    Found { message_id: "m", label: archive, date: Moment.from_seconds(0), is_read: false },
  ]
  is_exact(ann, Set.of(["shared"]), copies, Map.of_pairs(held))
}

const in_step = filed([inbox, archive], is_read: true)

test "other people's labels and mail don't spoil a match" {
  expect matches([("m", in_step)])
  expect matches([
    ("m", filed([inbox, "starred", archive], is_read: true)),
    ("n", filed(["starred"], is_read: true)),
  ])
}

test "anything missing, extra or different does" {
  expect not matches([])
  expect not matches([("m", filed([inbox], is_read: true))])
  expect not matches([("m", filed([inbox, archive, ann.label_id("sent")], is_read: true))])
  expect not matches([("m", in_step), ("n", filed([inbox], is_read: true))])
  expect not matches([("m", filed([inbox, archive], is_read: true, seconds: 1))])
  expect not matches([("m", filed([inbox, archive], is_read: false))])
}

test "a shared label may hold other mail, but no moved mail from outside its folder" {
  shared = filed(["shared"], is_read: true)
  expect matches([("m", in_step), ("n", shared)])
  expect not matches([("m", in_step), (ann.message_id("n"), shared)])
}
