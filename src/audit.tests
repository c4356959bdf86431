const ann = Owner("ann")
const inbox = ann.label_id("inbox")
const archive = ann.label_id("archive")

fn filed(labels: [Text], seconds: u8 = 1, is_read: Bool = true) -> Filing {
  Filing { labels: Set.of(labels), date: Moment.from_seconds(seconds), is_read }
}

// Whether these messages match a mailbox that has "m" in both folders.
fn matches(held: [(Text, Filing)]) -> Bool {
  copies = [
    Found { message_id: "m", label: inbox, date: Moment.from_seconds(2), is_read: true },
    Found { message_id: "m", label: archive, date: Moment.from_seconds(1), is_read: false },
  ]
  is_exact(ann, Set.of(["shared"]), copies, Map.of_pairs(held))
}

test "other people's labels and mail don't spoil a match" {
  expect matches([("m", filed([inbox, archive]))])
  expect matches([("m", filed([inbox, "starred", archive])), ("n", filed(["starred"]))])
}

test "anything missing, extra or different does" {
  expect not matches([])
  expect not matches([("m", filed([inbox]))])
  expect not matches([("m", filed([inbox, archive, ann.label_id("sent")]))])
  expect not matches([("m", filed([inbox, archive])), ("n", filed([inbox]))])
  expect not matches([("m", filed([inbox, archive], seconds: 2))])
  expect not matches([("m", filed([inbox, archive], is_read: false))])
}

test "a shared label may hold other mail, but no moved mail from outside its folder" {
  expect matches([("m", filed([inbox, archive])), ("n", filed(["shared"]))])
  expect not matches([("m", filed([inbox, archive])), (ann.message_id("n"), filed(["shared"]))])
}
