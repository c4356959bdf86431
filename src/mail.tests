fn at(seconds: u8) -> Moment { Moment.from_seconds(seconds) }

test "copies make one message, with every label, the earliest date and any read mark" {
  messages = combine([
    Found { message_id: "m", label: "a", date: at(5), is_read: false },
    Found { message_id: "n", label: "a", date: at(1), is_read: false },
    Found { message_id: "m", label: "b", date: at(3), is_read: true },
    Found { message_id: "m", label: "a", date: at(4), is_read: false },
  ])
  expect messages == Map.of_pairs([
    ("m", Filing { labels: Set.of(["a", "b"]), date: at(3), is_read: true }),
    ("n", Filing { labels: Set.of(["a"]), date: at(1), is_read: false }),
  ])
}

test "the order of the copies makes no difference" (copies: List<Found>) {
  doubled = copies + copies.map(found => Found { ..found, message_id: "same" })
  expect combine(doubled) == combine(doubled.reversed())
}
