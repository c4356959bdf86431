// The mailboxes and maps that tests start from.
import server/scenarios { Peers }
import ./command { mailmove }
import ./fake_old { FakeOld, day }
import ./map_model { MapRule, rule }
import ./servers { Servers }

with Peers = Servers {}

// ## An office's mail, which most tests start with

pub const yes = "Message-ID: <1@x>\r\n\r\nyes"
pub const no = "Message-ID: <1@x>\r\n\r\nno!"

// The invoice is filed three times. The two letters have the same Message-ID, and the same size.
pub fn office_mail() -> FakeOld {
  var source = FakeOld {}
  source.put_folder("in", ["Inbox"])
  source.put_folder("acme", ["Clients", "Acme"])
  source.put_folder("empty", ["100% done"])
  source.add("in", "invoice", day(3))
  source.add("in", yes, day(4), is_read: true)
  source.add("in", no, day(5))
  source.add("acme", "invoice", day(2), is_read: true)
  source.add("acme", "invoice", day(6))
  source
}

// Leaves every kind of change for the next run to make.
pub fn move_and_then_change() {
  expect mailmove().exit_code == 0
  Peers.source.apply(:move("in", no, "empty"))
  Peers.source.apply(:delete("in", yes))
  Peers.source.apply(:deliver("in", "memo", day(7)))
  Peers.source.apply(:put_folder("empty", ["INBOX"]))
  Peers.source.apply(:delete_folder("acme"))
}

// None of these is written as the program would write it.
pub const written_dates: List<Text> = [
  "1970-01-10T00:00:00Z",
  "2026-11-05T09:30:00.123456789+01:00",
  "2016-12-31T23:59:60Z",
  "0000-01-01T00:00:00+14:00",
]

// ## A firm whose new server has an Inbox and a Sent of its own

pub const march_1 = 20_513
pub const march_2 = 20_514

// The id of the new server's Inbox has to be escaped in an upload's address.
pub fn set_up_firm() {
  var source = FakeOld {}
  source.put_folder("in", ["INBOX"])
  source.put_folder("receipts", ["INBOX", "Receipts"])
  source.put_folder("sent items", ["Sent Items"])
  source.put_folder("clients", ["Clients"])
  source.put_folder("acme", ["Clients", "Acme"])
  source.put_folder("junk", ["Junk"])
  source.add("in", "A")
  source.add("in", "B", day(march_2))
  source.add("receipts", "C")
  source.add("sent items", "D")
  source.add("acme", "A")
  source.add("junk", "B", day(march_1), is_read: true)
  source.add("junk", "J")
  Peers.source = source
  Peers.target.labels = Map.of_pairs([("sys/in&box +1", "Inbox"), ("sent", "Sent")])
  Peers.target.apply(:write("N", "Inbox", written_dates[0]))
}

pub const firm_map: List<MapRule> = [
  rule(["INBOX"], :into("inbox")),
  rule(["Sent Items"], :into("Sent")),
  rule(["Sent"], :into("Sent")),
  rule(["Clients"], :label("Customers")),
  rule(["Junk"], :skip),
]

pub const firm_summary: List<Text> = [
  "A: day 1, unread, Customers/Acme + Inbox",
  "B: day {march_2}, unread, Inbox",
  "C: day 1, unread, Inbox/Receipts",
  "D: day 1, unread, Sent",
  "N: day 9, unread, Inbox",
]

// ## Folders of numbered messages

// Each folder comes with the number of its messages, and its name is also its id.
pub fn set_up_folders(sizes: [(Str, Int)]) {
  Peers.source = FakeOld {}
  for (name, count) in sizes {
    Peers.source.put_folder(name, [copy name])
    fill(name, count, name)
  }
}

// Delivers this many different messages, which are "{word} 0", "{word} 1" and so on.
pub fn fill(folder_id: Str, count: Int, word: Str) {
  for i in 0..count { Peers.source.add(folder_id, "{word} {i}") }
}

pub fn held_under(name: Str) -> Int {
  target = Peers.target
  target.messages.count((_, message) => message.labels.any(label => target.labels[label] == name))
}
