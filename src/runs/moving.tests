// A move on a good day, and what it carries over.
import server/scenarios { Peers }
import ../main { with_servers }
import ../testing/command { mailmove }
import ../testing/fake_old { day }
import ../testing/mailboxes { march_1, march_2, no, office_mail, set_up_folders, yes }
import ../testing/model { expect_in_step }
import ../testing/servers { Servers }

with scenarios
with Peers = Servers { source: office_mail() }

test "true copies are stored once, and it ends with a count for every folder" {
  with_servers(() => {
    run = mailmove()
    expect run.exit_code == 0
    expect run.stdout == """
      Pass 1: 3 copied, 1 updated, 0 deleted, 3 labels changed.
      Pass 2: 0 copied, 0 updated, 0 deleted, 0 labels changed.

      Folder          Label         Copies  Distinct  In label
      Inbox           Inbox              3         3         3
      Clients > Acme  Clients/Acme       2         1         1
      100% done       100_ done          0         0         0

      Done. Every label matches its folder.

      """
    expect run.stderr == "copied 3 from Inbox\n"
    expect Peers.target.summary() == [
      "{no}: day 5, unread, Inbox",
      "{yes}: day 4, read, Inbox",
      "invoice: day 2, read, Clients/Acme + Inbox",
    ]
  })
}

test "true copies in one folder make one message, with the earliest date and any read mark" {
  with_servers(() => {
    set_up_folders([("Inbox", 0)])
    Peers.source.add("Inbox", "memo", day(march_2))
    Peers.source.add("Inbox", "memo", day(march_1))
    Peers.source.add("Inbox", "memo", day(march_2 + 1), is_read: true)
    run = mailmove()
    expect run.exit_code == 0 and run.stdout.contains("Done")
    expect run.stdout.contains("\nInbox   Inbox       3         1         1\n")
    expect Peers.target.summary() == ["memo: day {march_1}, read, Inbox"]
  })
}

test "a second run changes nothing" {
  with_servers(() => {
    expect mailmove().exit_code == 0
    writes = Peers.target.writes
    expect mailmove(passes: 1).exit_code == 0 and Peers.target.writes == writes
  })
}

test "odd dates and folder ids are carried over" {
  with_servers(() => {
    date = each(day(-30_000), day(1) + 1us, day(2_900_000))
    Peers.source.put_folder("a/b?c=%2F#é", ["Odd"])
    Peers.source.add("a/b?c=%2F#é", "memo", date + 1us)
    Peers.source.add("a/b?c=%2F#é", "memo", date)
    expect mailmove().exit_code == 0
    expect_in_step()
  })
}

test "the last second of the year 9999 in New York is carried over" {
  with_servers(() => {
    Peers.source.zone = -5 * 60
    Peers.source.add("empty", "memo", day(2_932_897) + 5h - 1s)
    expect mailmove().exit_code == 0
    memo = Peers.target.messages.values().last() else panic("it was copied")
    expect memo.date == "9999-12-31T23:59:59.000-05:00"
  })
}

type Zone = Int where -1440 < it < 1440
type MicrosInTwoDays = Int where 0 <= it < 172_800_000_000

// The second copy makes it send the date in a PATCH too.
test "a date near either end of the calendar is carried over from any time zone" (
  zone: Zone,
  from_end: MicrosInTwoDays,
  is_late: Bool,
) {
  set_time_limit(120s)
  with_servers(() => {
    local = if is_late {
      day(2_932_897) - 1us * (from_end + 1)
    } else {
      day(-719_528) + 1us * from_end
    }

    Peers.source.zone = zone
    for folder in ["acme", "empty"] { Peers.source.add(folder, "memo", local - 1m * zone) }
    expect mailmove(passes: 2).exit_code == 0
    expect_in_step()
  })
}
