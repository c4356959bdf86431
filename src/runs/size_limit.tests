// Copies that are over --max-size.
import tasks
import server/scenarios { Behavior, CommandResult, Peers, checkpoint, set_peer_behavior }
import ../main { with_servers }
import ../testing/command { mailmove }
import ../testing/cues { at_call, start_of_second_pass }
import ../testing/fake_old { FakeOld, day }
import ../testing/mailboxes { office_mail, written_dates }
import ../testing/map_model { MapRule, rule }
import ../testing/model { expect_finished, expect_in_step, notices_in }
import ../testing/servers { Servers }
import ../testing/staff { Index, Steps, in_office, script_of }
import ../testing/troubles { failing_writes }

with scenarios
with Peers = Servers { source: office_mail() }

const mail_a = "A".repeat(1000)
const mail_b = "B".repeat(1001)
const mail_c = "C".repeat(20)
const mail_d = "D".repeat(5000)

fn set_up_sizes() {
  var source = FakeOld {}
  source.put_folder("in", ["Inbox"])
  source.put_folder("clients", ["Clients"])
  source.put_folder("scans", ["Scans"])
  source.add("in", mail_a)
  source.add("in", mail_b, day(2))
  source.add("clients", mail_b, day(3))
  source.add("clients", mail_c)
  source.add("scans", mail_d, day(4))
  Peers.source = source
}

// The new server's summary, with one letter for each message's contents.
fn lettered_summary() -> List<Text> {
  Peers.target.summary().map(line => line[..1] + line[line.find_or_end(':')..])
}

const size_notices: List<Text> = [
  "mailmove: over the size limit: message 2 of Inbox, dated 1970-01-03T00:00:00.000Z, 1001 bytes",
  "mailmove: over the size limit: message 1 of Clients, dated 1970-01-04T00:00:00.000Z, 1001 bytes",
  "mailmove: over the size limit: message 1 of Scans, dated 1970-01-05T00:00:00.000Z, 5000 bytes",
]

const inbox_only: List<MapRule> = [rule(["Clients"], :skip), rule(["Scans"], :skip)]

test "copies over the size limit are left behind and named, and one of just that size is moved" {
  with_servers(() => {
    set_up_sizes()
    since = checkpoint()
    expect mailmove(max_size: 1000) == CommandResult {
      exit_code: 4,
      stdout: """
        Pass 1: 2 copied, 0 updated, 0 deleted, 3 labels changed.
        Pass 2: 0 copied, 0 updated, 0 deleted, 0 labels changed.

        Folder   Label    Copies  Distinct  In label
        Inbox    Inbox         2         1         1
        Clients  Clients       2         1         1
        Scans    Scans         1         0         0

        Finished, apart from 3 copies over the size limit.

        """,
      stderr: "copied 1 from Inbox\ncopied 1 from Clients\n{size_notices.join("\n")}\n",
    }

    expect since.outgoing_calls("PUT /messages").size == 2
    expect lettered_summary() == ["A: day 1, unread, Inbox", "C: day 1, unread, Clients"]
  })
}

test "copies that are left behind hold up no move or deletion" {
  with_servers(() => {
    set_up_sizes()
    expect mailmove(max_size: 1000).exit_code == 4
    Peers.source.apply(:delete("clients", mail_c))
    Peers.source.apply(:move("in", mail_a, "clients"))
    since = checkpoint()
    run = mailmove(max_size: 1000)
    expect run.exit_code == 4
      and notices_in(run.stderr) == size_notices
      and run.stdout.ends_with("""
        Inbox    Inbox         1         0         0
        Clients  Clients       2         1         1
        Scans    Scans         1         0         0

        Finished, apart from 3 copies over the size limit.

        """)
    expect since.outgoing_calls("PUT /messages").is_empty()
    expect lettered_summary() == ["A: day 1, unread, Clients"]
  })
}

test "a higher limit moves what was left behind" {
  with_servers(() => {
    set_up_sizes()
    expect mailmove(max_size: 1000).exit_code == 4
    run = mailmove(max_size: 5000)
    expect run.exit_code == 0 and run.stderr == "copied 1 from Inbox\ncopied 1 from Scans\n"
    expect run.stdout.ends_with("""
      Inbox    Inbox         2         2         2
      Clients  Clients       2         2         2
      Scans    Scans         1         1         1

      Done. Every label matches its folder.

      """)
    expect_in_step()
  })
}

test "copies in folders that the map leaves out aren't named" {
  with_servers(() => {
    set_up_sizes()
    run = mailmove(map: inbox_only, max_size: 1000)
    expect run.exit_code == 4 and notices_in(run.stderr) == size_notices[..1]
    expect run.stdout.ends_with("\nFinished, apart from 1 copy over the size limit.\n")
  })
}

test "if something else is wrong too, it exits with 1 and still names what was left behind" {
  with_servers(() => {
    set_up_sizes()
    Peers.troubles = failing_writes(mail_a, 422)
    run = mailmove(map: inbox_only, max_size: 1000)
    expect run.exit_code == 1 and notices_in(run.stderr) == size_notices[..1]
    expect run.stderr.contains("won't take message 1 of Inbox")
    expect not run.stdout.contains("Done") and not run.stdout.contains("Finished")
  })
}

test "a size limit makes no difference to a preview" {
  with_servers(() => {
    set_up_sizes()
    expect mailmove(max_size: 1, preview: true) == mailmove(preview: true)
  })
}

test "mail that was moved before the limit was given stays, and isn't called left behind" {
  with_servers(() => {
    set_up_sizes()
    expect mailmove().exit_code == 0
    before = Peers.target
    expect mailmove(max_size: each(1, 1000)) == mailmove() and Peers.target == before
  })
}

test "such mail is still refiled and deleted, beside mail that's left behind" {
  with_servers(() => {
    set_up_sizes()
    expect mailmove(max_size: 1001).exit_code == 4
    Peers.source.apply(:move("in", mail_b, "scans"))
    Peers.source.apply(:mark("scans", mail_b, true))
    run = mailmove(max_size: 1000)
    expect run.exit_code == 4 and notices_in(run.stderr) == size_notices[2..]
    expect run.stdout.contains("Scans    Scans         2         1         1")
    expect lettered_summary()[1] == "B: day 2, read, Clients + Scans"

    for folder in ["clients", "scans"] { Peers.source.apply(:delete(folder, mail_b)) }
    expect mailmove(max_size: 1000).exit_code == 4
    expect lettered_summary() == ["A: day 1, unread, Inbox", "C: day 1, unread, Clients"]
  })
}

test "a copy over the limit isn't fetched while all moved mail is accounted for" {
  with_servers(() => {
    set_up_sizes()
    Peers.target.apply(:write("N", "Other", written_dates[0]))
    since = checkpoint()
    expect mailmove(max_size: 1000).exit_code == 4
    Peers.source.apply(:move("in", mail_a, "clients"))
    expect mailmove(max_size: 1000).exit_code == 4
    expect lettered_summary()[0] == "A: day 1, unread, Clients"
    for path in ["in/messages/2", "clients/messages/1", "scans/messages/1"] {
      expect since.outgoing_calls("GET /folders/{path}").is_empty()
    }
  })
}

test "moved mail loses nothing while a copy over the limit, which may be its own, can't be fetched" {
  with_servers(() => {
    set_up_sizes()
    expect mailmove().exit_code == 0
    before = Peers.target
    at = each(0..3)
    path: Text =
      ["/folders/in/messages/2", "/folders/clients/messages/1", "/folders/scans/messages/1"][at]
    set_peer_behavior("old", Behavior { path, response: :status(each(404, 500)) })
    run = mailmove(max_size: 1000)
    expect run.exit_code == 1 and run.stderr.count("can't fetch message") == 1
    expect notices_in(run.stderr) == [size_notices[at]] and Peers.target == before
  })
}

// The starred message stays, and no copy accounts for it in either pass.
test "a copy over the limit is fetched once in a run if it has an ETag" {
  with_servers(() => {
    set_up_sizes()
    expect mailmove(max_size: 1000).exit_code == 4
    Peers.target.apply(:star(mail_c))
    Peers.source.apply(:delete("clients", mail_c))
    Peers.source.has_etags = each(true, false)
    since = checkpoint()
    run = mailmove(max_size: 1000)
    expect run.exit_code == 4 and notices_in(run.stderr) == size_notices
    fetches = since.outgoing_calls("GET /folders/scans/messages/").size
    expect fetches == if Peers.source.has_etags { 1 } else { 2 }
  })
}

test "a copy that's listed twice, as when pages shift, is named once" {
  with_servers(() => {
    set_up_sizes()
    entry = `{"id":"1","size":5000,"date":"1970-01-05T00:00:00Z","read":false}`
    body = "\{\"items\":[{entry},{entry}]}"
    set_peer_behavior("old", Behavior { path: "/folders/scans/messages", body })
    expect notices_in(mailmove(max_size: 1000).stderr) == size_notices
  })
}

test "the list is of what the last pass found" {
  with_servers(() => {
    set_up_sizes()
    Peers.script = [
      (start_of_second_pass, :delete("in", mail_b)),
      (start_of_second_pass, :delete("clients", mail_b)),
    ]
    run = mailmove(max_size: 1000, passes: each(2, 10))
    expect run.exit_code == 4 and notices_in(run.stderr) == size_notices[2..]
  })
}

// These are on either side of the invoice's size and the letters'.
const size_limits: List<Int> = [6, 7, 23, 24]

test "whatever staff do, and whatever an earlier limit was, just what's left behind is named" (
  steps: Steps,
  has_etags: Bool,
  earlier: Index?,
  limit: Index,
) {
  set_time_limit(120s)
  with_servers(() => {
    Peers.source.has_etags = has_etags
    if earlier is some(first) { expect_finished(mailmove(max_size: size_limits[first])) }
    Peers.script = script_of(steps, in_office)
    expect_finished(mailmove(max_size: size_limits[limit], passes: 30))
  })
}

// B is on the new server and has to be refiled, C has to be deleted, and D isn't there.
fn move_sizes_and_then_change() {
  set_up_sizes()
  expect mailmove(max_size: 1001).exit_code == 4
  Peers.source.apply(:move("in", mail_b, "scans"))
  Peers.source.apply(:delete("clients", mail_c))
}

test "whatever fails under a size limit, running it again finishes the move" {
  set_time_limit(120s)
  with_servers(() => {
    move_sizes_and_then_change()
    run = simulate(() => mailmove(max_size: 1000))
    if run.exit_code is 0 | 4 { expect_finished(run) }
    expect_finished(mailmove(max_size: 1000))
    expect lettered_summary() == ["A: day 1, unread, Inbox", "B: day 2, unread, Clients + Scans"]
  })
}

test "a slow run doesn't delete large mail that a run with no limit has just copied" {
  with_servers(() => {
    set_up_sizes()
    expect mailmove(max_size: 1000).exit_code == 4
    Peers.slow_call = at_call("old", skip: each(0..Peers.calls_in_first_pass()))
    since = checkpoint()
    _ = tasks.map([true, false], is_slow => {
      if not is_slow { _ = tasks.sleep(10s) }
      if is_slow { mailmove(max_size: 1000) } else { mailmove() }
    })

    expect since.outgoing_calls("DELETE").is_empty()
    expect_in_step()
  })
}
