// Messages, folders and servers that fail for good, and runs that are cut short or overlap.
import tasks
import server/scenarios { Behavior, Peers, set_peer, set_peer_behavior }
import ../ids { Owner }
import ../main { with_servers }
import ../testing/command { mailmove }
import ../testing/cues { at_call }
import ../testing/fake_old { day }
import ../testing/mailboxes { move_and_then_change, no, office_mail, yes }
import ../testing/model { expect_in_step }
import ../testing/servers { Servers }
import ../testing/troubles { Trouble, failing_writes }

with scenarios
with Peers = Servers { source: office_mail() }

// ## One message or folder

test "a message that the new server refuses is named, and the rest are moved" {
  with_servers(() => {
    Peers.source.add("empty", each("huge", "virus"))
    run = mailmove()
    expect run.exit_code == 1 and run.stderr.contains(`won't take message 1 of "100% done"`)
    expect run.stdout.contains("100% done       100_ done          1         1         0")
    expect Peers.target.messages.size == 3 and not run.stdout.contains("Pass 3")
  })
}

test "a message that always gets a 500 from the new server doesn't hold up later folders" {
  with_servers(() => {
    Peers.source.add("empty", "memo")
    Peers.troubles = failing_writes(yes, 500)
    run = mailmove()
    expect Peers.target.summary().has("memo: day 1, unread, 100_ done")
    expect run.exit_code == 1 and run.stderr.contains("message 2 of Inbox")
  })
}

test "a message that can't be fetched, or is cut short, isn't taken for deleted or changed" {
  with_servers(() => {
    expect mailmove().exit_code == 0
    before = Peers.target.summary()
    Peers.source.has_etags = each(true, false)
    path = "/folders/in/messages/2"
    set_peer_behavior(
      "old",
      each(
        Behavior { path, response: :status(500) },
        Behavior { path, response: :status(404) },
        Behavior { path, body: "Message-ID" },
        Behavior { path, body: "{yes} and more" },
      ),
    )
    run = mailmove()
    expect run.exit_code == 1 and run.stderr.contains("can't fetch message 2 of Inbox")
    expect Peers.target.summary() == before
  })
}

test "a folder that can't be listed isn't taken for empty" {
  with_servers(() => {
    expect mailmove().exit_code == 0
    status = each(404, 500)
    set_peer_behavior("old", Behavior { path: "/folders/in/messages", response: :status(status) })
    run = mailmove()
    expect run.exit_code == 1 and run.stderr.contains("can't list Inbox")
    expect Peers.target.messages.size == 3 and Peers.target.labels.size == 3
  })
}

test "a folder that may not be opened doesn't keep the later ones from being moved" {
  with_servers(() => {
    set_peer_behavior("old", Behavior { path: "/folders/in/messages", response: :status(403) })
    run = mailmove()
    expect Peers.target.summary() == ["invoice: day 2, read, Clients/Acme"]
    expect run.exit_code == 1 and run.stderr.contains("can't list Inbox")
  })
}

test "however one folder's list fails, the others are moved and every folder is counted" {
  with_servers(() => {
    id: Text = each("in", "acme", "empty")
    path = "/folders/{id}/messages"
    set_peer_behavior(
      "old",
      each(
        Behavior { path, response: :status(403) },
        Behavior { path, response: :status(404) },
        Behavior { path, response: :status(500) },
        Behavior { path, delay: 1h },
        Behavior { path, body: `<html>` },
        Behavior { path, body: `{"items":[{"id":"1","size":1,"date":"soon","read":true}]}` },
      ),
    )
    run = mailmove()
    expect run.exit_code == 1 and run.stdout.count("?         ?") == 1
    expect ["Inbox", "Clients > Acme", "100% done"].all(title => run.stdout.contains("\n{title} "))

    Peers.source.folders[id].messages = []
    expect_in_step()
  })
}

test "a folder that can't be listed still has its row" {
  with_servers(() => {
    expect mailmove().exit_code == 0
    set_peer_behavior("old", Behavior { path: "/folders/empty/messages", response: :status(404) })
    run = mailmove()
    expect run.exit_code == 1
    expect run.stdout == """
      Pass 1: 0 copied, 0 updated, 0 deleted, 0 labels changed.

      Folder          Label         Copies  Distinct  In label
      Inbox           Inbox              3         3         3
      Clients > Acme  Clients/Acme       2         1         1
      100% done       100_ done          ?         ?         0


      """
  })
}

test "a message keeps the label, read mark and date of a copy that can't be read" {
  with_servers(() => {
    expect mailmove().exit_code == 0
    before = Peers.target.summary()
    path: Text = each("/folders/acme/messages", "/folders/acme/messages/1")
    set_peer_behavior("old", Behavior { path, response: :status(404) })
    expect mailmove().exit_code == 1
    expect Peers.target.summary() == before
  })
}

test "moves and read marks in other folders are picked up while one can't be read" {
  with_servers(() => {
    expect mailmove().exit_code == 0
    Peers.source.apply(:move("in", "invoice", "empty"))
    Peers.source.apply(:mark("in", yes, false))
    set_peer_behavior("old", Behavior { path: "/folders/acme/messages", response: :status(404) })
    expect mailmove().exit_code == 1
    expect Peers.target.summary()[1..]
      == ["{yes}: day 4, unread, Inbox", "invoice: day 2, read, 100_ done + Clients/Acme"]
  })
}

// The memo is to be stored, one letter refiled and the other deleted. The invoice has to be refiled
// too.
test "however the writes of one message fail, it's named, and all other changes are made" {
  with_servers(() => {
    move_and_then_change()
    contents: Text = each("memo", no, yes)
    Peers.troubles = failing_writes(contents, each(0, 400, 403, 409, 500, 503))
    run = mailmove()
    expect run.exit_code == 1 and run.stdout.contains("In label")
    expect run.stderr.count("mailmove: ") == 2
      and run.stderr.contains("some mail couldn't be moved")
    expect run.stderr.contains(
      if contents == "memo" { "message 2 of Inbox" } else { Owner("ann").message_id(contents) }
    )

    others = Peers.target.summary().filter(line => not line.starts_with(contents))
    Peers.troubles = []
    expect mailmove().exit_code == 0
    expect_in_step()
    expect others == Peers.target.summary().filter(line => not line.starts_with(contents))
  })
}

// ## A whole server

test "a list of folders that can't be right stops the run" {
  with_servers(() => {
    body = each(`{"items":[]}`, `{}`, `<html>`, `{"items":[{"id":"in","path":[]}],"next":"at 2"}`)
    set_peer_behavior("old", Behavior { path: "/folders", body })
    expect mailmove().exit_code == 3
  })
}

test "a server that's down stops the run" {
  with_servers(() => {
    server = each("old", "new")
    set_peer(server, :down)
    run = mailmove()
    expect run.exit_code == 3 and run.stderr.contains("on the {server} server")
  })
}

test "an old server that goes down at any point stops the run within a minute" {
  with_servers(() => {
    spared = each(0..Peers.calls_in_first_pass())
    Peers.troubles = [Trouble { prefix: "old", status: 503, spared }]
    began = Clock.monotonic()
    run = mailmove()
    expect run.exit_code == 3 and run.stderr.contains("on the old server")
    expect Clock.monotonic() - began < 1m
  })
}

// All that the run after `move_and_then_change` makes, up to the end of its final count.
const new_calls_to_catch_up = 20

test "a new server that goes down at any point stops the run within a minute" {
  with_servers(() => {
    move_and_then_change()
    Peers.troubles = [
      Trouble { prefix: "new", status: 503, spared: each(0..new_calls_to_catch_up) },
    ]
    began = Clock.monotonic()
    run = mailmove()
    expect run.exit_code == 3 and run.stderr.contains("on the new server")
    expect Clock.monotonic() - began < 1m
  })
}

test "a new server that's full, or never allows a write, stops the run" {
  with_servers(() => {
    move_and_then_change()
    status = each(429, 507)
    Peers.troubles = failing_writes(each("memo", no, yes), status)
    run = mailmove()
    expect run.exit_code == 3 and run.stderr.ends_with(": {status}\n")
  })
}

// ## At any point

test "whatever fails, it's done only if it's right, and running it again finishes the move" {
  set_time_limit(120s)
  with_servers(() => {
    if each(false, true) { move_and_then_change() }
    if simulate(() => mailmove()).exit_code == 0 { expect_in_step() }
    expect mailmove().exit_code == 0
    expect_in_step()
  })
}

test "two runs at once, against servers that often fail, do no harm" {
  set_time_limit(120s)
  with_servers(() => {
    move_and_then_change()
    for server in ["old", "new"] { set_peer(server, :flaky(15)) }
    _ = simulate(only: [], () => tasks.map_index(2, _ => mailmove()))

    for server in ["old", "new"] { set_peer(server, :ok) }
    expect mailmove().exit_code == 0
    expect_in_step()
  })
}

// The last of a pass's calls tells the slow run that the old server stood still. If that's the
// late one, the run never hears of the memo, and can't account for it in the final count.
test "a slow run doesn't delete new mail that another run has just copied" {
  with_servers(() => {
    expect mailmove().exit_code == 0
    last_call = Peers.calls_in_first_pass() - 1
    call = each(0..=last_call)
    Peers.slow_call = at_call("old", skip: call)
    exit_codes = tasks.map([true, false], is_slow => {
      if not is_slow {
        _ = tasks.sleep(10s)
        Peers.source.apply(:put_folder("new folder", ["Memos"]))
        Peers.source.apply(:deliver("in", "memo", day(7)))
      }

      mailmove().exit_code
    })

    expect exit_codes == [if call == last_call { 1 } else { 0 }, 0]
    expect_in_step()
  })
}
