// Staff keep working on the old server, between runs and during them.
import server/scenarios { Peers, checkpoint }
import ../main { with_servers }
import ../testing/command { mailmove }
import ../testing/cues { at_call, in_pass, once_state_is_noted }
import ../testing/fake_old { Action, day }
import ../testing/mailboxes { no, office_mail, yes }
import ../testing/model { expect_in_step }
import ../testing/servers { Servers }
import ../testing/staff { Steps, in_office, script_of }

with scenarios
with Peers = Servers { source: office_mail() }

test "later moves, deletions, read marks and changes to folders are picked up" {
  with_servers(() => {
    expect mailmove().exit_code == 0
    Peers.source.apply(:move("in", no, "empty"))
    Peers.source.apply(:mark("empty", no, true))
    Peers.source.apply(:delete("in", yes))
    Peers.source.apply(:put_folder("empty", ["Done"]))
    Peers.source.apply(:delete_folder("acme"))
    expect mailmove().exit_code == 0
    expect Peers.target.summary() == ["{no}: day 5, read, Done", "invoice: day 3, unread, Inbox"]
    expect Peers.target.labels.values().sorted() == ["Done", "Inbox"]
  })
}

test "a message that moves at any point in a pass is never deleted" {
  with_servers(() => {
    Peers.source.add("acme", "contract")
    expect mailmove().exit_code == 0
    cue = at_call("old", skip: each(0..Peers.calls_in_first_pass()))
    Peers.script = [(cue, :move("acme", "contract", "in"))]
    since = checkpoint()
    expect mailmove().exit_code == 0
    expect Peers.target.summary().has("contract: day 1, unread, Inbox")
    expect since.outgoing_calls("DELETE").is_empty()
  })
}

test "a folder that slips between two pages keeps its label" {
  with_servers(() => {
    expect mailmove().exit_code == 0
    Peers.script = [(at_call("old GET /folders?after"), :delete_folder("in"))]
    since = checkpoint()
    expect mailmove().exit_code == 0
    expect since.outgoing_calls("DELETE /labels").size == 1
    expect_in_step()
  })
}

// The deletion leaves the Inbox's second page empty.
test "a copy that slips between two pages keeps its label, read mark and date" {
  with_servers(() => {
    Peers.source.apply(:mark("in", no, true))
    Peers.source.add("acme", no, day(8))
    Peers.script = [(in_pass(2, "old GET /folders/in/messages?after"), :delete("in", yes))]
    expect mailmove(passes: 2).exit_code == 1
    expect Peers.target.summary()[0] == "{no}: day 5, read, Clients/Acme + Inbox"
  })
}

test "a mailbox that never stands still is copied and counted, but isn't called done" {
  with_servers(() => {
    Peers.script = List.filled_by(100, skip => (at_call("old", skip), Action.mark("in", yes, true)))
    run = mailmove(passes: 3)
    expect run.exit_code == 1 and run.stderr.contains("no pass was quiet")
    expect run.stdout.count("The old server changed meanwhile.") == 3
    expect run.stdout.contains("Clients/Acme") and not run.stdout.contains("Done")
    expect Peers.target.messages.size == 3
  })
}

test "while the mailbox keeps changing, a moved copy is under both labels" {
  with_servers(() => {
    expect mailmove().exit_code == 0
    Peers.script = [(once_state_is_noted, :move("in", no, "empty"))]
    expect mailmove(passes: 1).exit_code == 1
    expect Peers.target.summary()[0] == "{no}: day 5, unread, 100_ done + Inbox"
    expect mailmove().exit_code == 0
    expect_in_step()
  })
}

test "whatever staff do meanwhile, it ends with each label matching its folder" (
  steps: Steps,
  has_etags: Bool,
  is_second_run: Bool,
) {
  set_time_limit(120s)
  with_servers(() => {
    Peers.source.has_etags = has_etags
    if is_second_run { expect mailmove().exit_code == 0 }  // That leaves mail to be lost.
    Peers.script = script_of(steps, in_office)
    expect mailmove(passes: 30).exit_code == 0
    expect_in_step()
  })
}
