// A map's `into` rules, which put folders into the new server's own labels.
import server/scenarios { Behavior, CommandResult, Peers, checkpoint, set_peer_behavior }
import ../main { with_servers }
import ../testing/command { mailmove }
import ../testing/cues { in_pass, once_state_is_noted, start_of_final_count }
import ../testing/fake_new { Edit }
import ../testing/fake_old { FakeOld, day }
import ../testing/mailboxes { firm_map, firm_summary, office_mail, set_up_firm }
import ../testing/map_model { rule }
import ../testing/model { expect_in_step }
import ../testing/servers { Servers }

with scenarios
with Peers = Servers { source: office_mail() }

const firm_table = """
  Folder            Label           Copies  Distinct  In label
  INBOX             Inbox                2         2         2
  INBOX > Receipts  Inbox/Receipts       1         1         1
  Sent Items        Sent                 1         1         1
  Clients           Customers            0         0         0
  Clients > Acme    Customers/Acme       1         1         1
  Junk              (left out)           -         -         -

  Done. Every label matches its folder.

  """

test "the firm's map files mail under the new server's Inbox and Sent" {
  with_servers(() => {
    set_up_firm()
    since = checkpoint()
    run = mailmove(map: firm_map)
    expect run.exit_code == 0 and run.stdout.starts_with("Pass 1: 4 copied")
    expect run.stdout.ends_with(firm_table)
    expect run.stderr.count("mailmove: rule 3 covers no folder: Sent\n") == 1
    expect Peers.target.summary() == firm_summary
    expect since.outgoing_calls("GET /folders/junk").is_empty()
    expect_in_step()
  })
}

test "mail that's moved to a skipped folder leaves the shared label, which doesn't save it" {
  with_servers(() => {
    set_up_firm()
    expect mailmove(map: firm_map).exit_code == 0
    for contents in ["A", "B"] { Peers.source.apply(:move("in", contents, "junk")) }
    run = mailmove(map: firm_map)
    expect run.exit_code == 0
    expect run.stdout.contains("INBOX             Inbox                0         0         0")
    expect Peers.target.summary() == ["A: day 1, unread, Customers/Acme"] + firm_summary[2..]
  })
}

test "a map that comes after a run without one uploads nothing, and removes the old labels" {
  with_servers(() => {
    set_up_firm()
    expect mailmove().stdout.starts_with("Pass 1: 5 copied")
    expect Set.of(Peers.target.labels.values()).has_all(Set.of(["INBOX (2)", "Sent Items", "Junk"]))
    since = checkpoint()
    run = mailmove(map: firm_map)
    expect run.exit_code == 0 and run.stdout.ends_with(firm_table)
    expect since.outgoing_calls("PUT /messages").is_empty()
    expect Peers.target.summary() == firm_summary
    expect Peers.target.labels.values().sorted()
      == ["Customers", "Customers/Acme", "Inbox", "Inbox/Receipts", "Sent"]
  })
}

test "two folders that would go into one label are refused, until one gets a label of its own" {
  with_servers(() => {
    set_up_firm()
    Peers.source.put_folder("sent", ["Sent"])
    before = Peers.target
    expect mailmove(map: firm_map, preview: each(false, true)) == CommandResult {
      exit_code: 2,
      stderr: "mailmove: folders \"Sent Items\" and Sent would both go into the label Sent\n",
    }

    expect Peers.target == before

    var rules = firm_map
    rules[2] = rule(["Sent"], :label("Sent"))
    run = mailmove(map: rules)
    expect run.exit_code == 0 and run.stdout.contains("\nSent Items        Sent   ")
    expect run.stdout.contains("\nSent              Sent (2)   ")
    expect_in_step()
  })
}

test "two folders with one path can't go into one label either" {
  with_servers(() => {
    set_up_firm()
    Peers.source.put_folder("twin", ["INBOX"])
    run = mailmove(map: firm_map)
    expect run.exit_code == 2 and run.stderr.contains("folders INBOX and INBOX would both go")
  })
}

test "a missing label is refused for each folder that needs it, and for no idle rule" {
  with_servers(() => {
    set_up_firm()
    Peers.source.apply(:delete_folder("clients"))
    before = Peers.target
    run = mailmove(map: [
      rule(["Sent Items"], :into("Sent\u{a0}")),
      rule(["Clients"], :into("Work")),
      rule(["Drafts"], :into("Drafts")),
    ])
    expect run.exit_code == 2 and run.stdout == "" and Peers.target == before
    expect run.stderr.lines().size == 3 and run.stderr.contains("rule 3 covers no folder")
    expect run.stderr.contains(`folder "Sent Items" needs the label "Sent`)
    expect run.stderr.contains(`"Clients > Acme" needs the label Work, which the new server lacks`)
  })
}

test "a label that this mailbox's move or another's created can't be shared" {
  with_servers(() => {
    expect mailmove().exit_code == 0
    Peers.source.mailbox_id = each("ann", "bo")
    before = Peers.target
    expect mailmove(map: [rule(["Inbox"], :into("INBOX"))]) == CommandResult {
      exit_code: 2,
      stderr: "mailmove: folder Inbox needs the label Inbox, which a move created\n",
    }

    expect Peers.target == before
  })
}

test "a clash that appears during a run stops it before the next pass writes" {
  with_servers(() => {
    set_up_firm()
    cue = in_pass(2, "old GET /folders")
    Peers.script = [(cue, :put_folder("sent", ["Sent"])), (cue, :deliver("in", "E", day(1)))]
    run = mailmove(map: firm_map)
    expect run.exit_code == 2 and run.stderr.contains("would both go into the label Sent")
    expect run.stdout == "Pass 1: 4 copied, 1 updated, 0 deleted, 3 labels changed.\n"
    expect Peers.target.summary() == firm_summary
  })
}

test "a newly shared folder keeps its own label until a still pass has read every folder" {
  with_servers(() => {
    set_up_firm()
    expect mailmove().exit_code == 0
    if each(true, false) {
      Peers.script = [(once_state_is_noted, :mark("in", "A", false))]
    } else {
      set_peer_behavior("old", Behavior { path: "/folders/clients/", response: :status(404) })
    }

    expect mailmove(map: firm_map, passes: 1).exit_code == 1
    expect Peers.target.summary().has("D: day 1, unread, Sent + Sent Items")
    expect Peers.target.summary().has("J: day 1, unread, Junk")
  })
}

test "once no folder goes into a label, it stays on the mail, and saves it" {
  with_servers(() => {
    set_up_firm()
    expect mailmove(map: firm_map).exit_code == 0
    Peers.source.apply(:delete("in", "B"))
    expect mailmove(map: firm_map[1..]).exit_code == 0
    expect Peers.target.summary()[..2]
      == ["A: day 1, unread, Customers/Acme + INBOX (2) + Inbox", firm_summary[1]]
  })
}

test "two mailboxes can go into one label, and each counts and changes only its own mail" {
  with_servers(() => {
    set_up_firm()
    expect mailmove(map: firm_map).exit_code == 0
    Peers.source = FakeOld { mailbox_id: "bo" }
    Peers.source.put_folder("in", ["INBOX"])
    Peers.source.add("in", "O")
    run = mailmove(map: firm_map)
    expect run.exit_code == 0 and run.stdout.contains("INBOX   Inbox       1         1         1")
    expect Peers.target.summary() == firm_summary + ["O: day 1, unread, Inbox"]
  })
}

test "it isn't done if a shared label loses moved mail, or goes, after the quiet pass" {
  with_servers(() => {
    set_up_firm()
    Peers.source.apply(:delete("sent items", "D"))
    Peers.source.add("receipts", "E")
    expect mailmove(map: firm_map).exit_code == 0
    action = each(Edit.delete("B"), Edit.delete_label("Sent"))
    Peers.edits = [(start_of_final_count, action)]
    run = mailmove(map: firm_map)
    expect run.exit_code == 1 and run.stderr.contains("some labels don't match their folders")
  })
}
