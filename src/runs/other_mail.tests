// Mail and labels that aren't the move's, and other people at work on the new server.
import server/scenarios { Peers }
import ../main { with_servers }
import ../testing/command { mailmove }
import ../testing/cues { at_call, start_of_final_count }
import ../testing/fake_new { Edit, NewMessage }
import ../testing/fake_old { FakeOld }
import ../testing/mailboxes { move_and_then_change, no, office_mail, written_dates, yes }
import ../testing/model { expect_in_step }
import ../testing/servers { Servers }
import ../testing/staff { Index }

with scenarios
with Peers = Servers { source: office_mail() }

test "mail and labels that were already on the new server are left alone" {
  with_servers(() => {
    Peers.target.labels["system"] = "INBOX"
    Peers.target.messages["n1"] = NewMessage {
      contents: copy "welcome".bytes,
      labels: ["system"],
      date: "1970-01-10T00:00:00.000Z",
      is_read: false,
      version: 0,
    }

    expect mailmove().exit_code == 0
    expect Peers.target.summary()[2..]
      == ["invoice: day 2, read, Clients/Acme + Inbox (2)", "welcome: day 9, unread, INBOX"]
  })
}

test "a folder isn't renamed to another label's name, when only a no-break space told them apart" {
  with_servers(() => {
    Peers.target.labels["system"] = "Other"
    Peers.source.put_folder("empty", ["Tax\u{a0}"])
    expect mailmove().exit_code == 0
    Peers.target.labels["system"] = "Tax"
    Peers.source.put_folder("empty", ["Tax"])
    expect mailmove().exit_code == 0
    expect Peers.target.labels.values().sorted() == ["Clients/Acme", "Inbox", "Tax", "Tax (2)"]
  })
}

test "moving a second mailbox to the same place takes nothing from the first" {
  with_servers(() => {
    expect mailmove().exit_code == 0
    before = Peers.target.summary()
    Peers.source = FakeOld { mailbox_id: "bo" }
    Peers.source.put_folder("in", ["Inbox"])
    Peers.source.add("in", "memo")
    expect mailmove().exit_code == 0
    expect Peers.target.summary() == before + ["memo: day 1, unread, Inbox (2)"]
  })
}

test "other mail under a folder's label loses that label and nothing else" {
  with_servers(() => {
    expect mailmove().exit_code == 0
    Peers.target.apply(:write("welcome", "Inbox", written_dates[0]))
    Peers.target.apply(:star("welcome"))
    expect mailmove().exit_code == 0
    expect Peers.target.summary().last() == "welcome: day 9, unread, Starred"
  })
}

test "other mail keeps its time zone and nanoseconds when it loses a folder's label" {
  with_servers(() => {
    expect mailmove().exit_code == 0
    date = "2026-11-05T09:30:00.123456789+01:00"
    Peers.target.messages["n1"] = NewMessage {
      contents: copy "welcome".bytes,
      labels: Peers.target.labels.keys(),
      date,
      is_read: false,
      version: 0,
    }

    expect mailmove().exit_code == 0
    expect Peers.target.messages["n1"].date == date
  })
}

// ## A message that changes on the new server after it was listed

test "a message that's starred just before it's refiled keeps its star, and is refiled later" {
  with_servers(() => {
    Peers.edits = [(at_call("new PATCH"), :star("invoice"))]
    run = mailmove()
    expect run.exit_code == 0 and run.stdout.contains("Pass 2: 0 copied, 1 updated")
    expect Peers.target.summary().last() == "invoice: day 2, read, Clients/Acme + Inbox + Starred"
  })
}

test "a message that's starred just before it's deleted is kept" {
  with_servers(() => {
    expect mailmove().exit_code == 0
    Peers.source.apply(:delete("in", yes))
    Peers.edits = [(at_call("new DELETE /messages"), :star(yes))]
    expect mailmove().exit_code == 0
    expect Peers.target.summary().has("{yes}: day 4, read, Starred")
  })
}

test "a message that's deleted just before it's refiled is copied again" {
  with_servers(() => {
    Peers.edits = [(at_call("new PATCH"), :delete("invoice"))]
    run = mailmove()
    expect run.exit_code == 0 and run.stdout.contains("Pass 2: 1 copied")
    expect_in_step()
  })
}

test "a message or a label that someone else deletes first is no failure" {
  with_servers(() => {
    expect mailmove().exit_code == 0
    Peers.source.apply(:delete("in", yes))
    Peers.source.apply(:delete_folder("empty"))
    Peers.edits = [
      (at_call("new DELETE /messages"), :delete(yes)),
      (at_call("new DELETE /labels"), :delete_label("100_ done")),
    ]
    expect mailmove().exit_code == 0
    expect_in_step()
  })
}

test "it isn't done if the new server changes after the quiet pass, even if the counts agree" {
  with_servers(() => {
    expect mailmove().exit_code == 0
    cases: List<List<Edit>> = [
      [:delete(yes)],
      [:delete(yes), :write("welcome", "Inbox", written_dates[0])],
      [:delete_label("100_ done")],
    ]
    Peers.edits = cases[each(0..3)].map(action => (start_of_final_count, action))
    run = mailmove()
    expect run.exit_code == 1 and run.stderr.contains("some labels don't match their folders")
    expect mailmove().exit_code == 0
  })
}

// ## Whatever others do

type Method = get | put | patch | delete
type EditKind = star | delete | write | delete_label
data EditStep { method: Method, call: Index, kind: EditKind, message: Index, label: Index }
type EditSteps = List<EditStep> where it.size <= 6

const label_names: List<Text> = ["Inbox", "INBOX (2)", "100_ done", "Starred"]

fn EditStep.action(self) -> Edit {
  match @kind {
    :star => :star(["invoice", yes, no, "welcome"][@message])
    :delete => :delete(["invoice", yes, no, "memo"][@message])
    :write => :write("welcome", label_names[@label], written_dates[@message])
    :delete_label => :delete_label(label_names[@label])
  }
}

// The first run may be left unfinished.
test "whatever others do on the new server, nothing of theirs is harmed" (steps: EditSteps) {
  set_time_limit(120s)
  with_servers(() => {
    move_and_then_change()
    Peers.edits = steps.map(step => {
      call = if step.method is :get { 3 * step.call } else { step.call }
      (at_call("new {step.method.name.upper_ascii()}", skip: call), step.action())
    })

    expect mailmove().exit_code <= 1
    Peers.edits = []
    expect mailmove().exit_code == 0
    expect_in_step()
  })
}
