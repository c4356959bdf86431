// These tests run the real main against fakes of the two servers.
import server/scenarios {
  Behavior, FakeResponse, PeerRequest, Peers, peer_address, run_command, set_peer_behavior,
}
import ./fake_new { FakeNew }
import ./fake_old { FakeOld, day }

shared type Servers { source: FakeOld, target: FakeNew = FakeNew {} }

Servers is Peers {
  fn respond(edit self, request: PeerRequest) -> FakeResponse {
    if request.peer == "old" { @source.respond(request) } else { @target.respond(request) }
  }
}

// The invoice is filed three times. The two letters have the same Message-ID, and the same size.
fn office_mail() -> FakeOld {
  var source = FakeOld {}
  source.put_folder("in", ["Inbox"])
  source.put_folder("acme", ["Clients", "Acme"])
  source.put_folder("empty", ["100% done"])
  source.add("in", "invoice", day(3))
  source.add("in", "Message-ID: <1@x>\r\n\r\nyes", day(4), is_read: true)
  source.add("in", "Message-ID: <1@x>\r\n\r\nno!", day(5))
  source.add("acme", "invoice", day(2), is_read: true)
  source.add("acme", "invoice", day(6))
  source
}

with scenarios
with Peers = Servers { source: office_mail() }

fn with_servers(story: fn()) {
  variables: [Str] = [
    "OLD_URL={peer_address("old")}",
    "OLD_TOKEN=old-token",
    "NEW_URL={peer_address("new")}",
    "NEW_TOKEN=new-token",
  ]
  scenarios.run(main, autostart: false, settings: variables, story)
}

test "true copies are stored once, and it ends with a count for every folder" {
  with_servers(() => {
    run = run_command("")
    expect run.exit_code == 0
    expect run.stdout == """
      Folder          Label         Copies  Distinct  In label
      Inbox           Inbox              3         3         3
      Clients > Acme  Clients/Acme       2         1         1
      100% done       100_ done          0         0         0

      """
    expect Peers.target.summary() == [
      "Message-ID: <1@x>\r\n\r\nno!: day 5, unread, Inbox",
      "Message-ID: <1@x>\r\n\r\nyes: day 4, read, Inbox",
      "invoice: day 2, read, Clients/Acme + Inbox",
    ]
  })
}

test "a bad setting or a refused token is reported" {
  with_servers(() => {
    (prefix, server) = each(("OLD", "old"), ("NEW", "new"))
    expect run_command("{prefix}_URL=nowhere").exit_code == 2
    run = run_command("{prefix}_TOKEN=wrong")
    expect run.exit_code == 3 and run.stderr.contains("on the {server} server")
  })
}

test "a list of folders that can't be right stops the run" {
  with_servers(() => {
    body = each(`{"items":[]}`, `{}`, `<html>`, `{"items":[{"id":"in","path":[]}],"next":"at 2"}`)
    set_peer_behavior("old", Behavior { path: "/folders", body })
    expect run_command("").exit_code == 3
  })
}
