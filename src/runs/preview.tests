// What --preview shows, and that it changes nothing.
import server/scenarios { CommandResult, Peers, checkpoint, set_peer }
import ../main { with_servers }
import ../testing/command { mailmove }
import ../testing/mailboxes { firm_map, office_mail, set_up_firm }
import ../testing/servers { Servers }

with scenarios
with Peers = Servers { source: office_mail() }

test "a preview shows each folder's label and the notes, and only lists folders and labels" {
  with_servers(() => {
    set_up_firm()
    since = checkpoint()
    expect mailmove(map: firm_map, preview: true) == CommandResult {
      exit_code: 0,
      stdout: """
        Folder            Label
        INBOX             Inbox
        INBOX > Receipts  Inbox/Receipts
        Sent Items        Sent
        Clients           Customers
        Clients > Acme    Customers/Acme
        Junk              (left out)

        """,
      stderr: "mailmove: rule 3 covers no folder: Sent\n",
    }

    for call in ["PUT", "PATCH", "DELETE", "GET /messages", "GET /folders/"] {
      expect since.outgoing_calls(call).is_empty()
    }
  })
}

// A second pass would drop the number.
test "a preview needs no map, and shows the names of a first pass" {
  with_servers(() => {
    expect mailmove().exit_code == 0
    Peers.source.apply(:put_folder("empty", ["Inbox"]))
    Peers.source.apply(:delete_folder("in"))
    before = Peers.target
    run = mailmove(preview: true)
    expect run.exit_code == 0 and Peers.target == before
    expect run.stdout == """
      Folder          Label
      Clients > Acme  Clients/Acme
      Inbox           Inbox (2)

      """
  })
}

test "a preview fails if a server is down" {
  with_servers(() => {
    set_peer(each("old", "new"), :down)
    run = mailmove(preview: true)
    expect run.exit_code == 3 and run.stdout == ""
  })
}
