// When a copy is known by its ETag, and when it has to be fetched again.
import server/scenarios { Peers, checkpoint }
import ../main { with_servers }
import ../testing/command { mailmove }
import ../testing/cues { at_call, in_pass, start_of_second_pass }
import ../testing/fake_old { day }
import ../testing/mailboxes { no, office_mail, yes }
import ../testing/model { expect_in_step }
import ../testing/servers { Servers }

with scenarios
with Peers = Servers { source: office_mail() }

// A pass reads the state and two pages of folders before it lists the Inbox.
const calls_before_first_list = 3

test "a copy is fetched once in a run if it has an ETag, and otherwise in every pass" {
  with_servers(() => {
    Peers.source.has_etags = each(true, false)
    since = checkpoint()
    expect mailmove().exit_code == 0
    fetches = since.outgoing_calls("GET /folders/in/messages/").size
    expect fetches == if Peers.source.has_etags { 3 } else { 6 }
  })
}

test "an id that's used again, with the same size and date, isn't taken for the same message" {
  with_servers(() => {
    Peers.source.has_etags = each(true, false)
    cue = if each(true, false) {
      in_pass(1, skip: each(0..Peers.calls_in_first_pass()))
    } else {
      in_pass(2, skip: each(0..calls_before_first_list))
    }

    Peers.script = [(cue, :delete("in", "invoice")), (cue, :deliver("in", "receipt", day(3)))]
    expect mailmove().exit_code == 0
    expect Peers.target.summary()[2..]
      == ["invoice: day 2, read, Clients/Acme", "receipt: day 3, unread, Inbox"]
  })
}

test "two folders' messages with the same id and ETag aren't taken for one" {
  with_servers(() => {
    Peers.source.add("empty", "receipt", day(3))
    firsts = ["in", "empty"].map(id => Peers.source.folders[id].messages[0])
    expect firsts[0].id == firsts[1].id and firsts[0].version == firsts[1].version
    expect mailmove().exit_code == 0
    expect_in_step()
  })
}

// If the swap comes between the list and the fetch, the receipt arrives under the invoice's ETag.
test "a message that's swapped for another and back isn't remembered as the other" {
  with_servers(() => {
    call = each(0..Peers.calls_in_first_pass())
    (swap, back) = (at_call("old", skip: call), at_call("old", skip: call + each(1, 4)))
    Peers.script = [
      (swap, :delete("in", "invoice")),
      (swap, :deliver("in", "receipt", day(3))),
      (back, :delete("in", "receipt")),
      (back, :deliver("in", "invoice", day(3))),
    ]
    expect mailmove().exit_code == 0
    expect_in_step()
  })
}

// The letter gets the address and the ETag that the invoice was fetched under.
test "mail in a folder that's deleted and made again isn't taken for what was there before" {
  with_servers(() => {
    last_fetch = at_call("old GET /folders/in/messages/3")
    Peers.script = [
      (last_fetch, :delete_folder("in")),
      (last_fetch, :put_folder("in", ["Inbox"])),
      (at_call("old GET /folders/acme"), :deliver("in", yes, day(0))),
    ]
    expect mailmove().exit_code == 0
    expect_in_step()
  })
}

test "a copy with another size or date is fetched again, even if it has the same ETag" {
  with_servers(() => {
    Peers.source.history = Map()  // So the ETags start again.
    (contents, date) = each(("memo", day(3)), ("receipt", day(8)), ("memo", day(8)))
    Peers.script = [
      (start_of_second_pass, :delete("in", "invoice")),
      (start_of_second_pass, :deliver("in", contents, date)),
    ]
    expect mailmove().exit_code == 0
    expect Peers.source.copies_of(contents)[0].version == 1
    expect_in_step()
  })
}

// The second pass finds the letter gone, and it's back before the third has listed the Inbox.
test "a message that's deleted and later restored, with its old ETag, is copied again" {
  with_servers(() => {
    restored = in_pass(3, skip: each(0..=calls_before_first_list))
    Peers.script = [
      (start_of_second_pass, :delete("in", no)),
      (restored, :deliver("in", no, day(5))),
    ]
    since = checkpoint()
    expect mailmove().exit_code == 0
    expect since.outgoing_calls("DELETE /messages").size == 1
    expect_in_step()
  })
}
