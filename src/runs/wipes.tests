// A pass that would delete most of the moved mail.
import server/scenarios { Behavior, Peers, checkpoint, set_peer_behavior }
import ../main { with_servers }
import ../testing/command { mailmove }
import ../testing/fake_old { day }
import ../testing/mailboxes { fill, held_under, office_mail, set_up_folders, written_dates }
import ../testing/map_model { rule }
import ../testing/model { expect_in_step }
import ../testing/servers { Servers }
import ../testing/staff { Index }

with scenarios
with Peers = Servers { source: office_mail() }

test "an old mailbox that has been emptied doesn't wipe the moved mail" {
  set_time_limit(120s)
  with_servers(() => {
    set_up_folders([("Inbox", 200), ("Clients", 50)])
    expect mailmove().exit_code == 0
    before = Peers.target
    for name in ["Inbox", "Clients"] { Peers.source.folders[name].messages = [] }
    run = mailmove()
    expect Peers.target.messages.size == 250
    expect run.exit_code == 1 and not run.stdout.contains("Done") and Peers.target == before
  })
}

test "a run holds back from a wipe, but does its other work, until it's allowed to delete" {
  set_time_limit(120s)
  with_servers(() => {
    set_up_folders([("Inbox", 200), ("Clients", 50)])
    expect mailmove().exit_code == 0
    set_up_folders([("Welcome", 1)])
    first = mailmove()
    expect first.exit_code == 1 and first.stdout == """
      Pass 1: 1 copied, 0 updated, 0 deleted, 1 label changed.

      Folder   Label    Copies  Distinct  In label
      Welcome  Welcome       1         1         1


      """
    notice = "mailmove: not finished: 250 of the 251 moved messages would be deleted, so the last "
      + "pass deleted nothing. If they should go, run it with --allow-deletions\n"
    expect first.stderr == "copied 1 from Welcome\n{notice}"

    second = mailmove()
    expect second.exit_code == 1 and second.stderr == notice
    expect held_under("Inbox") == 200 and held_under("Clients") == 50

    third = mailmove(allow_deletions: true)
    expect third.exit_code == 0 and third.stdout.contains("Done")
    expect third.stdout.starts_with("Pass 1: 0 copied, 0 updated, 250 deleted, 2 labels changed.")
    expect Peers.target.labels.values() == ["Welcome"] and Peers.target.messages.size == 1
  })
}

test "half of the moved mail, or 19 messages, are still deleted, and one more isn't" {
  with_servers(() => {
    (moved, gone, deleted, exit_code) =
      each((40, 20, 20, 0), (40, 21, 0, 1), (19, 19, 19, 0), (20, 20, 0, 1))
    set_up_folders([("Inbox", moved)])
    expect mailmove().exit_code == 0
    for i in 0..gone { Peers.source.apply(:delete("Inbox", "Inbox {i}")) }
    expect mailmove().exit_code == exit_code and held_under("Inbox") == moved - deleted
  })
}

test "mail that's all moved to another folder isn't a wipe" {
  with_servers(() => {
    set_up_folders([("Inbox", 40), ("Archive", 0)])
    expect mailmove().exit_code == 0
    for i in 0..40 { Peers.source.apply(:move("Inbox", "Inbox {i}", "Archive")) }
    expect mailmove().exit_code == 0 and held_under("Archive") == 40
  })
}

test "a skip rule that would delete most of the moved mail is held back too" {
  with_servers(() => {
    set_up_folders([("Junk", 30), ("Inbox", 10)])
    expect mailmove().exit_code == 0
    before = Peers.target
    expect mailmove(map: [rule(["Junk"], :skip)]).exit_code == 1 and Peers.target == before
  })
}

test "--allow-deletions deletes nothing while a folder can't be read" {
  with_servers(() => {
    set_up_folders([("Inbox", 30), ("Clients", 1)])
    expect mailmove().exit_code == 0
    before = Peers.target
    Peers.source.folders["Inbox"].messages = []
    set_peer_behavior("old", Behavior { path: "/folders/Clients/", response: :status(404) })
    expect mailmove(allow_deletions: true).exit_code == 1 and Peers.target == before
  })
}

test "a run that holds back names the copies over the size limit first, as does the next" {
  with_servers(() => {
    set_up_folders([("Inbox", 30)])
    expect mailmove().exit_code == 0
    for i in 0..25 { Peers.source.apply(:delete("Inbox", "Inbox {i}")) }
    Peers.source.add("Inbox", "L".repeat(5000))
    notice = "mailmove: over the size limit: message 1 of Inbox, dated {day(1)}, 5000 bytes\n"

    first = mailmove(max_size: 1000)
    expect first.exit_code == 1 and first.stdout == """
      Pass 1: 0 copied, 0 updated, 0 deleted, 0 labels changed.

      Folder  Label  Copies  Distinct  In label
      Inbox   Inbox       6         5        30


      """
    expect first.stderr.starts_with("{notice}mailmove: not finished: 25 of the 30 moved messages")

    second = mailmove(max_size: 1000, allow_deletions: true)
    expect second.exit_code == 4 and second.stderr == notice
    expect second.stdout.starts_with("Pass 1: 0 copied, 0 updated, 25 deleted")
    expect second.stdout.contains("\nInbox   Inbox       6         5         5\n")
  })
}

type LossKind = emptied | folder_deleted | skipped
type AroundTwenty = Int where 18 <= it <= 23
type UpToTwentyTwo = Int where 0 <= it <= 22

// Of the moved mail, `lost` messages are gone from the old server, `starred` more are gone but have
// someone's own label, and `kept` are still there. `arrived` are new, and `others` not moved.
data Loss {
  kind: LossKind,
  lost: AroundTwenty,
  starred: Index,
  kept: UpToTwentyTwo,
  arrived: Index,
  others: Index,
}

test "however moved mail goes, it's deleted unless it's 20 or more and over half" (loss: Loss) {
  set_time_limit(120s)
  with_servers(() => {
    set_up_folders([("Inbox", loss.kept), ("Old", loss.lost + loss.starred)])
    expect mailmove().exit_code == 0
    for i in 0..loss.starred { Peers.target.apply(:star("Old {i}")) }
    for _ in 0..loss.others { Peers.target.apply(:write("N", "Other", written_dates[0])) }
    fill("Inbox", loss.arrived, "new")
    if loss.kind is :emptied { Peers.source.folders["Old"].messages = [] }
    if loss.kind is :folder_deleted { Peers.source.apply(:delete_folder("Old")) }

    since = checkpoint()
    run = mailmove(map: if loss.kind is :skipped { [rule(["Old"], :skip)] } else { [] })
    rest = loss.starred + loss.kept + loss.arrived
    if loss.lost < 20 or loss.lost <= rest {
      expect run.exit_code == 0
      expect_in_step()
      return
    }

    expect run.exit_code == 1 and since.outgoing_calls("DELETE").is_empty()
    expect run.stderr.contains("{loss.lost} of the {loss.lost + rest} ")
    expect held_under("Old") == loss.lost and held_under("Inbox") == loss.kept + loss.arrived
  })
}
