// These tests run the real main against fakes of the two servers.
import tasks
import server/scenarios {
  Behavior, CommandResult, Peers, checkpoint, peer_address, run_command, set_peer_behavior,
  write_file,
}
import ./testing/command { mailmove }
import ./testing/cues { at_call, start_of_second_pass }
import ./testing/fake_old { FakeOld, day }
import ./testing/mailboxes { fill, held_under, office_mail, set_up_folders, written_dates }
import ./testing/map_model { MapRule, rule }
import ./testing/model { expect_finished, expect_in_step, notices_in }
import ./testing/servers { Servers }
import ./testing/staff { Index, Steps, in_office, script_of }
import ./testing/troubles { failing_writes }

with scenarios
with Peers = Servers { source: office_mail() }

pub fn with_servers(story: fn()) {
  variables: [Str] = [
    "OLD_URL={peer_address("old")}",
    "OLD_TOKEN=old-token",
    "NEW_URL={peer_address("new")}",
    "NEW_TOKEN=new-token",
  ]
  scenarios.run(main, autostart: false, settings: variables, story)
}

test "a bad setting or a refused token is reported" {
  with_servers(() => {
    (prefix, server) = each(("OLD", "old"), ("NEW", "new"))
    expect run_command("{prefix}_URL=nowhere").exit_code == 2
    run = run_command("{prefix}_TOKEN=wrong")
    expect run.exit_code == 3 and run.stderr.contains("on the {server} server")
  })
}

// ## With a map

fn run_without_settings(story: fn()) { scenarios.run(main, autostart: false, story) }

test "a map that's missing, or has an illegal name, is refused before any setting" {
  run_without_settings(() => {
    expect run_command("--map firm.json")
      == CommandResult { exit_code: 2, stderr: "mailmove: \"firm.json\": no such file or folder\n" }

    expect mailmove(map: [rule(["Done"], :label("100% done"))]) == CommandResult {
      exit_code: 2,
      stderr: "mailmove: firm.json: rule 1: \"100% done\" isn't a legal name for a label\n",
    }
  })
}

test "the options and the map are looked at before the settings" {
  run_without_settings(() => {
    faulty = `[{"folder": [], "skip": true}, {"folder": ["Junk"], "skip": true}, `
      + `{"folder": ["Clients"], "label": "Clients//Old"}]`
    (arguments, map, fault): (Str, Str, Str) = each(
      ("--passes 0", "", "--passes"),
      ("--map absent.json", "", "absent.json"),
      ("--map firm.json --preview", "[]", "OLD_URL"),
      ("--map firm.json", faulty, "Clients//Old"),
    )
    write_file("firm.json", "{map}\n")
    run = run_command(arguments)
    expect run.exit_code == 2 and run.stdout == "" and run.stderr.contains(fault)
  })
}

test "a rule with two actions, or with an earlier rule's folder, is refused" {
  run_without_settings(() => {
    first = `{"folder": ["INBOX"], "into": "Inbox"}`
    write_file(
      "firm.json",
      "[{first}, " + `{"folder": ["Junk"], "label": "Old junk", "skip": true}]`,
    )
    both = run_command("--map firm.json")
    expect both.exit_code == 2 and both.stdout == "" and both.stderr.contains("firm.json: rule 2: ")

    again = mailmove(
      map: [
        rule(["Clients"], :label("Customers")),
        rule(["Junk"], :skip),
        rule(["Clients"], :skip),
      ],
      preview: each(false, true),
    )
    expect again == CommandResult {
      exit_code: 2,
      stderr: "mailmove: firm.json: rule 3: an earlier rule has the same folder\n",
    }
  })
}

test "two rules may name one label, as far as the file goes" {
  run_without_settings(() => {
    run = mailmove(map: [
      rule(["Sent"], :into("Sent")),
      rule(["SENT"], :into("Sent")),
      rule(["Trash", "Keep"], :label("Old/Kept")),
      rule(["Trash"], :skip),
    ])
    expect run.exit_code == 2 and run.stdout == "" and run.stderr.contains("OLD_URL")
  })
}

// ## With a size limit

test "a size limit has to be a whole number of at least 1, whatever the settings" {
  run_without_settings(() => {
    run = run_command("--max-size {each("0", "25MB", "-1", "1.5", "1e3", "1,000", "")}")
    expect run.exit_code == 2 and run.stdout == ""
    expect run.stderr.contains("--max-size") and not run.stderr.contains("OLD_URL")
  })
}

test "a size limit is accepted alone, and with a map and a preview" {
  run_without_settings(() => {
    write_file("firm.json", `[{"folder": ["Junk"], "skip": true}]`)
    run = run_command(each("--max-size 1", "--max-size 26214400 --map firm.json --preview"))
    expect run.exit_code == 2 and run.stdout == "" and run.stderr.contains("OLD_URL")
  })
}

const mail_a = "A".repeat(1000)
const mail_b = "B".repeat(1001)
const mail_c = "C".repeat(20)
const mail_d = "D".repeat(5000)

fn set_up_sizes() {
  var source = FakeOld {}
  source.put_folder("in", ["Inbox"])
  source.put_folder("clients", ["Clients"])
  source.put_folder("scans", ["Scans"])
  source.add("in", mail_a)
  source.add("in", mail_b, day(2))
  source.add("clients", mail_b, day(3))
  source.add("clients", mail_c)
  source.add("scans", mail_d, day(4))
  Peers.source = source
}

// The new server's summary, with one letter for each message's contents.
fn lettered_summary() -> List<Text> {
  Peers.target.summary().map(line => line[..1] + line[line.find_or_end(':')..])
}

const size_notices: List<Text> = [
  "mailmove: over the size limit: message 2 of Inbox, dated 1970-01-03T00:00:00.000Z, 1001 bytes",
  "mailmove: over the size limit: message 1 of Clients, dated 1970-01-04T00:00:00.000Z, 1001 bytes",
  "mailmove: over the size limit: message 1 of Scans, dated 1970-01-05T00:00:00.000Z, 5000 bytes",
]

test "copies over the size limit are left behind and named, and one of just that size is moved" {
  with_servers(() => {
    set_up_sizes()
    since = checkpoint()
    expect mailmove(max_size: 1000) == CommandResult {
      exit_code: 4,
      stdout: """
        Pass 1: 2 copied, 0 updated, 0 deleted, 3 labels changed.
        Pass 2: 0 copied, 0 updated, 0 deleted, 0 labels changed.

        Folder   Label    Copies  Distinct  In label
        Inbox    Inbox         2         1         1
        Clients  Clients       2         1         1
        Scans    Scans         1         0         0

        Finished, apart from 3 copies over the size limit.

        """,
      stderr: "copied 1 from Inbox\ncopied 1 from Clients\n{size_notices.join("\n")}\n",
    }

    expect since.outgoing_calls("PUT /messages").size == 2
    expect lettered_summary() == ["A: day 1, unread, Inbox", "C: day 1, unread, Clients"]
  })
}

test "copies that are left behind hold up no move or deletion" {
  with_servers(() => {
    set_up_sizes()
    expect mailmove(max_size: 1000).exit_code == 4
    Peers.source.apply(:delete("clients", mail_c))
    Peers.source.apply(:move("in", mail_a, "clients"))
    since = checkpoint()
    run = mailmove(max_size: 1000)
    expect run.exit_code == 4
      and notices_in(run.stderr) == size_notices
      and run.stdout.ends_with("""
        Inbox    Inbox         1         0         0
        Clients  Clients       2         1         1
        Scans    Scans         1         0         0

        Finished, apart from 3 copies over the size limit.

        """)
    expect since.outgoing_calls("PUT /messages").is_empty()
    expect lettered_summary() == ["A: day 1, unread, Clients"]
  })
}

test "a higher limit moves what was left behind" {
  with_servers(() => {
    set_up_sizes()
    expect mailmove(max_size: 1000).exit_code == 4
    run = mailmove(max_size: 5000)
    expect run.exit_code == 0 and run.stderr == "copied 1 from Inbox\ncopied 1 from Scans\n"
    expect run.stdout.ends_with("""
      Inbox    Inbox         2         2         2
      Clients  Clients       2         2         2
      Scans    Scans         1         1         1

      Done. Every label matches its folder.

      """)
    expect_in_step()
  })
}

const inbox_only: List<MapRule> = [rule(["Clients"], :skip), rule(["Scans"], :skip)]

test "copies in folders that the map leaves out aren't named" {
  with_servers(() => {
    set_up_sizes()
    run = mailmove(map: inbox_only, max_size: 1000)
    expect run.exit_code == 4 and notices_in(run.stderr) == size_notices[..1]
    expect run.stdout.ends_with("\nFinished, apart from 1 copy over the size limit.\n")
  })
}

test "if something else is wrong too, it exits with 1 and still names what was left behind" {
  with_servers(() => {
    set_up_sizes()
    Peers.troubles = failing_writes(mail_a, 422)
    run = mailmove(map: inbox_only, max_size: 1000)
    expect run.exit_code == 1 and notices_in(run.stderr) == size_notices[..1]
    expect run.stderr.contains("won't take message 1 of Inbox")
    expect not run.stdout.contains("Done") and not run.stdout.contains("Finished")
  })
}

test "a size limit makes no difference to a preview" {
  with_servers(() => {
    set_up_sizes()
    expect mailmove(max_size: 1, preview: true) == mailmove(preview: true)
  })
}

test "mail that was moved before the limit was given stays, and isn't called left behind" {
  with_servers(() => {
    set_up_sizes()
    expect mailmove().exit_code == 0
    before = Peers.target
    expect mailmove(max_size: each(1, 1000)) == mailmove() and Peers.target == before
  })
}

test "such mail is still refiled and deleted, beside mail that's left behind" {
  with_servers(() => {
    set_up_sizes()
    expect mailmove(max_size: 1001).exit_code == 4
    Peers.source.apply(:move("in", mail_b, "scans"))
    Peers.source.apply(:mark("scans", mail_b, true))
    run = mailmove(max_size: 1000)
    expect run.exit_code == 4 and notices_in(run.stderr) == size_notices[2..]
    expect run.stdout.contains("Scans    Scans         2         1         1")
    expect lettered_summary()[1] == "B: day 2, read, Clients + Scans"

    for folder in ["clients", "scans"] { Peers.source.apply(:delete(folder, mail_b)) }
    expect mailmove(max_size: 1000).exit_code == 4
    expect lettered_summary() == ["A: day 1, unread, Inbox", "C: day 1, unread, Clients"]
  })
}

test "a copy over the limit isn't fetched while all moved mail is accounted for" {
  with_servers(() => {
    set_up_sizes()
    Peers.target.apply(:write("N", "Other", written_dates[0]))
    since = checkpoint()
    expect mailmove(max_size: 1000).exit_code == 4
    Peers.source.apply(:move("in", mail_a, "clients"))
    expect mailmove(max_size: 1000).exit_code == 4
    expect lettered_summary()[0] == "A: day 1, unread, Clients"
    for path in ["in/messages/2", "clients/messages/1", "scans/messages/1"] {
      expect since.outgoing_calls("GET /folders/{path}").is_empty()
    }
  })
}

test "moved mail loses nothing while a copy over the limit, which may be its own, can't be fetched" {
  with_servers(() => {
    set_up_sizes()
    expect mailmove().exit_code == 0
    before = Peers.target
    at = each(0..3)
    path: Text =
      ["/folders/in/messages/2", "/folders/clients/messages/1", "/folders/scans/messages/1"][at]
    set_peer_behavior("old", Behavior { path, response: :status(each(404, 500)) })
    run = mailmove(max_size: 1000)
    expect run.exit_code == 1 and run.stderr.count("can't fetch message") == 1
    expect notices_in(run.stderr) == [size_notices[at]] and Peers.target == before
  })
}

// The starred message stays, and no copy accounts for it in either pass.
test "a copy over the limit is fetched once in a run if it has an ETag" {
  with_servers(() => {
    set_up_sizes()
    expect mailmove(max_size: 1000).exit_code == 4
    Peers.target.apply(:star(mail_c))
    Peers.source.apply(:delete("clients", mail_c))
    Peers.source.has_etags = each(true, false)
    since = checkpoint()
    run = mailmove(max_size: 1000)
    expect run.exit_code == 4 and notices_in(run.stderr) == size_notices
    fetches = since.outgoing_calls("GET /folders/scans/messages/").size
    expect fetches == if Peers.source.has_etags { 1 } else { 2 }
  })
}

test "a copy that's listed twice, as when pages shift, is named once" {
  with_servers(() => {
    set_up_sizes()
    entry = `{"id":"1","size":5000,"date":"1970-01-05T00:00:00Z","read":false}`
    body = "\{\"items\":[{entry},{entry}]}"
    set_peer_behavior("old", Behavior { path: "/folders/scans/messages", body })
    expect notices_in(mailmove(max_size: 1000).stderr) == size_notices
  })
}

test "the list is of what the last pass found" {
  with_servers(() => {
    set_up_sizes()
    Peers.script = [
      (start_of_second_pass, :delete("in", mail_b)),
      (start_of_second_pass, :delete("clients", mail_b)),
    ]
    run = mailmove(max_size: 1000, passes: each(2, 10))
    expect run.exit_code == 4 and notices_in(run.stderr) == size_notices[2..]
  })
}

// These are on either side of the invoice's size and the letters'.
const size_limits: List<Int> = [6, 7, 23, 24]

test "whatever staff do, and whatever an earlier limit was, just what's left behind is named" (
  steps: Steps,
  has_etags: Bool,
  earlier: Index?,
  limit: Index,
) {
  set_time_limit(120s)
  with_servers(() => {
    Peers.source.has_etags = has_etags
    if earlier is some(first) { expect_finished(mailmove(max_size: size_limits[first])) }
    Peers.script = script_of(steps, in_office)
    expect_finished(mailmove(max_size: size_limits[limit], passes: 30))
  })
}

// B is on the new server and has to be refiled, C has to be deleted, and D isn't there.
fn move_sizes_and_then_change() {
  set_up_sizes()
  expect mailmove(max_size: 1001).exit_code == 4
  Peers.source.apply(:move("in", mail_b, "scans"))
  Peers.source.apply(:delete("clients", mail_c))
}

test "whatever fails under a size limit, running it again finishes the move" {
  set_time_limit(120s)
  with_servers(() => {
    move_sizes_and_then_change()
    run = simulate(() => mailmove(max_size: 1000))
    if run.exit_code is 0 | 4 { expect_finished(run) }
    expect_finished(mailmove(max_size: 1000))
    expect lettered_summary() == ["A: day 1, unread, Inbox", "B: day 2, unread, Clients + Scans"]
  })
}

test "a slow run doesn't delete large mail that a run with no limit has just copied" {
  with_servers(() => {
    set_up_sizes()
    expect mailmove(max_size: 1000).exit_code == 4
    Peers.slow_call = at_call("old", skip: each(0..Peers.calls_in_first_pass()))
    since = checkpoint()
    _ = tasks.map([true, false], is_slow => {
      if not is_slow { _ = tasks.sleep(10s) }
      if is_slow { mailmove(max_size: 1000) } else { mailmove() }
    })

    expect since.outgoing_calls("DELETE").is_empty()
    expect_in_step()
  })
}

// ## A pass that would delete most of the moved mail

test "an old mailbox that has been emptied doesn't wipe the moved mail" {
  set_time_limit(120s)
  with_servers(() => {
    set_up_folders([("Inbox", 200), ("Clients", 50)])
    expect mailmove().exit_code == 0
    before = Peers.target
    for name in ["Inbox", "Clients"] { Peers.source.folders[name].messages = [] }
    run = mailmove()
    expect Peers.target.messages.size == 250
    expect run.exit_code == 1 and not run.stdout.contains("Done") and Peers.target == before
  })
}

test "a run holds back from a wipe, but does its other work, until it's allowed to delete" {
  set_time_limit(120s)
  with_servers(() => {
    set_up_folders([("Inbox", 200), ("Clients", 50)])
    expect mailmove().exit_code == 0
    set_up_folders([("Welcome", 1)])
    first = mailmove()
    expect first.exit_code == 1 and first.stdout == """
      Pass 1: 1 copied, 0 updated, 0 deleted, 1 label changed.

      Folder   Label    Copies  Distinct  In label
      Welcome  Welcome       1         1         1


      """
    notice = "mailmove: not finished: 250 of the 251 moved messages would be deleted, so the last "
      + "pass deleted nothing. If they should go, run it with --allow-deletions\n"
    expect first.stderr == "copied 1 from Welcome\n{notice}"

    second = mailmove()
    expect second.exit_code == 1 and second.stderr == notice
    expect held_under("Inbox") == 200 and held_under("Clients") == 50

    third = mailmove(allow_deletions: true)
    expect third.exit_code == 0 and third.stdout.contains("Done")
    expect third.stdout.starts_with("Pass 1: 0 copied, 0 updated, 250 deleted, 2 labels changed.")
    expect Peers.target.labels.values() == ["Welcome"] and Peers.target.messages.size == 1
  })
}

test "half of the moved mail, or 19 messages, are still deleted, and one more isn't" {
  with_servers(() => {
    (moved, gone, deleted, exit_code) =
      each((40, 20, 20, 0), (40, 21, 0, 1), (19, 19, 19, 0), (20, 20, 0, 1))
    set_up_folders([("Inbox", moved)])
    expect mailmove().exit_code == 0
    for i in 0..gone { Peers.source.apply(:delete("Inbox", "Inbox {i}")) }
    expect mailmove().exit_code == exit_code and held_under("Inbox") == moved - deleted
  })
}

test "mail that's all moved to another folder isn't a wipe" {
  with_servers(() => {
    set_up_folders([("Inbox", 40), ("Archive", 0)])
    expect mailmove().exit_code == 0
    for i in 0..40 { Peers.source.apply(:move("Inbox", "Inbox {i}", "Archive")) }
    expect mailmove().exit_code == 0 and held_under("Archive") == 40
  })
}

test "a skip rule that would delete most of the moved mail is held back too" {
  with_servers(() => {
    set_up_folders([("Junk", 30), ("Inbox", 10)])
    expect mailmove().exit_code == 0
    before = Peers.target
    expect mailmove(map: [rule(["Junk"], :skip)]).exit_code == 1 and Peers.target == before
  })
}

test "--allow-deletions deletes nothing while a folder can't be read" {
  with_servers(() => {
    set_up_folders([("Inbox", 30), ("Clients", 1)])
    expect mailmove().exit_code == 0
    before = Peers.target
    Peers.source.folders["Inbox"].messages = []
    set_peer_behavior("old", Behavior { path: "/folders/Clients/", response: :status(404) })
    expect mailmove(allow_deletions: true).exit_code == 1 and Peers.target == before
  })
}

test "a run that holds back names the copies over the size limit first, as does the next" {
  with_servers(() => {
    set_up_folders([("Inbox", 30)])
    expect mailmove().exit_code == 0
    for i in 0..25 { Peers.source.apply(:delete("Inbox", "Inbox {i}")) }
    Peers.source.add("Inbox", "L".repeat(5000))
    notice = "mailmove: over the size limit: message 1 of Inbox, dated {day(1)}, 5000 bytes\n"

    first = mailmove(max_size: 1000)
    expect first.exit_code == 1 and first.stdout == """
      Pass 1: 0 copied, 0 updated, 0 deleted, 0 labels changed.

      Folder  Label  Copies  Distinct  In label
      Inbox   Inbox       6         5        30


      """
    expect first.stderr.starts_with("{notice}mailmove: not finished: 25 of the 30 moved messages")

    second = mailmove(max_size: 1000, allow_deletions: true)
    expect second.exit_code == 4 and second.stderr == notice
    expect second.stdout.starts_with("Pass 1: 0 copied, 0 updated, 25 deleted")
    expect second.stdout.contains("\nInbox   Inbox       6         5         5\n")
  })
}

test "--allow-deletions takes no value, and goes with the other options" {
  run_without_settings(() => {
    (options, skip, fault) = each(
      ("", true, "OLD_URL"),
      ("=yes", true, "--allow-deletions"),
      (" --max-size 1000 --map firm.json --preview", true, "OLD_URL"),
      (" --map firm.json", false, "firm.json"),
    )
    write_file("firm.json", "[\{\"folder\": [\"Junk\"], \"skip\": {skip}}]\n")
    run = run_command("--allow-deletions{options}")
    expect run.exit_code == 2 and run.stdout == "" and run.stderr.contains(fault)
  })
}

type LossKind = emptied | folder_deleted | skipped
type AroundTwenty = Int where 18 <= it <= 23
type UpToTwentyTwo = Int where 0 <= it <= 22

// Of the moved mail, `lost` messages are gone from the old server, `starred` more are gone but have
// someone's own label, and `kept` are still there. `arrived` are new, and `others` not moved.
data Loss {
  kind: LossKind,
  lost: AroundTwenty,
  starred: Index,
  kept: UpToTwentyTwo,
  arrived: Index,
  others: Index,
}

test "however moved mail goes, it's deleted unless it's 20 or more and over half" (loss: Loss) {
  set_time_limit(120s)
  with_servers(() => {
    set_up_folders([("Inbox", loss.kept), ("Old", loss.lost + loss.starred)])
    expect mailmove().exit_code == 0
    for i in 0..loss.starred { Peers.target.apply(:star("Old {i}")) }
    for _ in 0..loss.others { Peers.target.apply(:write("N", "Other", written_dates[0])) }
    fill("Inbox", loss.arrived, "new")
    if loss.kind is :emptied { Peers.source.folders["Old"].messages = [] }
    if loss.kind is :folder_deleted { Peers.source.apply(:delete_folder("Old")) }

    since = checkpoint()
    run = mailmove(map: if loss.kind is :skipped { [rule(["Old"], :skip)] } else { [] })
    rest = loss.starred + loss.kept + loss.arrived
    if loss.lost < 20 or loss.lost <= rest {
      expect run.exit_code == 0
      expect_in_step()
      return
    }

    expect run.exit_code == 1 and since.outgoing_calls("DELETE").is_empty()
    expect run.stderr.contains("{loss.lost} of the {loss.lost + rest} ")
    expect held_under("Old") == loss.lost and held_under("Inbox") == loss.kept + loss.arrived
  })
}
