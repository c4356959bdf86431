// A map's `label` and `skip` rules, and any map at all. shared_labels.tests has the `into` rules.
import tasks
import server/scenarios { Behavior, Peers, checkpoint, set_peer, set_peer_behavior }
import ../main { with_servers }
import ../testing/command { mailmove }
import ../testing/cues { once_state_is_noted, start_of_second_pass }
import ../testing/mailboxes { firm_map, firm_summary, office_mail, set_up_firm, yes }
import ../testing/map_model { MapRule, rule }
import ../testing/model { expect_in_step }
import ../testing/servers { Servers }
import ../testing/staff { Index, Steps, in_firm, script_of }

with scenarios
with Peers = Servers { source: office_mail() }

type EarlierRun = no_run | with_map | without_map

fn set_up_firm_after(earlier: EarlierRun) {
  set_up_firm()
  match earlier {
    :no_run => {}
    :with_map => expect mailmove(map: firm_map).exit_code == 0
    :without_map => expect mailmove().exit_code == 0
  }
}

test "a label rule renames the labels at and below its folder, and uploads nothing" {
  with_servers(() => {
    Peers.source.put_folder("clients", ["Clients"])
    Peers.source.put_folder("odd", ["Clients", "50% a/b"])
    expect mailmove().exit_code == 0
    since = checkpoint()
    run = mailmove(map: [
      rule(["Clients"], :label("Work/Customers")),
      rule(["100% done"], :label("INBOX")),
    ])
    expect run.exit_code == 0 and run.stderr == ""
    expect since.outgoing_calls("PUT /messages").is_empty()
    expect Peers.target.labels.values()
      == ["Inbox", "INBOX (2)", "Work/Customers", "Work/Customers/Acme", "Work/Customers/50_ a_b"]
  })
}

test "a rule that covers no folder is noted once, in whichever pass first finds it so" {
  with_servers(() => {
    Peers.script = [(start_of_second_pass, :delete_folder("acme"))]
    run = mailmove(map: [rule(["inbox"], :label("Mail")), rule(["Clients"], :label("Customers"))])
    expect run.exit_code == 0 and run.stdout.contains("Pass 3")
    expect run.stderr == """
      mailmove: rule 1 covers no folder: inbox
      copied 3 from Inbox
      mailmove: rule 2 covers no folder: Clients

      """
    expect_in_step()
  })
}

test "a folder that's left out is never opened, and gives no date or read mark" {
  with_servers(() => {
    Peers.source.put_folder("keep", ["Clients", "Acme", "Keep"])
    since = checkpoint()
    run = mailmove(map: [
      rule(["Clients", "Acme", "Keep"], :label("Kept")),
      rule(["Clients"], :skip),
    ])
    expect run.exit_code == 0 and run.stdout.ends_with("""
      Folder                 Label       Copies  Distinct  In label
      Inbox                  Inbox            3         3         3
      Clients > Acme         (left out)       -         -         -
      100% done              100_ done        0         0         0
      Clients > Acme > Keep  Kept             0         0         0

      Done. Every label matches its folder.

      """)
    expect since.outgoing_calls("GET /folders/acme").is_empty()
    expect Peers.target.summary().last() == "invoice: day 3, unread, Inbox"
    expect_in_step()
  })
}

test "a newly skipped folder's label and mail go, but only after a still pass that read the rest" {
  with_servers(() => {
    Peers.source.add("acme", "contract")
    expect mailmove().exit_code == 0
    before = Peers.target

    rules = [rule(["Clients"], :skip)]
    if each(true, false) {
      Peers.script = [(once_state_is_noted, :mark("in", yes, true))]
    } else {
      set_peer_behavior("old", Behavior { path: "/folders/empty/messages", response: :status(404) })
    }

    expect mailmove(map: rules, passes: 1).exit_code == 1 and Peers.target == before

    set_peer_behavior("old", Behavior {})
    expect mailmove(map: rules).exit_code == 0
    expect Peers.target.summary()[2..] == ["invoice: day 3, unread, Inbox"]
    expect_in_step()
  })
}

test "a map that leaves out every folder is refused" {
  with_servers(() => {
    expect mailmove().exit_code == 0
    writes = Peers.target.writes
    run = mailmove(map: [
      rule(["Inbox"], :skip),
      rule(["Clients"], :skip),
      rule(["100% done"], :skip),
    ])
    expect run.exit_code == 2 and run.stdout == "" and Peers.target.writes == writes
    expect run.stderr == """
      mailmove: the map leaves out every folder, even Inbox
      mailmove: the map leaves out every folder, even "Clients > Acme"
      mailmove: the map leaves out every folder, even "100% done"

      """
  })
}

// ## Whatever the map says

type RuleFolder = Int where 0 <= it <= 6
data DrawnRule { folder: RuleFolder, kind: Index, name: Index }
type DrawnMap = List<DrawnRule> where it.size <= 7

const rule_folders: List<List<Text>> = [
  ["INBOX"],
  ["INBOX", "Receipts"],
  ["Sent Items"],
  ["Clients"],
  ["Clients", "Acme"],
  ["Junk"],
  ["Drafts"],
]

const rule_names: List<Text> = ["inbox", "Sent", "Inbox/Receipts", "Junk"]

// Of two rules for one folder, the later is kept. Half of the `into` rules name a label that's
// missing, or that a move created.
fn rules_of(drawn: DrawnMap) -> List<MapRule> {
  rules = drawn.map(pick => rule(rule_folders[pick.folder], match pick.kind {
    0 => :skip
    1 => :label(rule_names[pick.name])
    2 => :into(rule_names[pick.name])
    else => :into(rule_names[pick.name % 2])
  }))

  Map.of(rules, entry => (entry.folder, entry)).values()
}

test "from any map to any other, a run is refused or ends in step, and a preview says which" (
  first: DrawnMap,
  second: DrawnMap,
) {
  set_time_limit(120s)
  with_servers(() => {
    set_up_firm()
    for rules in [rules_of(first), rules_of(second)] {
      before = Peers.target
      preview = mailmove(map: rules, preview: true)
      expect Peers.target == before

      since = checkpoint()
      run = mailmove(map: rules)
      if Peers.should_refuse() {
        expect run.exit_code == 2 and run == preview and Peers.target == before
        continue
      }

      expect run.exit_code == 0 and preview.exit_code == 0
      expect_in_step()
      expect since.outgoing_calls("PUT /messages").size
        == Peers.target.messages.count((id, _) => not before.messages.has(id))

      paths = Peers.source.folders.map((_, folder) => folder.path)
      idle = rules.count(entry => not paths.any(path => entry.covers(path)))
      expect run.stderr.count("covers no folder") == idle and run.stderr.starts_with(preview.stderr)
    }
  })
}

test "whatever staff do meanwhile, a run with a map ends in step" (
  steps: Steps,
  earlier: EarlierRun,
) {
  set_time_limit(120s)
  with_servers(() => {
    set_up_firm_after(earlier)
    Peers.script = script_of(steps, in_firm)
    expect mailmove(map: firm_map, passes: 30).exit_code == 0
    expect_in_step()
  })
}

test "whatever fails while a map is brought in, running it again finishes the move" {
  set_time_limit(120s)
  with_servers(() => {
    set_up_firm_after(:without_map)
    if simulate(() => mailmove(map: firm_map)).exit_code == 0 { expect_in_step() }
    expect mailmove(map: firm_map).exit_code == 0 and Peers.target.summary() == firm_summary
    expect_in_step()
  })
}

test "two runs that bring in a map at once, against servers that often fail, do no harm" {
  set_time_limit(120s)
  with_servers(() => {
    set_up_firm_after(:without_map)
    for server in ["old", "new"] { set_peer(server, :flaky(15)) }
    _ = simulate(only: [], () => tasks.map_index(2, _ => mailmove(map: firm_map)))

    for server in ["old", "new"] { set_peer(server, :ok) }
    expect mailmove(map: firm_map).exit_code == 0 and Peers.target.summary() == firm_summary
    expect_in_step()
  })
}
