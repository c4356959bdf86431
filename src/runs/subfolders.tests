// A subfolder's name builds on its nearest listed ancestor's.
import server/scenarios { Peers, checkpoint }
import ../ids { Owner }
import ../main { with_servers }
import ../testing/command { mailmove }
import ../testing/fake_old { FakeOld }
import ../testing/mailboxes { office_mail }
import ../testing/map_model { MapAction, MapRule, rule }
import ../testing/model { expect_in_step, names_on_server }
import ../testing/servers { Servers }
import ../testing/staff { Index }

with scenarios
with Peers = Servers { source: office_mail() }

// The folders' ids are f0, f1 and so on, and each has one message.
fn set_up_tree(titles: [Text]) {
  Peers.source = FakeOld {}
  Peers.target.labels["system"] = "Inbox"
  for i, title in titles {
    Peers.source.put_folder("f{i}", title.split_text(" > ").map(level => copy level))
    Peers.source.add("f{i}", "letter {i}")
  }
}

fn names_in_preview(stdout: Str) -> List<Text> {
  rows = stdout.lines()
  rows[1..].map(row => copy row[rows[0].find_or_end('L')..])
}

const clients_and_labels: List<(Text, Text)> = [
  ("ACME > Bills", "ACME (2)/Bills"),
  ("Acme", "Acme"),
  ("Acme > Notes", "Acme/Notes"),
  ("ACME", "ACME (2)"),
  ("ACME > Notes", "ACME (2)/Notes"),
  ("ACME > Tax > 2026", "ACME (2)/Tax/2026"),
  ("INBOX", "INBOX (2)"),
  ("INBOX > Receipts", "INBOX (2)/Receipts"),
]

test "a subfolder's label is below its own parent's, in a preview and a run" {
  with_servers(() => {
    set_up_tree(clients_and_labels.map(pair => pair.0))
    var names = clients_and_labels.map(pair => pair.1), rules = List<MapRule>()
    if each(false, true) {
      rules = [rule(["ACME", "Notes"], :label("Memos")), rule(["INBOX"], :into("Inbox"))]
      names = names[..4] + ["Memos", names[5], "Inbox", "Inbox/Receipts"]
    }

    expect names_in_preview(mailmove(map: rules, preview: true).stdout) == names
    expect mailmove(map: rules).exit_code == 0 and names_on_server() == names
  })
}

test "of two names that clash, the first listed is plain, wherever their ancestors are listed" {
  with_servers(() => {
    set_up_tree(["Work > Tax", "Tax", "Work", "ACME > Bills", "Acme > Bills", "ACME"])
    expect mailmove(map: [rule(["Tax"], :label("Work/Tax"))]).exit_code == 0
    expect names_on_server()
      == ["Work/Tax", "Work/Tax (2)", "Work", "ACME/Bills", "Acme/Bills (2)", "ACME"]
  })
}

test "the first of two folders with one path is the ancestor, and one with an empty path is none" {
  with_servers(() => {
    set_up_tree(["Work > Tax", "Work", "Work"])
    Peers.source.put_folder("root", [])
    expect mailmove().exit_code == 0
    expect names_on_server() == ["Work/Tax", "Work", "Work (2)", "_"]
  })
}

test "labels that an earlier version misnamed are renamed, and nothing is uploaded" {
  with_servers(() => {
    set_up_tree(["Acme", "ACME", "ACME > Bills", "Acme > Bills"])
    expect mailmove().exit_code == 0
    Peers.target.labels[Owner("ann").label_id("f2")] = "ACME/Bills"
    Peers.target.labels[Owner("ann").label_id("f3")] = "Acme/Bills (2)"
    since = checkpoint()
    expect mailmove().exit_code == 0 and since.outgoing_calls("PUT /messages").is_empty()
    expect names_on_server() == ["Acme", "ACME (2)", "ACME (2)/Bills", "Acme/Bills"]
  })
}

test "once a clashing folder is deleted, a label and those below it drop their number" {
  with_servers(() => {
    set_up_tree(["Acme", "ACME", "ACME > Bills"])
    expect mailmove().exit_code == 0
    expect names_on_server() == ["Acme", "ACME (2)", "ACME (2)/Bills"]
    Peers.source.apply(:delete_folder("f0"))
    since = checkpoint()
    run = mailmove()
    expect run.exit_code == 0 and run.stdout.contains("Done") and run.stdout.starts_with("""
      Pass 1: 0 copied, 0 updated, 1 deleted, 1 label changed.
      Pass 2: 0 copied, 0 updated, 0 deleted, 2 labels changed.
      Pass 3: 0 copied, 0 updated, 0 deleted, 0 labels changed.


      """)
    expect since.outgoing_calls("PUT /messages").is_empty()
    expect names_on_server() == ["ACME", "ACME/Bills"]
  })
}

// Most of these clash, with each other or with the new server's Inbox.
const level_names: List<Text> = ["inbox", "INBOX", "inbox (2)", "Bills"]

type DrawnPath = List<Index> where 1 <= it.size <= 3
type DrawnTree = List<DrawnPath> where 1 <= it.size <= 6

// A rule for the first `depth` levels of one of the tree's folders.
data TreeRule { folder: Index, depth: Index, kind: Index }
type TreeRules = List<TreeRule> where it.size <= 2

fn TreeRule.in_tree(self, paths: [List<Text>]) -> MapRule {
  actions: List<MapAction> = [:label("Inbox"), :label("inbox (2)/Bills"), :into("Inbox"), :skip]
  rule(paths[@folder % paths.size].first_items(@depth % 3 + 1), actions[@kind])
}

// The second tree renames, adds and deletes folders.
test "in any tree, with any map, a label's name builds on its nearest listed ancestor's" (
  first: DrawnTree,
  second: DrawnTree,
  drawn_rules: TreeRules,
) {
  set_time_limit(120s)
  with_servers(() => {
    for tree in [first, second] {
      paths = tree.map(levels => levels.map(level => level_names[level]))
      set_up_tree(paths.map(path => path.join(" > ")))
      rules =
        Map.of(drawn_rules.map(drawn => drawn.in_tree(paths)), one => (one.folder, one)).values()
      preview = mailmove(map: rules, preview: true)
      expect preview.exit_code == if Peers.should_refuse() { 2 } else { 0 }
      if preview.exit_code == 2 { continue }

      expect mailmove(map: rules, passes: 1).exit_code <= 1
      expect names_on_server() == names_in_preview(preview.stdout)
      expect mailmove(map: rules).exit_code == 0
      expect_in_step()
    }
  })
}
