// Starts the real main for the tests in runs/, and tests its options and settings.
import server/scenarios { CommandResult, Peers, peer_address, run_command, write_file }
import ./testing/command { mailmove }
import ./testing/mailboxes { office_mail }
import ./testing/map_model { rule }
import ./testing/servers { Servers }

with scenarios
with Peers = Servers { source: office_mail() }

pub fn with_servers(story: fn()) {
  variables: [Str] = [
    "OLD_URL={peer_address("old")}",
    "OLD_TOKEN=old-token",
    "NEW_URL={peer_address("new")}",
    "NEW_TOKEN=new-token",
  ]
  scenarios.run(main, autostart: false, settings: variables, story)
}

fn run_without_settings(story: fn()) { scenarios.run(main, autostart: false, story) }

test "a bad setting or a refused token is reported" {
  with_servers(() => {
    (prefix, server) = each(("OLD", "old"), ("NEW", "new"))
    expect run_command("{prefix}_URL=nowhere").exit_code == 2
    run = run_command("{prefix}_TOKEN=wrong")
    expect run.exit_code == 3 and run.stderr.contains("on the {server} server")
  })
}

test "a map that's missing, or has an illegal name, is refused before any setting" {
  run_without_settings(() => {
    expect run_command("--map firm.json")
      == CommandResult { exit_code: 2, stderr: "mailmove: \"firm.json\": no such file or folder\n" }

    expect mailmove(map: [rule(["Done"], :label("100% done"))]) == CommandResult {
      exit_code: 2,
      stderr: "mailmove: firm.json: rule 1: \"100% done\" isn't a legal name for a label\n",
    }
  })
}

test "the options and the map are looked at before the settings" {
  run_without_settings(() => {
    faulty = `[{"folder": [], "skip": true}, {"folder": ["Junk"], "skip": true}, `
      + `{"folder": ["Clients"], "label": "Clients//Old"}]`
    (arguments, map, fault): (Str, Str, Str) = each(
      ("--passes 0", "", "--passes"),
      ("--map absent.json", "", "absent.json"),
      ("--map firm.json --preview", "[]", "OLD_URL"),
      ("--map firm.json", faulty, "Clients//Old"),
    )
    write_file("firm.json", "{map}\n")
    run = run_command(arguments)
    expect run.exit_code == 2 and run.stdout == "" and run.stderr.contains(fault)
  })
}

test "a rule with two actions, or with an earlier rule's folder, is refused" {
  run_without_settings(() => {
    first = `{"folder": ["INBOX"], "into": "Inbox"}`
    write_file(
      "firm.json",
      "[{first}, " + `{"folder": ["Junk"], "label": "Old junk", "skip": true}]`,
    )
    both = run_command("--map firm.json")
    expect both.exit_code == 2 and both.stdout == "" and both.stderr.contains("firm.json: rule 2: ")

    again = mailmove(
      map: [
        rule(["Clients"], :label("Customers")),
        rule(["Junk"], :skip),
        rule(["Clients"], :skip),
      ],
      preview: each(false, true),
    )
    expect again == CommandResult {
      exit_code: 2,
      stderr: "mailmove: firm.json: rule 3: an earlier rule has the same folder\n",
    }
  })
}

test "two rules may name one label, as far as the file goes" {
  run_without_settings(() => {
    run = mailmove(map: [
      rule(["Sent"], :into("Sent")),
      rule(["SENT"], :into("Sent")),
      rule(["Trash", "Keep"], :label("Old/Kept")),
      rule(["Trash"], :skip),
    ])
    expect run.exit_code == 2 and run.stdout == "" and run.stderr.contains("OLD_URL")
  })
}

test "a size limit has to be a whole number of at least 1, whatever the settings" {
  run_without_settings(() => {
    run = run_command("--max-size {each("0", "25MB", "-1", "1.5", "1e3", "1,000", "")}")
    expect run.exit_code == 2 and run.stdout == ""
    expect run.stderr.contains("--max-size") and not run.stderr.contains("OLD_URL")
  })
}

test "a size limit is accepted alone, and with a map and a preview" {
  run_without_settings(() => {
    write_file("firm.json", `[{"folder": ["Junk"], "skip": true}]`)
    run = run_command(each("--max-size 1", "--max-size 26214400 --map firm.json --preview"))
    expect run.exit_code == 2 and run.stdout == "" and run.stderr.contains("OLD_URL")
  })
}

test "--allow-deletions takes no value, and goes with the other options" {
  run_without_settings(() => {
    (options, skip, fault) = each(
      ("", true, "OLD_URL"),
      ("=yes", true, "--allow-deletions"),
      (" --max-size 1000 --map firm.json --preview", true, "OLD_URL"),
      (" --map firm.json", false, "firm.json"),
    )
    write_file("firm.json", "[\{\"folder\": [\"Junk\"], \"skip\": {skip}}]\n")
    run = run_command("--allow-deletions{options}")
    expect run.exit_code == 2 and run.stdout == "" and run.stderr.contains(fault)
  })
}
